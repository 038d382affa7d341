// What the community has written. Nothing here knows about groups.
part earlier_releases

import error
import json { Json }
import server/store

pub type Label = Text
  where not it.is_blank() and it.char_count() <= 300, "needs 1 to 300 characters"

// A genre has one spelling, so that "Sci-Fi" can't pass for a small genre beside "sci-fi".
pub type Genre = Text
  where 1 <= it.size <= 40 and it.bytes.all(c => c is 'a'..='z' | '0'..='9' | '-'),
    "needs 1 to 40 lower-case letters, digits or hyphens"

// Reviews, votes and moves are numbered from 1, in the order that they were saved. Times can't give
// that order, since many share a millisecond and the clock can be set back.
pub type Turn = Int

// What a moderator says of a book, to add or correct it.
pub data BookDetails { title: Label, author: Label, genre: Genre }
pub BookDetails is Json

// Only earlier releases set `moved_at`. See earlier_releases.stet.
pub data Book { title: Label, author: Label, genre: Genre, moved_at: Moment? = none }

pub type Rating = Int where 1 <= it <= 5

pub type ReviewText = Text
  where not it.is_blank() and it.char_count() <= 10_000, "needs 1 to 10,000 characters"

pub data Review {
  book: Text,
  reviewer: Text,
  reviewer_name: Text,
  rating: Rating,
  text: ReviewText,
  posted_at: Moment,
  saved_turn: Turn = unnumbered,  // `add_review` sets this, and `turn` reads it.
}

pub data ReviewIndexes { reviewer: store.Index<Text>, reviewer_and_book: store.Index<(Text, Text)> }

pub ReviewIndexes is store.Indexes<Text, Review> {
  fn add_keys(edit self, _id: Text, review: Review) {
    @reviewer.add(review.reviewer)
    @reviewer_and_book.add_unique((review.reviewer, review.book))
  }
}

pub type Opinion = helpful | unhelpful
pub Opinion is Json

// A review and a voter.
pub type VoteKey = (Text, Text)

// A vote repeats its key's review, because a rule that adds up rows isn't given their keys.
pub data Vote { review: Text, opinion: Opinion, cast_at: Moment, saved_turn: Turn = unnumbered }

// A vote, with its voter and the member whose review it's on.
pub data VoteDetails {
  review: Text,
  reviewer: Text,
  voter: Text,
  opinion: Opinion,
  cast_at: Moment,
}

pub data VoteIndexes { voter: store.Index<Text> }

pub VoteIndexes is store.Indexes<(Text, Text), Vote> {
  fn add_keys(edit self, key: (Text, Text), _vote: Vote) { @voter.add(key.1) }
}

// A review's raw counts. They're kept apart from its text, so that a vote doesn't rewrite that.
// A deleted review's tally stays, with a `cleanup_at`, until its votes have been removed.
pub data Tally { book: Text, helpful: Size = 0, unhelpful: Size = 0, cleanup_at: Moment? = none }

pub Tally is store.Row { removed = ["genre"] }

// The reviews that are ranked together.
pub type Scope = everything | genre(Text) | book(Text)

pub fn Scope.key(self) -> (Text, Text) {
  match self {
    :everything => ("everything", "")
    :genre(genre) => ("genre", genre)
    :book(book) => ("book", book)
  }
}

pub data TallyIndexes { cleanup: store.Due }

pub TallyIndexes is store.Indexes<Text, Tally> {
  fn add_keys(edit self, _review: Text, tally: Tally) { @cleanup.add(tally.cleanup_at) }
}

fn Tally.add(edit self, opinion: Opinion, votes: Int) {
  match opinion {
    :helpful => @helpful += votes
    :unhelpful => @unhelpful += votes
  }
}

pub type Library {
  pub readonly books: store.Table<Text, Book> = store.Table(),

  // The genre that a book left, by book and the turn of that correction.
  pub readonly moves: store.Table<(Text, Turn), Genre> = store.Table(),
  pub readonly reviews: store.Table<Text, Review, store.InMemory, ReviewIndexes> = store.Table(),

  // by review
  pub readonly tallies: store.Table<Text, Tally, store.InMemory, TallyIndexes> = store.Table(),

  // by review and voter
  pub readonly votes: store.Table<(Text, Text), Vote, store.InMemory, VoteIndexes> = store.Table(),
  pub readonly last_turn: Turn = 0,
}

pub Library is store.Tables

pub fn Library.new() -> Library { Library {} }

fn Library.next_turn(edit self) -> Turn {
  @last_turn += 1
  @last_turn
}

pub fn Library.add_book(edit self, id: Str, new: BookDetails) {
  @books.insert(id, Book { title: new.title, author: new.author, genre: new.genre })
}

pub fn Library.book(self, id: Str) -> Book { @books.get(id) else panic("books are never removed") }

// Returns each genre that the book has had, oldest first, with the turn at which it left.
pub fn Library.genres_of(self, id: Str) -> List<(Text, Turn)> {
  book = @book(id)
  var genres = List<(Text, Turn)>()
  if book.forgotten_genre(id) is some(first) { genres.push(first) }
  for ((_, turn), genre) in @moves.all().under(id).to_list() { genres.push((genre, turn)) }
  genres.push((book.genre, Int.max_value()))
  genres
}

pub fn Library.correct_book(edit self, id: Str, new: BookDetails) {
  // Any book can be corrected. It gets what was sent, and no other book, review or vote changes.
  claim succeeds == (old @books).has(id)
  claim if succeeds {
    @books.row(id) is some(it)
      and it.title == new.title
      and it.author == new.author
      and it.genre == new.genre
  }

  claim @books.differs_only_at(old @books, id)
  claim identical(self, Library { ..old self, books: @books, moves: @moves, last_turn: @last_turn })

  // If it changes genre, the one that it had is kept.
  claim if (old @books).row(id) is some(was) and was.genre != new.genre {
    @last_turn > old @last_turn
      and @moves.row((id, @last_turn)) == was.genre
      and @moves.differs_only_at(old @moves, (id, @last_turn))
  } else {
    identical(@moves, old @moves)
  }

  // It stays as it was if it had all that already.
  claim if fails
      or ((old @books).row(id) is some(it)
        and it.title == new.title
        and it.author == new.author
        and it.genre == new.genre) {
    @books.row(id) == (old @books).row(id)
  }

  was = error.found(@books.get(id))
  if new.genre != was.genre {
    turn = @next_turn()
    @moves.insert((id, turn), was.genre)
  }

  @books.put(id, Book { ..was, title: new.title, author: new.author, genre: new.genre })
}

pub fn Library.add_review(edit self, id: Str, take review: Review) {
  if not @books.has(review.book) { fail error.not_found() }
  if @reviews.has_conflict(id, review) { fail error.conflict(code: "already_reviewed") }
  @tallies.insert(id, Tally { book: review.book })
  review.saved_turn = @next_turn()
  @reviews.insert(id, review)
}

pub fn Library.remove_review(edit self, id: Str, member: Str, now: Moment) {
  if error.found(@reviews.get(id)).reviewer != member { fail error.forbidden(code: "not_yours") }
  @reviews.remove(id)
  @tallies.put(id, Tally { ..@tally(id), cleanup_at: now })
}

// Removes a deleted review's tally, unless it still has votes or the caller has more to do. Then it
// asks for another step.
pub fn Library.end_cleanup_step(edit self, review: Str, has_more: Bool) {
  tally = @tally(review)
  due = tally.cleanup_at else panic("only a deleted review is cleaned up")
  if tally.helpful == 0 and tally.unhelpful == 0 and not has_more {
    @tallies.remove(review)
  } else {
    @tallies.put(review, Tally { ..tally, cleanup_at: due + 1ms })
  }
}

// Repeating a vote changes nothing, so it keeps its time.
pub fn Library.cast_vote(edit self, review: Str, voter: Str, opinion: Opinion, now: Moment) {
  claim succeeds == (old @reviews.row(review) is some(it) and it.reviewer != voter)
  claim if succeeds { @votes.row((review, voter))?.opinion == opinion }
  claim @votes.differs_only_at(old @votes, (review, voter))

  if error.found(@reviews.get(review)).reviewer == voter {
    fail error.forbidden(code: "own_review")
  }

  if @has_vote(review, voter, opinion) { return }
  @remove_vote(review, voter)
  saved_turn = @next_turn()
  @votes.insert((review, voter), Vote { review, opinion, cast_at: now, saved_turn })
  @add_to_tally(review, opinion, 1)
}

pub fn Library.has_vote(self, review: Str, voter: Str, opinion: Opinion) -> Bool {
  @votes.get((review, voter))?.opinion == opinion
}

// A vote stands until it's withdrawn or changed, or its review is deleted.
pub fn Library.is_standing(self, vote: VoteDetails) -> Bool {
  @reviews.has(vote.review) and @has_vote(vote.review, vote.voter, vote.opinion)
}

pub fn Library.standing_vote(self, key: VoteKey) -> VoteDetails? {
  claim (result is not none) == (@votes.has(key) and @reviews.has(key.0))
  claim if result is some(vote) {
    (vote.review == key.0 and vote.voter == key.1)
      and @reviews.row(key.0)?.reviewer == vote.reviewer
      and @votes.row(key) is some(row)
      and row.opinion == vote.opinion
      and row.cast_at == vote.cast_at
  }

  Vote { opinion, cast_at, .. } = try @votes.get(key)
  reviewer = try @reviews.read(key.0, review => copy review.reviewer)
  VoteDetails { review: key.0, reviewer, voter: key.1, opinion, cast_at }
}

pub fn Library.remove_vote(edit self, review: Str, voter: Str) {
  vote = @votes.get((review, voter)) else return
  @votes.remove((review, voter))
  @add_to_tally(vote.review, vote.opinion, -1)
}

pub fn Library.tally(self, review: Str) -> Tally {
  @tallies.get(review) else panic("each review has a tally")
}

// Returns none for a review that has been deleted.
pub fn Library.live_tally(self, review: Str) -> Tally? {
  tally = try @tallies.get(review)
  if tally.cleanup_at is none { tally } else { none }
}

fn Library.add_to_tally(edit self, review: Str, opinion: Opinion, votes: Int) {
  var tally = @tally(review)
  tally.add(opinion, votes)
  @tallies.put(review, tally)
}

// ## Rules, which `State.rules` enforces

// The lists follow the tallies. So a review has a tally that's in them from when it's
// written until it's deleted, and nothing else has.
pub fn Library.keeps_reviews_listed(self, before: Library) -> Bool {
  @reviews.all_changes(before.reviews, (id, _, _) => @is_listed_rightly(id))
    and @tallies.all_changes(before.tallies, (id, _, _) => {
      @is_listed_rightly(id) or not before.is_listed_rightly(id)
    })
}

fn Library.is_listed_rightly(self, id: Str) -> Bool {
  tally = @tallies.get(id) else return not @reviews.has(id)
  review = @reviews.get(id) else return tally.cleanup_at is not none
  tally.cleanup_at is none and tally.book == review.book and @books.has(review.book)
}

// Whether `before` is from earlier in the same change, so that the two can be compared.
pub spec fn Library.is_same_change(self, before: Library) -> Bool {
  @books.has_same_origin(before.books)
    and @tallies.has_same_origin(before.tallies)
    and @votes.has_same_origin(before.votes)
}

// What's true of all the rows at once. `State.rules` has the proof that every change keeps it so.
pub spec fn Library.is_valid(self) -> Bool {
  (every key: (Text, Text) {
    if @votes.row(key) is some(vote) { vote.review == key.0 }
  })
    and (every id: Text { @is_listed_rightly(id) })
    and every id: Text { @has_exact_counts(id) }
}

pub spec fn Library.has_exact_counts(self, id: Str) -> Bool {
  (@tallies.row(id)?.helpful else 0) == @votes_on(id, :helpful)
    and (@tallies.row(id)?.unhelpful else 0) == @votes_on(id, :unhelpful)
}

pub spec fn Library.votes_on(self, id: Str, opinion: Opinion) -> Int {
  @votes.sum(vote => if vote.review == id and vote.opinion == opinion { 1 } else { 0 })
}
