// The recent reviews and votes, as the searches for groups read them, and what a search finds.
// Members, genres and reviews are numbered here, which makes a million votes cheap to go through.
import json { Json }
import ./allowance { Event }
import ./library { Library, Opinion }

// Older votes aren't evidence. Those that were already found to be coordinated stay so.
pub const lookback = 24h * 90

// Votes on one review are cast together if they're at most this far apart.
pub const together = 1h

// `moved_at` is when its book last changed genre, if that was after it was written.
pub data Post { id: Text, reviewer: Size, genre: Size, posted_at: Moment, moved_at: Moment? }

pub fn Post.in_genre_since(self) -> Moment { @moved_at else @posted_at }

pub data Ballot {
  post: Size,
  reviewer: Size,
  genre: Size,
  voter: Size,
  opinion: Opinion,
  cast_at: Moment,
  has_allowance: Bool = false,  // for small genres
}

pub data Activity {
  now: Moment,
  members: List<Text>,
  posts: List<Post>,
  reviewers: Map<Size, Set<Size>>,  // of those posts, by genre
  in_small_genres: Set<Size>,       // the reviewers of any small genre
  last_moves: Map<Size, Moment>,    // the latest `moved_at` of each reviewer's posts
  ballots: List<Ballot>,

  // The older votes on these posts. They show only that their voters can't vote there again.
  spent: List<Ballot>,
}

fn number_in(edit numbers: Map<Text, Size>, name: Str) -> Size {
  next = numbers.size
  numbers.get_or_insert(name, next)
}

// An old review is included if it's still being voted on.
pub fn recent(library: Library, now: Moment) -> Activity {
  since = now - lookback
  remembered_since = since - lookback  // This decides who was a reviewer at `since`.
  var members = Map<Text, Size>(), genres = Map<Text, Size>(), books = Map<Text, Size>()
  var book_genres = List<Size>(), events = List<Event>()
  var posts = List<Post>(), ballots = List<Ballot>(), spent = List<Ballot>()
  var reviewers = Map<Size, Set<Size>>(), last_moves = Map<Size, Moment>()
  for row in library.reviews.all() {
    (id, review) = (row.key(), row.value())
    votes = library.votes.all().under(id).to_list()
    touched_at = max(review.posted_at, votes.map(it => it.1.cast_at).max() else review.posted_at)
    if touched_at < remembered_since { continue }

    reviewer = number_in(edit members, review.reviewer)
    book = library.book(review.book)
    genre = number_in(edit genres, book.genre)
    written = Event {
      turn: review.turn(),
      at: review.posted_at,
      book: number_in(edit books, review.book),
      reviewer,
    }

    if written.book == book_genres.size { book_genres.push(genre) }
    events.push(written)
    for (key, vote) in votes {
      position: Size? = if vote.cast_at >= since { ballots.size } else { none }
      events.push(Event { ..written, turn: vote.turn(), at: vote.cast_at, ballot: position })
      if touched_at < since { continue }

      ballot = Ballot {
        post: posts.size,
        reviewer,
        genre,
        voter: number_in(edit members, key.1),
        opinion: vote.opinion,
        cast_at: vote.cast_at,
      }

      if vote.cast_at >= since { ballots.push(ballot) } else { spent.push(ballot) }
    }

    if touched_at < since { continue }

    var moved_at: Moment? = none
    if book.moved_at is some(at) and at >= review.posted_at {
      moved_at = at
      last_moves[reviewer] = max(last_moves.get(reviewer) else at, at)
    }

    posts.push(Post { id, reviewer, genre, posted_at: review.posted_at, moved_at })
    _ = reviewers.get_or_insert(genre, Set()).add(reviewer)
  }

  allowance.grant(edit ballots, book_genres, events, now)
  var in_small_genres = Set<Size>()
  for _, its_own in reviewers {
    if is_small(its_own) { in_small_genres.add_all(its_own) }
  }

  Activity {
    now,
    members: members.keys(),
    posts,
    reviewers,
    in_small_genres,
    last_moves,
    ballots,
    spent,
  }
}

fn is_small(reviewers: Set<Size>) -> Bool {
  reviewers.size <= allowance.max_reviewers_in_small_genre
}

// Whether a correction may have taken the vote out of a small genre that its voter reviewed in, or
// the voter out of the vote's. Earlier genres aren't kept, so any of them may have been small.
pub fn Activity.may_have_lost_allowance(self, ballot: Ballot) -> Bool {
  has_voter_moved = @last_moves.get(ballot.voter) is some(at) and at >= ballot.cast_at
  if @posts[ballot.post].moved_at is some(at) and at >= ballot.cast_at {
    has_voter_moved or @in_small_genres.has(ballot.voter)
  } else {
    has_voter_moved and is_small(@reviewers[ballot.genre])
  }
}

// Counts the times through `to`. They have to be sorted.
pub fn count_through(times: [Moment], to: Moment) -> Int {
  times.partition_point(time => time <= to)
}

// Counts the times from `from` through `to`. They have to be sorted.
pub fn count_between(times: [Moment], from: Moment, to: Moment) -> Int {
  count_through(times, to) - times.partition_point(time => time < from)
}

// Returns the sorted times of the ballots that share each key.
pub fn times_by<K: Key + Copy + Owned>(
  ballots: [Ballot],
  key: fn(Ballot) -> K,
) -> Map<K, List<Moment>> {
  var times = Map<K, List<Moment>>()
  for ballot in ballots.sorted_by(it => it.cast_at) {
    times.get_or_insert(key(ballot), []).push(ballot.cast_at)
  }

  times
}

// ## Findings

pub type Pattern = ring | pile_on(target: Text, opinion: Opinion)

// Why one member is suspected. For a pile-on, an outsider is anyone but its target. In an opened
// group, `to_outsiders` is the votes that the group doesn't cover.
pub data Evidence {
  votes_examined: Int,
  to_outsiders: Int,

  // For a ring: how many members they trade with, and how many of their votes would have gone to
  // anyone else by chance.
  partners: Int? = none,
  expected_to_outsiders: Int? = none,
}

pub Evidence is Json

pub data FoundVote { review: Text, reviewer: Text, voter: Text, opinion: Opinion, cast_at: Moment }

pub fn Activity.vote(self, ballot: Ballot) -> FoundVote {
  FoundVote {
    review: @posts[ballot.post].id,
    reviewer: @members[ballot.reviewer],
    voter: @members[ballot.voter],
    opinion: ballot.opinion,
    cast_at: ballot.cast_at,
  }
}

pub data Finding { pattern: Pattern, members: Map<Text, Evidence>, votes: List<FoundVote> }

// The group's members are those who cast its coordinated ballots.
pub fn Activity.finding(
  self,
  take pattern: Pattern,
  coordinated: [Ballot],
  evidence_for: fn(Size) -> Evidence,
) -> Finding {
  voters = Set.of(coordinated.map(it => it.voter)).keys()
  Finding {
    pattern,
    members: Map.of(voters, voter => (copy @members[voter], evidence_for(voter))),
    votes: coordinated.map(ballot => @vote(ballot)),
  }
}
