// Reads the library into the Activity that a scan searches.
import ./activity { Activity, Ballot, Post, Stay, genre_at, lookback }
import ./allowance { Event }
import ./library { Library, Review, Vote, VoteKey }

// A scan judges the last 90 days. It also reads the 90 before those, which decide who was a genre's
// reviewer when the oldest of its votes was cast.
pub fn activity_at(library: Library, now: Moment) -> Activity {
  var reader = Reader { since: now - lookback }
  for row in library.reviews.all() {
    (id, review) = (row.key(), row.value())
    votes = library.votes.all().under(id).to_list()
    touched_at = max(review.posted_at, votes.map(it => it.1.cast_at).max() else review.posted_at)
    if touched_at >= reader.since {
      reader.add_post(library, id, review, votes)
    } else if touched_at >= reader.since - lookback {
      reader.add_dormant(library, review, votes)
    }
  }

  allowance.grant(edit reader.ballots, reader.books.stays, take reader.events, now)
  Activity {
    now,
    members: reader.members.names(),
    stays: take reader.books.stays,
    posts: take reader.posts,
    ballots: take reader.ballots,
    spent: take reader.spent,
  }
}

// What has been read so far. `events` has every review and vote, for allowance.stet to replay.
type Reader {
  since: Moment,
  members: Numbering = Numbering {},
  books: Books = Books {},
  posts: List<Post> = [],
  ballots: List<Ballot> = [],
  spent: List<Ballot> = [],
  events: List<Event> = [],
}

// Adds a review that was written or voted on in the last 90 days, however old it is.
fn Reader.add_post(edit self, library: Library, id: Str, review: Review, votes: [(VoteKey, Vote)]) {
  Event { reviewer, book, .. } = @add_writing(library, review)
  for (key, vote) in votes {
    (turn, at) = (vote.turn(), vote.cast_at)
    ballot = Ballot {
      post: @posts.size,
      reviewer,
      genre: genre_at(@books.stays[book], turn),
      voter: @members.number_of(key.1),
      opinion: vote.opinion,
      cast_at: at,
      turn,
    }

    if at >= @since {
      @events.push(Event { turn, at, book, reviewer, ballot: @ballots.size })
      @ballots.push(ballot)
    } else {
      @events.push(Event { turn, at, book, reviewer })
      @spent.push(ballot)
    }
  }

  @posts.push(Post { id, reviewer, book, turn: review.turn() })
}

// Adds a review that has been quiet for the last 90 days, and so matters only to the allowance.
fn Reader.add_dormant(edit self, library: Library, review: Review, votes: [(VoteKey, Vote)]) {
  Event { reviewer, book, .. } = @add_writing(library, review)
  for (_, vote) in votes {
    @events.push(Event { turn: vote.turn(), at: vote.cast_at, book, reviewer })
  }
}

// Adds the event of the review's being written, and returns it.
fn Reader.add_writing(edit self, library: Library, review: Review) -> Event {
  event = Event {
    turn: review.turn(),
    at: review.posted_at,
    reviewer: @members.number_of(review.reviewer),
    book: @books.number_of(library, review.book),
  }

  @events.push(event)
  event
}

// ## Numbers for names

// Numbers names from 0, in the order that they're first met.
type Numbering { numbers: Map<Text, Size> = Map() }

fn Numbering.number_of(edit self, name: Str) -> Size {
  next = @numbers.size
  @numbers.get_or_insert(name, next)
}

fn Numbering.names(self) -> List<Text> { @numbers.keys() }

// The books that have been met, and the genres that each has been in.
type Books {
  ids: Numbering = Numbering {},
  genres: Numbering = Numbering {},
  stays: List<List<Stay>> = [],  // by book
}

fn Books.number_of(edit self, library: Library, id: Str) -> Size {
  book = @ids.number_of(id)
  if book == @stays.size { @add_stays(library, id) }
  book
}

fn Books.add_stays(edit self, library: Library, id: Str) {
  var stays = List<Stay>()
  for (genre, until) in library.genres_of(id) {
    from = stays.last()?.until else Int.min_value()
    stays.push(Stay { genre: @genres.number_of(genre), from, until })
  }

  @stays.push(stays)
}
