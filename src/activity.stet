// The recent reviews and votes, as the searches for groups read them.
// Members, genres, books and reviews are numbered here, so a million votes are cheap to read.
import ./allowance { Event }
import ./findings { Evidence, Finding, Pattern }
import ./library { Library, Opinion, Turn, VoteDetails }

// Older votes aren't evidence. Those that were already found to be coordinated stay so.
pub const lookback = 24h * 90

// Votes on one review are cast together if they're at most this far apart.
pub const together = 1h

// A book was in this genre between these two turns.
pub data Stay { genre: Size, from: Turn, until: Turn }

// Takes all of one book's stays.
pub fn genre_at(stays: [Stay], turn: Turn) -> Size {
  stays[stays.partition_point(stay => stay.until < turn)].genre
}

pub data Post { id: Text, reviewer: Size, book: Size, turn: Turn }

pub data Ballot {
  post: Size,
  reviewer: Size,
  genre: Size,  // its book's, when it was cast
  voter: Size,
  opinion: Opinion,
  cast_at: Moment,
  turn: Turn,
  has_allowance: Bool = false,  // for small genres
}

pub data Activity {
  now: Moment,
  members: List<Text>,
  stays: List<List<Stay>>,  // by book, oldest first
  posts: List<Post>,
  ballots: List<Ballot>,

  // The older votes on these posts. They show only that their voters can't vote there again.
  spent: List<Ballot>,
}

fn number_in(edit numbers: Map<Text, Size>, name: Str) -> Size {
  next = numbers.size
  numbers.get_or_insert(name, next)
}

fn stays_of(library: Library, book: Str, edit genres: Map<Text, Size>) -> List<Stay> {
  var stays = List<Stay>()
  for (genre, until) in library.genres_of(book) {
    from = stays.last()?.until else Int.min_value()
    stays.push(Stay { genre: number_in(edit genres, genre), from, until })
  }

  stays
}

// An old review is included if it's still being voted on.
pub fn recent(library: Library, now: Moment) -> Activity {
  since = now - lookback
  var members = Map<Text, Size>(), genres = Map<Text, Size>(), books = Map<Text, Size>()
  var posts = List<Post>(), ballots = List<Ballot>(), spent = List<Ballot>()
  var stays = List<List<Stay>>(), events = List<Event>()
  for row in library.reviews.all() {
    (id, review) = (row.key(), row.value())
    votes = library.votes.all().under(id).to_list()
    touched_at = max(review.posted_at, votes.map(it => it.1.cast_at).max() else review.posted_at)

    // The 90 days before `since` decide who was a reviewer when the oldest ballot was cast.
    if touched_at < since - lookback { continue }

    (reviewer, book) =
      (number_in(edit members, review.reviewer), number_in(edit books, review.book))
    if book == stays.size { stays.push(stays_of(library, review.book, edit genres)) }
    events.push(Event { turn: review.turn(), at: review.posted_at, book, reviewer })
    for (key, vote) in votes {
      turn = vote.turn()
      position: Size? = if vote.cast_at >= since { ballots.size } else { none }
      events.push(Event { turn, at: vote.cast_at, book, reviewer, ballot: position })
      if touched_at < since { continue }

      ballot = Ballot {
        post: posts.size,
        reviewer,
        genre: genre_at(stays[book], turn),
        voter: number_in(edit members, key.1),
        opinion: vote.opinion,
        cast_at: vote.cast_at,
        turn,
      }

      if vote.cast_at >= since { ballots.push(ballot) } else { spent.push(ballot) }
    }

    if touched_at >= since { posts.push(Post { id, reviewer, book, turn: review.turn() }) }
  }

  allowance.grant(edit ballots, stays, events, now)
  Activity { now, members: members.keys(), stays, posts, ballots, spent }
}

// Counts the times or turns through `to`. They have to be sorted.
pub fn count_through<T: Ordered + Copy>(times: [T], to: T) -> Size {
  times.partition_point(time => time <= to)
}

// Counts the times from `from` through `to`. They have to be sorted.
pub fn count_between(times: [Moment], from: Moment, to: Moment) -> Int {
  count_through(times, to) - times.partition_point(time => time < from)
}

// Returns the sorted times of the ballots that share each key.
pub fn times_by<K: Key + Copy + Owned>(
  ballots: [Ballot],
  key: fn(Ballot) -> K,
) -> Map<K, List<Moment>> {
  var times = Map<K, List<Moment>>()
  for ballot in ballots { times.get_or_insert(key(ballot), []).push(ballot.cast_at) }
  for _, edit alike in times { alike.sort() }
  times
}

// ## From numbers back to ids

pub fn Activity.vote(self, ballot: Ballot) -> VoteDetails {
  VoteDetails {
    review: @posts[ballot.post].id,
    reviewer: @members[ballot.reviewer],
    voter: @members[ballot.voter],
    opinion: ballot.opinion,
    cast_at: ballot.cast_at,
  }
}

// The group's members are those who cast its coordinated ballots.
pub fn Activity.finding(
  self,
  take pattern: Pattern,
  coordinated: [Ballot],
  evidence_for: fn(Size) -> Evidence,
) -> Finding {
  voters = Set.of(coordinated.map(it => it.voter)).keys()
  Finding {
    pattern,
    members: Map.of(voters, voter => (copy @members[voter], evidence_for(voter))),
    votes: coordinated.map(ballot => @vote(ballot)),
  }
}
