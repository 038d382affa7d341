// The recent reviews and votes, as the searches for groups read them. Members, genres, books and
// reviews are numbered here, so a million votes are cheap to read. recent.stet fills this in.
import ./findings { Evidence, Finding, Pattern }
import ./library { Opinion, Turn, VoteDetails }

// Older votes aren't evidence. Those that were already found to be coordinated stay so.
pub const lookback = 24h * 90

// Votes on one review are cast together if they're at most this far apart.
pub const together = 1h

// A book was in this genre between these two turns.
pub data Stay { genre: Size, from: Turn, until: Turn }

// Takes all of one book's stays.
pub fn genre_at(stays: [Stay], turn: Turn) -> Size {
  stays[stays.partition_point(stay => stay.until < turn)].genre
}

// A review that was written or voted on in the last 90 days.
pub data Post { id: Text, reviewer: Size, book: Size, turn: Turn }

// A vote on one of the posts.
pub data Ballot {
  post: Size,
  reviewer: Size,
  genre: Size,  // its book's, when it was cast
  voter: Size,
  opinion: Opinion,
  cast_at: Moment,
  turn: Turn,
  has_allowance: Bool = false,  // for small genres
}

pub data Activity {
  now: Moment,
  members: List<Text>,
  stays: List<List<Stay>>,  // by book, oldest first
  posts: List<Post>,
  ballots: List<Ballot>,  // those of the last 90 days

  // The older votes on these posts. They show only that their voters can't vote there again.
  spent: List<Ballot>,
}

// Counts the times or turns through `to`. They have to be sorted.
pub fn count_through<T: Ordered + Copy>(times: [T], to: T) -> Size {
  times.partition_point(time => time <= to)
}

// Counts the times from `from` through `to`. They have to be sorted.
pub fn count_between(times: [Moment], from: Moment, to: Moment) -> Int {
  count_through(times, to) - times.partition_point(time => time < from)
}

// Returns the sorted times of the ballots that share each key.
pub fn times_by<K: Key + Copy + Owned>(
  ballots: [Ballot],
  key: fn(Ballot) -> K,
) -> Map<K, List<Moment>> {
  var times = Map<K, List<Moment>>()
  for ballot in ballots { times.get_or_insert(key(ballot), []).push(ballot.cast_at) }
  for _, edit alike in times { alike.sort() }
  times
}

// ## From numbers back to ids

pub fn Activity.vote(self, ballot: Ballot) -> VoteDetails {
  VoteDetails {
    review: @posts[ballot.post].id,
    reviewer: @members[ballot.reviewer],
    voter: @members[ballot.voter],
    opinion: ballot.opinion,
    cast_at: ballot.cast_at,
  }
}

// The group's members are those who cast its coordinated ballots.
pub fn Activity.finding(
  self,
  take pattern: Pattern,
  coordinated: [Ballot],
  evidence_for: fn(Size) -> Evidence,
) -> Finding {
  voters = Set.of(coordinated.map(it => it.voter)).keys()
  Finding {
    pattern,
    members: Map.of(voters, voter => (copy @members[voter], evidence_for(voter))),
    votes: coordinated.map(ballot => @vote(ballot)),
  }
}
