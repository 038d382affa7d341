// Decides which votes have the allowance for small genres. It replays what happened in order, so
// each vote meets its genre as that was when it was cast.
import ./activity { Ballot, Stay, lookback }
import ./library { Turn }

const max_reviewers_in_small_genre = 20

// A review is touched by being written or voted on, and then counts for 90 days. If this is a vote
// that the scan judges, `ballot` is that vote's position.
pub data Event { turn: Turn, at: Moment, book: Size, reviewer: Size, ballot: Size? = none }

// Sets `has_allowance` in the ballots that have it. `stays` has each book's.
pub fn grant(edit ballots: [Ballot], stays: [List<Stay>], take events: List<Event>, now: Moment) {
  var rolls = Rolls(stays)

  // The ballots that were cast in a small genre by one of its readers, by genre and voter.
  var by_readers = Map<(Size, Size), List<Size>>()

  events.sort_by_int(it => it.turn)
  for event in events {
    rolls.move_books_until(event.turn)

    // A clock that was set ahead for a while mustn't age every review.
    if event.at <= now { rolls.forget_before(event.at - lookback) }

    is_new = rolls.touch(event.book, event.reviewer, event.at)
    genre = rolls.genres[event.book]
    roll = rolls.by_genre[genre]
    if not roll.is_small() { continue }

    // Only a touch earns it for earlier votes, so a correction can't.
    if is_new and by_readers.swap_remove((genre, event.reviewer)) is some(earlier) {
      for position in earlier { ballots[position].has_allowance = true }
    }

    position = event.ballot else continue
    edit ballot = ballots[position]
    if roll.reviews.has(ballot.voter) {
      ballot.has_allowance = true
    } else {
      by_readers.get_or_insert((genre, ballot.voter), []).push(position)
    }
  }
}

// When each of a book's reviews was last touched, by reviewer. It has just those that count.
type Touches = Map<Size, Moment>

// Whether a book with this many reviews that count is too much for any small genre.
fn is_crowded(reviews: Int) -> Bool { reviews > max_reviewers_in_small_genre }

// One genre's reviewers, with how many of each one's reviews count. A crowded book's reviewers are
// left off, and the book is counted instead, so that moving it takes one step.
type Roll { reviews: Map<Size, Int> = Map(), crowded_books: Int = 0 }

fn Roll.is_small(self) -> Bool {
  @crowded_books == 0 and @reviews.size <= max_reviewers_in_small_genre
}

// These add to the roll if `sign` is 1, and take from it if that's -1.
fn Roll.count(edit self, reviewer: Size, sign: Int) {
  total = (@reviews.get(reviewer) else 0) + sign
  if total == 0 { _ = @reviews.swap_remove(reviewer) } else { @reviews[reviewer] = total }
}

fn Roll.count_book(edit self, book: Touches, sign: Int) {
  if is_crowded(book.size) {
    @crowded_books += sign
  } else {
    for reviewer, _ in book { @count(reviewer, sign) }
  }
}

// Counts a review that has just been added to `book`, or is about to be removed from it.
fn Roll.count_review(edit self, book: Touches, reviewer: Size, sign: Int) {
  if not is_crowded(book.size) {
    @count(reviewer, sign)
  } else if not is_crowded(book.size - 1) {
    // This is the review that makes the book crowded, and a crowded book is counted in place of its
    // reviewers. So the others leave the roll when this one comes, and return when it goes.
    @crowded_books += sign
    for other, _ in book {
      if other != reviewer { @count(other, -sign) }
    }
  }
}

data Touch { at: Moment, book: Size, reviewer: Size }

fn is_older(a: Touch, b: Touch) -> Bool { a.at < b.at }

// Who reviews in each genre, at one point in the replay.
type Rolls {
  genres: List<Size>,           // by book
  touches: List<Touches>,       // by book
  to_come: List<(Size, Stay)>,  // each book's later stays, with the next one last
  by_genre: Map<Size, Roll> = Map(),

  // One touch of each review that counts, though not always its last.
  aging: Heap<Touch> = Heap(),
}

fn Rolls.new(stays: [List<Stay>]) -> Rolls {
  var to_come = List<(Size, Stay)>()
  for book, its_stays in stays {
    for stay in its_stays[1..] { to_come.push((book, stay)) }
  }

  to_come.sort_by_int(it => -it.1.from)
  Rolls { genres: stays.map(it => it[0].genre), touches: stays.map(_ => Touches()), to_come }
}

fn Rolls.move_books_until(edit self, turn: Turn) {
  while @to_come.last() is some((book, stay)) and stay.from < turn {
    @by_genre.get_or_insert(@genres[book], Roll {}).count_book(@touches[book], -1)
    @by_genre.get_or_insert(stay.genre, Roll {}).count_book(@touches[book], 1)
    @genres[book] = stay.genre
    _ = @to_come.pop()
  }
}

// Returns whether the review didn't count until now.
fn Rolls.touch(edit self, book: Size, reviewer: Size, at: Moment) -> Bool {
  if edit @touches[book].get(reviewer) is some(last) {
    last = max(last, at)
    return false
  }

  @touches[book][reviewer] = at
  @by_genre.get_or_insert(@genres[book], Roll {}).count_review(@touches[book], reviewer, 1)
  @aging.push(Touch { at, book, reviewer }, is_older)
  true
}

fn Rolls.forget_before(edit self, since: Moment) {
  while @aging.peek() is some(oldest) and oldest.at < since {
    Touch { book, reviewer, .. } = oldest
    @aging.pop(is_older)
    last = @touches[book][reviewer]
    if last >= since {
      @aging.push(Touch { at: last, book, reviewer }, is_older)
    } else {
      @by_genre[@genres[book]].count_review(@touches[book], reviewer, -1)
      _ = @touches[book].swap_remove(reviewer)
    }
  }
}
