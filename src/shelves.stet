// Which reviews a member had to choose from when they voted, as reviews came and books moved.
import ./activity { Activity, Ballot, Post, Stay, count_through, genre_at }
import ./library { Turn }

// The reviews that have ever been in each genre, as positions in `Activity.posts`.
pub type Shelves {
  in_genre: Map<Size, Shelf> = Map(),
  written: Map<(Size, Size), List<Size>> = Map(),  // by reviewer and genre

  // Those that had a member's vote long before, or in another genre, by that member and genre.
  spent_on: Map<(Size, Size), List<Size>> = Map(),
}

// Covers the genres that these ballots were cast in.
pub fn Shelves.new(activity: Activity, ballots: [Ballot]) -> Shelves {
  judged = Set.of(ballots.map(it => it.genre))
  genres_of = activity.stays.map(stays => {
    Set.of(stays.map(it => it.genre).filter(genre => judged.has(genre))).keys()
  })

  var shelves = Shelves {}, in_genre = Map<Size, List<Size>>()
  for position, post in activity.posts {
    for genre in genres_of[post.book] {
      in_genre.get_or_insert(genre, []).push(position)
      shelves.written.get_or_insert((post.reviewer, genre), []).push(position)
    }
  }

  for genre, posts in in_genre { shelves.in_genre[genre] = Shelf(activity, genre, posts) }
  for ballot in activity.spent {
    for genre in genres_of[activity.posts[ballot.post].book] { shelves.spend(ballot, genre) }
  }

  for ballot in ballots {
    for genre in genres_of[activity.posts[ballot.post].book] {
      if genre != ballot.genre { shelves.spend(ballot, genre) }
    }
  }

  shelves
}

fn Shelves.spend(edit self, ballot: Ballot, genre: Size) {
  @spent_on.get_or_insert((ballot.voter, genre), []).push(ballot.post)
}

// One member's choices in one genre. They couldn't have passed over a review that's `closed`.
pub type Choices { all: read Shelf, closed: Shelf, by_partners: Shelf }

pub fn Shelves.choices(
  self,
  activity: Activity,
  member: Size,
  partners: Set<Size>,
  genre: Size,
) -> Choices {
  by_partners = partners.keys().flat_map(partner => @written.get((partner, genre)) else [])
  var closed: List<Size> = @written.get((member, genre)) else []
  for post in @spent_on.get((member, genre)) else [] {
    if not partners.has(activity.posts[post].reviewer) { closed.push(post) }
  }

  Choices {
    all: @in_genre[genre],
    closed: Shelf(activity, genre, closed),
    by_partners: Shelf(activity, genre, by_partners),
  }
}

// Returns outsiders' share of the reviews that were there at this turn, out of `whole`.
pub fn Choices.outsiders_share_at(self, turn: Turn, whole: Int) -> Int {
  @outsiders_share(whole, shelf => shelf.count_at(turn))
}

// The same, of those that were there at any of these turns, which have to be sorted.
pub fn Choices.outsiders_share_over(self, turns: [Turn], whole: Int) -> Int {
  @outsiders_share(whole, shelf => shelf.count_over(turns))
}

fn Choices.outsiders_share(self, whole: Int, count: fn(Shelf) -> Int) -> Int {
  by_others = count(@all) - count(@closed)
  by_outsiders = by_others - count(@by_partners)
  if by_outsiders == 0 { 0 } else { by_outsiders * whole / by_others }
}

// When some reviews were in one genre. A move is one step here, however many of them it carries.
type Shelf {
  steps: List<(Turn, Int)>,  // how many there were, from each turn on
  moved: List<MovedBook>,    // in the order that they first left
}

// A book's stays in the genre, and the sorted turns at which its reviews were written.
data MovedBook { stays: List<Stay>, written: List<Turn> }

fn Shelf.new(activity: Activity, genre: Size, posts: [Size]) -> Shelf {
  var steps = List<(Turn, Int)>(), by_book = Map<Size, List<Turn>>()
  for position in posts {
    Post { book, turn, .. } = activity.posts[position]
    if genre_at(activity.stays[book], turn) == genre { steps.push((turn, 1)) }
    if activity.stays[book].size > 1 { by_book.get_or_insert(book, []).push(turn) }
  }

  var moved = by_book.map((book, turns) => {
    MovedBook {
      stays: activity.stays[book].filter(it => it.genre == genre),
      written: turns.sorted(),
    }
  })

  moved.sort_by_int(book => book.stays[0].until)
  for book in moved {
    for stay in book.stays {
      steps.push((stay.from, count_through(book.written, stay.from)))
      steps.push((stay.until, -count_through(book.written, stay.until)))
    }
  }

  steps.sort_by_int(step => step.0)
  for i in 1..steps.size { steps[i].1 += steps[i - 1].1 }
  Shelf { steps, moved }
}

fn Shelf.count_at(self, turn: Turn) -> Int {
  taken = @steps.partition_point(step => step.0 <= turn)
  if taken == 0 { 0 } else { @steps[taken - 1].1 }
}

// Counts those that were there at any of the turns: at the last, or else in a book that had left.
fn Shelf.count_over(self, turns: [Turn]) -> Int {
  last = turns[turns.size - 1]
  have_left = @moved[..@moved.partition_point(book => book.stays[0].until < last)]
  @count_at(last) + have_left.sum(book => {
    seen_at = book.last_here(turns) else return 0
    if seen_at == last { 0 } else { count_through(book.written, seen_at) }
  })
}

// Returns the last of the turns at which the book was in the genre.
fn MovedBook.last_here(self, turns: [Turn]) -> Turn? {
  for stay in reverse @stays {
    if turns[..count_through(turns, stay.until)].last() is some(turn) and turn > stay.from {
      return turn
    }
  }

  none
}
