// Which votes have the allowance for small genres, compared with a plain model of README.md's
// words.
import random
import ./activity { recent }
import ./communities { hour }
import ./library { Book, Genre, Library, Opinion, add_review_of, move_book }
import ./pile_ons

// A review is written, if there's no voter, or else voted on. `genres` has each book's at the time.
data Deed { at: Moment, book: Text, reviewer: Text, voter: Text?, genres: Map<Text, Genre> }

type Story { library: Library = Library(), now: Moment = hour(0), deeds: List<Deed> = [] }

fn Story.genres(self) -> Map<Text, Genre> {
  Map.of(@library.books.all().to_list(), ((id, book)) => (copy id, copy book.genre))
}

fn Story.write(edit self, book: Str, reviewer: Str) {
  id = "{reviewer}/{book}"
  if @library.reviews.has(id) { return }
  add_review_of(edit @library, book, id, reviewer, @now)
  @deeds.push(Deed { at: @now, book, reviewer, voter: none, genres: @genres() })
}

fn Story.vote(edit self, review: Str, voter: Str, opinion: Opinion) {
  (reviewer, book) = review.cut('/')
  if reviewer == voter { return }
  @library.cast_vote(review, voter, opinion, @now)
  @deeds.push(Deed {
    at: @now,
    book: book else panic("an id has its book"),
    reviewer,
    voter,
    genres: @genres(),
  })
}

// ## The model

fn Deed.genre(self) -> Genre { @genres[@book] }

// Who reviewed in the genre of this deed's book, once the deed was done.
fn Story.reviewers_at(self, position: Size) -> Set<Text> {
  deed = @deeds[position]
  lately = @deeds[..position + 1].filter(it => deed.at - it.at <= 24h * 90)
  Set.of(lately.filter(it => deed.genres[it.book] == deed.genre()).map(it => copy it.reviewer))
}

// Whether the deed makes its review count, when that's new or had stopped counting.
fn Story.makes_a_reviewer(self, position: Size) -> Bool {
  deed = @deeds[position]
  not @deeds[..position].any(it => {
    it.book == deed.book and it.reviewer == deed.reviewer and deed.at - it.at <= 24h * 90
  })
}

fn Story.has_allowance(self, position: Size, voter: Str) -> Bool {
  if @reviewers_at(position).size > 20 { return false }
  if @reviewers_at(position).has(voter) { return true }
  for later in position + 1..@deeds.size {
    if @deeds[later].reviewer == voter
        and @deeds[later].genre() == @deeds[position].genre()
        and @makes_a_reviewer(later)
        and @reviewers_at(later).size <= 20 {
      return true
    }
  }

  false
}

// ## Stories

const books: [Str] = ["odes", "elegies", "sonnets", "plays"]
const squads = 6

fn squad(number: Int) -> List<Text> { List.filled_by(5, i => "s{number}-{i}") }

// Each squad of five votes together on one review, and on nothing else. So it's a pile-on just if
// none of those votes has the allowance. A reader's lone votes keep reviews alive, or revive them.
fn Story.take_step(edit self, edit rng: random.Rng) {
  (book, members) = (books[rng.below(books.size)], squad(rng.below(squads)))
  reviews = @library.reviews.all().keys()
  match rng.below(12) {
    0..=1 => for _ in 0..rng.below(40) / (1 + rng.below(8)) { @write(book, "m{rng.below(26)}") }
    2..=3 => for member in members.first_items(1 + rng.below(5)) { @write(book, member) }
    4..=5 => if rng.choice(reviews) is some(review) and @library.tally(review).helpful == 0 {
      if @deeds.any(it => it.voter == members[0] or it.voter == members[1]) { return }
      for member in members { @vote(review, member, :helpful) }
    }
    6..=7 => for review in reviews.filter(_ => rng.below(8) == 0) {
      @vote(review, "reader{@deeds.size}", :unhelpful)
    }
    8..=9 => move_book(edit @library, book, if rng.below(3) == 0 { "drama" } else { "poetry" })
    else => @now += 24h * 15 * rng.below(5) + 1ms * rng.below(2)
  }
}

fn Story.check(self) {
  found = Set.of(pile_ons.find(recent(@library, @now)).flat_map(it => it.members.keys()))
  for number in 0..squads {
    var suspects = 0
    for position, deed in @deeds {
      voter = deed.voter else continue
      if squad(number).has(voter) and @now - deed.at <= 24h * 90 {
        if not @has_allowance(position, voter) { suspects += 1 }
      }
    }

    expect found.has(squad(number)[0]) == (suspects == 5)
  }
}

test "whoever comes, goes quiet or is moved, just the votes with no allowance are suspected" (
  seed: u64,
) {
  var rng = random.new(seed), story = Story {}
  for book in books {
    genre: Genre = if book == "plays" { "drama" } else { "poetry" }
    story.library.add_book(book, Book { title: "Odes", author: "Keats", genre })
  }

  for step in 1..=40 {
    story.take_step(edit rng)
    if step % 4 == 0 { story.check() }
  }
}
