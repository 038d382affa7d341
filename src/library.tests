test "turns follow the order of saving, whatever the clock says, and an earlier release's come first" {
  (now, step) = (Moment.epoch() + 24h, each(0ms, -1h))
  var library = Library()
  add_sample_review(edit library, "r", "ann", posted_at: now)
  library.cast_vote("r", "bo", :helpful, now + step)
  add_sample_review(edit library, "s", "cy", posted_at: now + step * 2)
  library.cast_vote("r", "bo", :helpful, now)  // A repeat keeps its turn.
  expect library.reviews.all().values().map(it => it.turn()) == [1, 3]
  expect library.votes.all().values().map(it => it.turn()) == [2]

  earlier = [now, now + 1ms].map(cast_at => Vote { review: "r", opinion: :helpful, cast_at }.turn())
  expect earlier[0] < earlier[1] < 1
}

test "each genre that a book leaves is kept, in order" {
  var library = sample_library([("r", "ann")])
  for genre in ["drama", "drama", "poetry", "drama"] { move_book(edit library, "r", genre) }
  expect library.moves.all().under("r").values() == ["fantasy", "drama", "poetry"]
}

// ## Helpers for other modules' tests

// Adds a review of a book of its own, which has the same id.
pub fn add_sample_review(
  edit library: Library,
  id: Str,
  reviewer: Str,
  genre: Genre = "fantasy",
  posted_at: Moment = Moment.epoch(),
) {
  library.add_book(id, BookDetails { title: "Emma", author: "Jane Austen", genre })
  add_review_of(edit library, id, id, reviewer, posted_at)
}

pub fn add_review_of(
  edit library: Library,
  book: Str,
  id: Str,
  reviewer: Str,
  posted_at: Moment = Moment.epoch(),
) {
  library.add_review(id, Review {
    book,
    reviewer,
    reviewer_name: reviewer,
    rating: 3,
    text: "Fine",
    posted_at,
  })
}

pub fn move_book(edit library: Library, id: Str, genre: Genre) {
  Book { title, author, .. } = library.book(id)
  library.correct_book(id, BookDetails { title, author, genre })
}

// Takes each review's id and reviewer.
pub fn sample_library(reviews: [(Str, Str)]) -> Library {
  var library = Library()
  for (id, reviewer) in reviews { add_sample_review(edit library, id, reviewer) }
  library
}

// No route can make the edits below, with which state.tests breaks the rules.
pub fn force_vote(edit library: Library, review: Str, voter: Str) {
  library.votes.put((review, voter), Vote { review, opinion: :helpful, cast_at: Moment.epoch() })
  library.add_to_tally(review, :helpful, 1)
}

pub fn miscount(edit library: Library, review: Str, opinion: Opinion) {
  library.add_to_tally(review, opinion, 1)
}

pub fn fill_votes(edit library: Library, voter: Str, count: Int) {
  for i in 0..count {
    review = "gone/{i}"
    library.votes.put((review, voter), Vote { review, opinion: :helpful, cast_at: Moment.epoch() })
  }
}

pub fn forget_moves(edit library: Library) {
  for key in library.moves.all().keys() { library.moves.remove(key) }
}

// Each of these is done to the review "r" or its book, and leaves the counts as they are.
pub type Tampering =
  | remove_book
  | edit_review
  | unlist
  | remove_tally
  | move_to_book
  | delete_but_list
  | list_a_phantom
  | write_but_unlist

pub fn tamper(edit library: Library, how: Tampering) {
  match how {
    :remove_book => library.books.remove("r")
    :edit_review => _ = library.reviews.update("r", review => review.rating = 1)
    :unlist => _ = library.tallies.update("r", tally => tally.cleanup_at = Moment.epoch())
    :remove_tally => library.tallies.remove("r")
    :move_to_book => _ = library.tallies.update("r", tally => tally.book = "another")
    :delete_but_list => library.reviews.remove("r")
    :list_a_phantom => library.tallies.put("phantom", library.tally("r"))
    :write_but_unlist => {
      add_sample_review(edit library, "s", "ann")
      library.tallies.remove("s")
    }
  }
}
