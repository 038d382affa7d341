// Helpers for other modules' tests.

// Adds a review of a book of its own, which has the same id.
pub fn add_sample_review(edit library: Library, id: Str, reviewer: Str, genre: Genre = "fantasy") {
  library.add_book(id, Book { title: "Emma", author: "Jane Austen", genre })
  library.add_review(id, Review {
    book: id,
    reviewer,
    reviewer_name: reviewer,
    rating: 3,
    text: "Fine",
    posted_at: Moment.epoch(),
  })
}

// Takes each review's id and reviewer.
pub fn sample_library(reviews: [(Str, Str)]) -> Library {
  var library = Library()
  for (id, reviewer) in reviews { add_sample_review(edit library, id, reviewer) }
  library
}

// No route can make the next three edits, with which state.tests breaks the rules.
pub fn force_vote(edit library: Library, review: Str, voter: Str) {
  library.votes.put((review, voter), Vote { review, opinion: :helpful, cast_at: Moment.epoch() })
  library.add_to_tally(review, :helpful, 1)
}

pub fn miscount(edit library: Library, review: Str, opinion: Opinion) {
  library.add_to_tally(review, opinion, 1)
}

pub fn fill_votes(edit library: Library, voter: Str, count: Int) {
  for i in 0..count {
    review = "gone/{i}"
    library.votes.put((review, voter), Vote { review, opinion: :helpful, cast_at: Moment.epoch() })
  }
}
