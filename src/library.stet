// What the community has written. Nothing here knows about groups.
import error
import server/store

pub type Label = Text
  where not it.is_blank() and it.char_count() <= 300, "needs 1 to 300 characters"

// A genre has one spelling, so that "Sci-Fi" can't pass for a small genre beside "sci-fi".
pub type Genre = Text
  where 1 <= it.size <= 40 and it.bytes.all(c => c is 'a'..='z' | '0'..='9' | '-'),
    "needs 1 to 40 lower-case letters, digits or hyphens"

pub data Book { title: Label, author: Label, genre: Genre }

pub type Rating = Int where 1 <= it <= 5

pub type ReviewText = Text
  where not it.is_blank() and it.char_count() <= 10_000, "needs 1 to 10,000 characters"

pub data Review {
  book: Text,
  reviewer: Text,
  reviewer_name: Text,
  rating: Rating,
  text: ReviewText,
  posted_at: Moment,
}

pub data ReviewIndexes { reviewer: store.Index<Text>, reviewer_and_book: store.Index<(Text, Text)> }

pub ReviewIndexes is store.Indexes<Text, Review> {
  fn add_keys(edit self, _id: Text, review: Review) {
    @reviewer.add(review.reviewer)
    @reviewer_and_book.add_unique((review.reviewer, review.book))
  }
}

pub type Library {
  pub readonly books: store.Table<Text, Book> = store.Table(),
  pub readonly reviews: store.Table<Text, Review, store.InMemory, ReviewIndexes> = store.Table(),
}

pub Library is store.Tables

pub fn Library.new() -> Library { Library {} }

pub fn Library.add_book(edit self, id: Str, take book: Book) { @books.insert(id, book) }

pub fn Library.add_review(edit self, id: Str, take review: Review) {
  if not @books.has(review.book) { fail error.not_found() }
  if @reviews.has_conflict(id, review) { fail error.conflict(code: "already_reviewed") }
  @reviews.insert(id, review)
}
