// The routes for writing and reading a review.
import error
import json { Json }
import server/http { Anyone, Created, Reply, Request, Response, SignedIn }
import server/verbs { Verbs }
import ./library { Library, Rating, Review, ReviewText }
import ./state { database }

pub fn add_routes(edit router: http.Router<Text>) {
  // JSON may spell each character of the longest review in 12 bytes.
  router.with(http.Options { max_body: 131_072 }, group => {
    group.write("POST /books/:id/reviews", post)
  })

  router.read("GET /reviews/:id", show)
  router.write("DELETE /reviews/:id", delete)
}

// All that a reader is told about a review.
pub data ReviewView {
  id: Text,
  book_id: Text,
  book_title: Text,
  reviewer_id: Text,
  reviewer_name: Text,
  rating: Int,
  text: Text,
  posted_at: Moment,
  helpful: Int,
  unhelpful: Int,
}

pub ReviewView is Json

pub fn view(library: Library, id: Str) -> ReviewView {
  // A reader is shown any review that exists, with the number of votes that are stored for it.
  claim succeeds == library.reviews.has(id)
  claim if succeeds and library.is_valid() {
    result.id == id
      and result.helpful == library.votes_on(id, :helpful)
      and result.unhelpful == library.votes_on(id, :unhelpful)
  }

  // It has its book's title as that is now.
  claim if succeeds {
    library.books.row(result.book_id)?.title == result.book_title
  }

  claim if succeeds { library.reviews.row(id)?.book == result.book_id }

  review = error.found(library.reviews.get(id))
  book = library.book(review.book)
  tally = library.tally(id)
  ReviewView {
    id,
    book_id: review.book,
    book_title: book.title,
    reviewer_id: review.reviewer,
    reviewer_name: review.reviewer_name,
    rating: review.rating,
    text: review.text,
    posted_at: review.posted_at,
    helpful: tally.helpful,
    unhelpful: tally.unhelpful,
  }
}

fn show(_: Anyone, id: Str) -> ReviewView { view(database.state().library, id) }

data NewReview is Json { rating: Rating, text: ReviewText }

fn post(caller: SignedIn<Text>, request: Request, id: Str, new: NewReview) -> Response {
  database.write(request, caller, (state, tx) => {
    member = tx.members.get(tx.user_id) else panic("a change checks that its caller is a member")
    review_id = tx.new_id()
    state.library.add_review(review_id, Review {
      book: id,
      reviewer: tx.user_id,
      reviewer_name: member.name,
      rating: new.rating,
      text: new.text,
      posted_at: tx.now,
    })

    Created(view(state.library, review_id)).respond()
  })
}

fn delete(caller: SignedIn<Text>, request: Request, id: Str) -> Response {
  database.write(request, caller, (state, tx) => {
    state.library.remove_review(id, tx.user_id, tx.now)
    http.empty(204)
  })
}
