import tasks
import server/scenarios { anonymous, kill, start }
import ./scenes { add_book, add_review, admin, sign_up, with_server }

with scenarios

const praise = `{"rating":5,"text":"Wonderful"}`

test "anyone can read a review, even after a crash" {
  with_server(() => {
    id = add_review(sign_up("ann"), add_book(admin(), "Emma"))
    kill()
    start([])
    review = anonymous().get("/reviews/{id}")
    expect review.text_at("book_title") == "Emma" and review.text_at("reviewer_name") == "ann"
    expect anonymous().get("/reviews/missing").status() == 404
  })
}

test "a review needs a member, a book, some text and a rating from 1 to 5" {
  with_server(() => {
    (ann, path) = (sign_up("ann"), "/books/{add_book(admin(), "Emma")}/reviews")
    expect anonymous().post(path, praise).status() == 401
    expect ann.post("/books/missing/reviews", praise).status() == 404
    expect ann.post(path, praise.replace("5", "6")).status() == 400
    expect ann.post(path, praise.replace("Wonderful", " ")).status() == 400
    expect ann.post(path, praise.replace("Wonderful", "a".repeat(10_001))).status() == 400
  })
}

test "a member reviews a book once, even with two requests at the same time" {
  with_server(() => {
    (ann, path) = (sign_up("ann"), "/books/{add_book(admin(), "Emma")}/reviews")
    statuses = simulate(only: [], () => tasks.map_index(2, _ => ann.post(path, praise).status()))
    expect statuses.has(201) and statuses.has(409)
  })
}
