import server/scenarios { anonymous }
import ./scenes { add_book, add_review, admin, listed, sign_up, vote, with_server }

with scenarios

test "reviews are ranked by helpful votes less unhelpful ones, and then newest first" {
  with_server(() => {
    (ann, bo, cy, root) = (sign_up("ann"), sign_up("bo"), sign_up("cy"), admin())
    (emma, odes) = (add_book(root, "Emma"), add_book(root, "Odes", "poetry"))
    (liked, ignored, mixed) = (add_review(ann, emma), add_review(bo, emma), add_review(cy, emma))
    disliked = add_review(ann, odes)
    for review in [liked, mixed] { _ = vote(bo, review) }
    for review in [mixed, disliked] { _ = vote(root, review, "unhelpful") }

    expect listed("/front-page") == [liked, mixed, ignored, disliked]
    expect listed("/front-page?limit=1") == [liked]
    expect listed("/front-page?genre=poetry") == [disliked]
    expect listed("/front-page?genre=horror").is_empty()
    expect listed("/books/{emma}/reviews") == [liked, mixed, ignored]
    expect listed("/books/{emma}/reviews?offset=1&limit=1") == [mixed]
    expect listed("/books/{emma}/reviews?offset=4294967295").is_empty()
    expect anonymous().get("/books/missing/reviews").status() == 404
    expect anonymous().get("/front-page?limit=0").status() == 400
  })
}
