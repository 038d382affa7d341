import tasks
import server/scenarios { anonymous, kill, set_disk_fault, start }
import ./scenes {
  Town, add_book, add_review, admin, column, counts, listed, send_verdict, sign_up, vote,
  with_server,
}

with scenarios

test "reviews are ranked by helpful votes less unhelpful ones, and then newest first" {
  with_server(() => {
    (ann, bo, cy, root) = (sign_up("ann"), sign_up("bo"), sign_up("cy"), admin())
    (emma, odes) = (add_book(root, "Emma"), add_book(root, "Odes", "poetry"))
    (liked, ignored, mixed) = (add_review(ann, emma), add_review(bo, emma), add_review(cy, emma))
    disliked = add_review(ann, odes)
    for review in [liked, mixed] { _ = vote(bo, review) }
    for review in [mixed, disliked] { _ = vote(root, review, "unhelpful") }

    expect listed("/front-page") == [liked, mixed, ignored, disliked]
    expect listed("/front-page?limit=1") == [liked]
    expect listed("/front-page?genre=poetry") == [disliked]
    expect listed("/front-page?genre=horror").is_empty()
    expect listed("/books/{emma}/reviews") == [liked, mixed, ignored]
    expect listed("/books/{emma}/reviews?offset=1&limit=1") == [mixed]
    expect listed("/books/{emma}/reviews?offset=4294967295").is_empty()
    expect anonymous().get("/books/missing/reviews").status() == 404
    expect anonymous().get("/front-page?limit=0").status() == 400
  })
}

test "the very next list shows a withdrawal, a vote, a verdict or a deletion" {
  with_server(() => {
    town = Town()
    group = town.catch_ring()
    (oldest, next_newest, newest) =
      (town.ring_reviews[0], town.ring_reviews[10], town.ring_reviews[11])
    expect listed("/front-page?limit=2") == [town.honest_review, newest]

    expect town.ring[0].delete("/reviews/{newest}/vote").status() == 204
    expect listed("/front-page?limit=2") == [town.honest_review, next_newest]
    _ = vote(town.ring[0], newest)
    expect listed("/front-page?limit=2") == [town.honest_review, newest]
    _ = vote(town.root, oldest)
    expect listed("/front-page?limit=2") == [oldest, town.honest_review]
    _ = send_verdict(town.root, group, "clear", 1)
    expect listed("/front-page?limit=2") == [oldest, newest]
    expect town.ring[0].delete("/reviews/{oldest}").status() == 204
    expect listed("/front-page?limit=2") == [newest, next_newest]
  })
}

test "the lists are the same after a restart, even on a full disk" {
  with_server(() => {
    town = Town()
    _ = town.catch_ring()
    before = listed("/front-page?limit=200")
    kill()
    set_disk_fault(each(:ok, :full))
    start([])
    expect listed("/front-page?limit=200") == before
  })
}

test "whatever fails as a ring changes its votes, the scores are those of the votes that stand" {
  set_time_limit(2m)
  with_server(() => {
    town = Town()
    _ = town.catch_ring()
    (bo, cy, review) = (town.ring[1], town.ring[2], town.ring_reviews[0])
    _ = simulate(() => {
      tasks.all(() => bo.delete("/reviews/{review}/vote"), () => vote(cy, review, "unhelpful"))
    })

    preview = town.root.get("/moderation/preview?limit=200")
    at = column(preview, "current", "review.id").find(review) else panic("it's still listed")
    (helpful, unhelpful) = counts(review)
    expect preview.int_at("current.size") == 32
    expect preview.int_at("current.{at}.score") == 333 * helpful - 1_000 * unhelpful
  })
}
