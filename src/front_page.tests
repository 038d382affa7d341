import tasks
import server/scenarios { anonymous, kill, set_disk_fault, start }
import ./scenes {
  add_book, add_review, admin, column, counts, listed, send_verdict, sign_up, site_with_trio, vote,
  with_server,
}

with scenarios

test "reviews are ranked by helpful votes less unhelpful ones, and then newest first" {
  with_server(() => {
    (ann, bo, cy, root) = (sign_up("ann"), sign_up("bo"), sign_up("cy"), admin())
    (emma, odes) = (add_book(root, "Emma"), add_book(root, "Odes", "poetry"))
    (liked, ignored, mixed) = (add_review(ann, emma), add_review(bo, emma), add_review(cy, emma))
    disliked = add_review(ann, odes)
    for review in [liked, mixed] { _ = vote(bo, review) }
    for review in [mixed, disliked] { _ = vote(root, review, "unhelpful") }

    expect listed("/front-page") == [liked, mixed, ignored, disliked]
    expect listed("/front-page?limit=1") == [liked]
    expect listed("/front-page?genre=poetry") == [disliked]
    expect listed("/front-page?genre=horror").is_empty()
    expect listed("/books/{emma}/reviews") == [liked, mixed, ignored]
    expect listed("/books/{emma}/reviews?offset=1&limit=1") == [mixed]
    expect listed("/books/{emma}/reviews?offset=4294967295").is_empty()
    expect anonymous().get("/books/missing/reviews").status() == 404
    expect anonymous().get("/front-page?limit=0").status() == 400
  })
}

test "the very next list shows a withdrawal, a vote, a verdict or a deletion" {
  with_server(() => {
    (site, trio, honest_review) = site_with_trio()
    group = site.catch_ring(trio)
    (oldest, next_newest, newest) = (trio[0].reviews[0], trio[2].reviews[2], trio[2].reviews[3])
    expect listed("/front-page?limit=2") == [honest_review, newest]

    expect trio[0].client.delete("/reviews/{newest}/vote").status() == 204
    expect listed("/front-page?limit=2") == [honest_review, next_newest]
    _ = vote(trio[0].client, newest)
    expect listed("/front-page?limit=2") == [honest_review, newest]
    _ = vote(site.root, oldest)
    expect listed("/front-page?limit=2") == [oldest, honest_review]
    _ = send_verdict(site.root, group, "clear", 1)
    expect listed("/front-page?limit=2") == [oldest, newest]
    expect trio[0].client.delete("/reviews/{oldest}").status() == 204
    expect listed("/front-page?limit=2") == [newest, next_newest]
  })
}

test "the lists are the same after a restart, even on a full disk" {
  with_server(() => {
    (site, trio, _) = site_with_trio()
    _ = site.catch_ring(trio)
    before = listed("/front-page?limit=200")
    kill()
    set_disk_fault(each(:ok, :full))
    start([])
    expect listed("/front-page?limit=200") == before
  })
}

test "whatever fails as a ring changes its votes, the scores are those of the votes that stand" {
  set_time_limit(2m)
  with_server(() => {
    (site, trio, _) = site_with_trio()
    _ = site.catch_ring(trio)
    (bob, cyd, review) = (trio[1].client, trio[2].client, trio[0].reviews[0])
    _ = simulate(() => {
      tasks.all(() => bob.delete("/reviews/{review}/vote"), () => vote(cyd, review, "unhelpful"))
    })

    preview = site.root.get("/moderation/preview?limit=200")
    at = column(preview, "current", "review.id").find(review) else panic("it's still listed")
    (helpful, unhelpful) = counts(review)
    expect preview.int_at("current.size") == 32
    expect preview.int_at("current.{at}.score") == 333 * helpful - 1_000 * unhelpful
  })
}
