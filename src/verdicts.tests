import tasks
import server/scenarios { Reply, TestClient, kill, power_loss, start }
import ./scenes {
  Member, Site, add_book, add_review, column, counts, join, join_many, large_site, listed, run_scan,
  send_verdict, site_with_trio, trade, vote, vote_all, with_server,
}

with scenarios

test "clearing a group restores the front page for good, and confirming it removes no review" {
  with_server(() => {
    (site, trio, _) = site_with_trio()
    trade(trio)
    undiscounted = listed("/front-page?limit=200")
    group = site.catch_ring(trio)
    expect listed("/front-page?limit=200") != undiscounted

    expect send_verdict(site.root, group, "confirm", 1).status() == 204
    expect site.root.get(group).int_at("vote_weight") == 0
    expect listed("/front-page?limit=200").sorted() == undiscounted.sorted()
    expect counts(trio[0].reviews[0]) == (2, 0)

    expect send_verdict(site.root, group, "clear", 2).status() == 204
    power_loss()
    start([])
    run_scan(site.root)
    expect listed("/front-page?limit=200") == undiscounted
    expect site.root.get("/moderation/groups").int_at("groups.size") == 0
    cleared = site.root.get("/moderation/groups?status=cleared")
    expect column(cleared, "groups", "decided_by.name") == ["root"]
  })
}

test "a verdict needs a moderator, a group and its present revision" {
  with_server(() => {
    (site, trio, _) = site_with_trio()
    group = site.catch_ring(trio)
    expect send_verdict(trio[0].client, group, "clear", 1).status() == 403
    expect send_verdict(site.root, "/moderation/groups/missing", "clear", 1).status() == 404
    expect send_verdict(site.root, group, "clear", 0).status() == 409
    expect site.root.get(group).text_at("status") == "suspected"
  })
}

test "of two verdicts at the same time, one stands and the other is refused" {
  with_server(() => {
    (site, trio, _) = site_with_trio()
    group = site.catch_ring(trio)
    statuses = simulate(only: [], () => {
      tasks.map_index(2, i => send_verdict(site.root, group, ["confirm", "clear"][i], 1).status())
    })

    expect statuses.sorted() == [204, 409]
    expect site.root.get(group).text_at("status")
      == if statuses[0] == 204 { "confirmed" } else { "cleared" }
  })
}

// ## A confirmation sticks

// Ann, Bob and Cyd vote for all of each other's. Returns them, and the path of their ring.
fn find_ring(site: Site) -> (List<Member>, Text) {
  trio = site.join_trio()
  ring = site.catch_ring(trio)
  expect site.suspected() == [ring]
  (trio, ring)
}

// They give outsiders enough votes to hide the pattern. Returns Ann's fifth review, which the other
// two vote for.
fn carry_on_under_cover(site: Site, trio: [Member], outsiders: [Member]) -> Text {
  for outsider in outsiders { vote_all(trio, outsider.reviews[..4]) }
  fifth = add_review(trio[0].client, site.books[4])
  for friend in trio[1..] { friend.vote([fifth]) }
  fifth
}

test "a confirmed ring's new votes weigh nothing at once, even if it votes for outsiders" {
  with_server(() => {
    (site, tam, uma) = large_site()
    (trio, ring) = find_ring(site)
    site.decide(ring, "confirm")
    fifth = carry_on_under_cover(site, trio, [tam, uma])
    expect counts(fifth) == (2, 0) and site.scores([fifth]) == [0]
    expect site.group_votes(ring, "review_id").count(it => it == fifth) == 2
    expect site.scores(tam.reviews[..4]) == List.filled(4, 3_000)

    site.decide(ring, "clear")
    expect site.scores([fifth]) == [2_000]
  })
}

test "once a ring is confirmed, the next scan gives it the votes cast since it was found" {
  with_server(() => {
    (site, tam, uma) = large_site()
    (trio, ring) = find_ring(site)
    fifth = carry_on_under_cover(site, trio, [tam, uma])
    run_scan(site.root)
    expect site.scores([fifth]) == [2_000]

    site.decide(ring, "confirm")
    run_scan(site.root)
    expect site.scores([fifth, tam.reviews[0]]) == [0, 3_000]
  })
}

test "a confirmed pile-on's new votes weigh nothing at once after a restart, and nobody else's do" {
  with_server(() => {
    (site, tam, _) = large_site()
    mob = join_many("mob", 6)
    for member in mob { member.vote(tam.reviews[..1], "unhelpful") }
    run_scan(site.root)
    site.decide(site.suspected()[0], "confirm")
    kill()
    start([])

    for member in mob[..4] { member.vote(tam.reviews[1..2], "unhelpful") }
    mob[4].vote(tam.reviews[2..3])
    expect site.scores(tam.reviews[1..3]) == [0, 1_000]
    join("seventh").vote(tam.reviews[1..2], "unhelpful")
    expect site.scores(tam.reviews[1..2]) == [-1_000] and counts(tam.reviews[1]) == (0, 5)

    // Changing a vote is casting one.
    mob[4].vote(tam.reviews[2..3], "unhelpful")
    expect site.scores(tam.reviews[2..3]) == [0]
  })
}

test "whatever fails, a confirmed ring's new vote never stands without its discount" {
  set_time_limit(2m)
  with_server(() => {
    (site, trio, _) = site_with_trio()
    expect send_verdict(site.root, site.catch_ring(trio), "confirm", 1).status() == 204
    review = add_review(trio[0].client, add_book(site.root, "Another"))
    _ = simulate(() => tasks.map_index(2, i => vote(trio[i + 1].client, review)))

    votes = site.root.get("/moderation/reviews/{review}/votes")
    expect column(votes, "votes", "weight") == List.filled(counts(review).0, "0")
  })
}
