import tasks
import server/scenarios { Reply, TestClient, kill, power_loss, start }
import ./scenes {
  Member, Site, Town, add_book, add_review, column, counts, listed, run_scan, send_verdict, trade,
  vote, with_server,
}

with scenarios

test "clearing a group restores the front page for good, and confirming it removes no review" {
  with_server(() => {
    town = Town()
    town.trade()
    undiscounted = listed("/front-page?limit=200")
    group = town.catch_ring()
    expect listed("/front-page?limit=200") != undiscounted

    expect send_verdict(town.root, group, "confirm", 1).status() == 204
    expect town.root.get(group).int_at("vote_weight") == 0
    expect listed("/front-page?limit=200").sorted() == undiscounted.sorted()
    expect counts(town.ring_reviews[0]) == (2, 0)

    expect send_verdict(town.root, group, "clear", 2).status() == 204
    power_loss()
    start([])
    run_scan(town.root)
    expect listed("/front-page?limit=200") == undiscounted
    expect town.root.get("/moderation/groups").int_at("groups.size") == 0
    cleared = town.root.get("/moderation/groups?status=cleared")
    expect column(cleared, "groups", "decided_by.name") == ["root"]
  })
}

test "a verdict needs a moderator, a group and its present revision" {
  with_server(() => {
    town = Town()
    group = town.catch_ring()
    expect send_verdict(town.ring[0], group, "clear", 1).status() == 403
    expect send_verdict(town.root, "/moderation/groups/missing", "clear", 1).status() == 404
    expect send_verdict(town.root, group, "clear", 0).status() == 409
    expect town.root.get(group).text_at("status") == "suspected"
  })
}

test "of two verdicts at the same time, one stands and the other is refused" {
  with_server(() => {
    town = Town()
    group = town.catch_ring()
    statuses = simulate(only: [], () => {
      tasks.map_index(2, i => send_verdict(town.root, group, ["confirm", "clear"][i], 1).status())
    })

    expect statuses.sorted() == [204, 409]
    expect town.root.get(group).text_at("status")
      == if statuses[0] == 204 { "confirmed" } else { "cleared" }
  })
}

// ## A confirmation sticks

// Ann, Bob and Cyd vote for all of each other's. Returns them, and the path of their ring.
fn find_ring(site: Site) -> (List<Member>, Text) {
  trio = ["ann", "bob", "cyd"].map(name => site.join(name))
  trade(trio)
  run_scan(site.root)
  expect site.suspected().size == 1
  (trio, site.suspected()[0])
}

// They give outsiders enough votes to hide the pattern. Returns Ann's fifth review, which the other
// two vote for.
fn carry_on_under_cover(site: Site, trio: [Member]) -> Text {
  for member in trio { member.vote(site.tams[..4] + site.umas[..4]) }
  fifth = add_review(trio[0].client, site.books[4])
  for friend in trio[1..] { friend.vote([fifth]) }
  fifth
}

test "a confirmed ring's new votes weigh nothing at once, even if it votes for outsiders" {
  with_server(() => {
    site = Site()
    (trio, ring) = find_ring(site)
    site.decide(ring, "confirm")
    fifth = carry_on_under_cover(site, trio)
    expect counts(fifth) == (2, 0) and site.scores([fifth]) == [0]
    expect site.group_votes(ring, "review_id").count(it => it == fifth) == 2
    expect site.scores(site.tams[..4]) == List.filled(4, 3_000)

    site.decide(ring, "clear")
    expect site.scores([fifth]) == [2_000]
  })
}

test "once a ring is confirmed, the next scan gives it the votes cast since it was found" {
  with_server(() => {
    site = Site()
    (trio, ring) = find_ring(site)
    fifth = carry_on_under_cover(site, trio)
    run_scan(site.root)
    expect site.scores([fifth]) == [2_000]

    site.decide(ring, "confirm")
    run_scan(site.root)
    expect site.scores([fifth, site.tams[0]]) == [0, 3_000]
  })
}

test "a confirmed pile-on's new votes weigh nothing at once after a restart, and nobody else's do" {
  with_server(() => {
    site = Site()
    mob = List.filled_by(6, i => site.join("mob{i}", reviews: 0))
    for member in mob { member.vote(site.tams[..1], "unhelpful") }
    run_scan(site.root)
    site.decide(site.suspected()[0], "confirm")
    kill()
    start([])

    for member in mob[..4] { member.vote(site.tams[1..2], "unhelpful") }
    mob[4].vote(site.tams[2..3])
    expect site.scores(site.tams[1..3]) == [0, 1_000]
    site.join("seventh", reviews: 0).vote(site.tams[1..2], "unhelpful")
    expect site.scores(site.tams[1..2]) == [-1_000] and counts(site.tams[1]) == (0, 5)

    // Changing a vote is casting one.
    mob[4].vote(site.tams[2..3], "unhelpful")
    expect site.scores(site.tams[2..3]) == [0]
  })
}

test "whatever fails, a confirmed ring's new vote never stands without its discount" {
  set_time_limit(2m)
  with_server(() => {
    town = Town()
    expect send_verdict(town.root, town.catch_ring(), "confirm", 1).status() == 204
    review = add_review(town.ring[0], add_book(town.root, "Another"))
    _ = simulate(() => tasks.map_index(2, i => vote(town.ring[i + 1], review)))

    votes = town.root.get("/moderation/reviews/{review}/votes")
    expect column(votes, "votes", "weight") == List.filled(counts(review).0, "0")
  })
}
