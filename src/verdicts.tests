import tasks
import server/scenarios { Reply, TestClient, power_loss, start }
import ./scenes { Town, column, counts, listed, run_scan, send_verdict, with_server }

with scenarios

test "clearing a group restores the front page for good, and confirming it removes no review" {
  with_server(() => {
    town = Town()
    town.trade()
    undiscounted = listed("/front-page?limit=200")
    group = town.catch_ring()
    expect listed("/front-page?limit=200") != undiscounted

    expect send_verdict(town.root, group, "confirm", 1).status() == 204
    expect town.root.get(group).int_at("vote_weight") == 0
    expect listed("/front-page?limit=200").sorted() == undiscounted.sorted()
    expect counts(town.ring_reviews[0]) == (2, 0)

    expect send_verdict(town.root, group, "clear", 2).status() == 204
    power_loss()
    start([])
    run_scan(town.root)
    expect listed("/front-page?limit=200") == undiscounted
    expect town.root.get("/moderation/groups").int_at("groups.size") == 0
    cleared = town.root.get("/moderation/groups?status=cleared")
    expect column(cleared, "groups", "decided_by.name") == ["root"]
  })
}

test "a verdict needs a moderator, a group and its present revision" {
  with_server(() => {
    town = Town()
    group = town.catch_ring()
    expect send_verdict(town.ring[0], group, "clear", 1).status() == 403
    expect send_verdict(town.root, "/moderation/groups/missing", "clear", 1).status() == 404
    expect send_verdict(town.root, group, "clear", 0).status() == 409
    expect town.root.get(group).text_at("status") == "suspected"
  })
}

test "of two verdicts at the same time, one stands and the other is refused" {
  with_server(() => {
    town = Town()
    group = town.catch_ring()
    statuses = simulate(only: [], () => {
      tasks.map_index(2, i => send_verdict(town.root, group, ["confirm", "clear"][i], 1).status())
    })

    expect statuses.sorted() == [204, 409]
    expect town.root.get(group).text_at("status")
      == if statuses[0] == 204 { "confirmed" } else { "cleared" }
  })
}
