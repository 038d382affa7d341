import server/scenarios { anonymous, becomes_true, stored_rows, wait }
import ./scenes { Town, counts, listed, run_scan, with_server }

with scenarios

test "a ring loses the front page at the next scheduled scan, and keeps its reviews and counts" {
  with_server(() => {
    town = Town()
    town.trade()
    before = listed("/front-page?limit=200")
    expect before.find(town.honest_review) == 12
    expect town.root.get("/moderation/scans/latest").status() == 404

    wait(16m)
    after = listed("/front-page?limit=200")
    expect after[0] == town.honest_review and after.sorted() == before.sorted()
    expect town.ring_reviews.all(review => counts(review) == (2, 0))
    expect town.root.get("/moderation/scans/latest").int_at("votes_examined") == 25
  })
}

test "whatever fails during a scan, the ring is recorded once" {
  set_time_limit(2m)
  with_server(() => {
    town = Town()
    town.trade()
    simulate(() => {
      _ = town.root.post("/moderation/scans", "")
      wait(1s)
    })

    run_scan(town.root)
    expect stored_rows("groups.groups").size == 1 and stored_rows("groups.marks").size == 24
    expect listed("/front-page?limit=1") == [town.honest_review]
  })
}

test "the evidence goes with a deleted review, and with a member who leaves" {
  with_server(() => {
    town = Town()
    town.trade()
    run_scan(town.root)
    expect town.ring[0].delete("/reviews/{town.ring_reviews[0]}").status() == 204
    expect becomes_true(1m, () => stored_rows("groups.marks").size == 22)

    // Ann cast 8 of them, and has 6 left on her reviews.
    expect town.ring[0].delete("/me").status() == 204
    expect becomes_true(1m, () => stored_rows("groups.marks").size == 8)
    expect stored_rows("groups.suspects").size == 2
    expect listed("/front-page?limit=1") == [town.honest_review]
  })
}

// For histories.tests.
pub fn findings_in(state: State, now: Moment) -> List<Finding> { search(state, now).1 }
