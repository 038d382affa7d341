import tasks
import server/members
import server/scenarios { anonymous, becomes_true, stored_rows, wait }
import ./activity { Community, hour }
import ./groups { all_groups, all_marks, is_member }
import ./scenes {
  Town, add_book, add_review, admin, column, counts, listed, run_scan, sign_up, vote, with_server,
}

with scenarios

test "a ring loses the front page at the next scheduled scan, and keeps its reviews and counts" {
  with_server(() => {
    town = Town()
    town.trade()
    before = listed("/front-page?limit=200")
    expect before.find(town.honest_review) == 12
    expect town.root.get("/moderation/scans/latest").status() == 404

    wait(16m)
    after = listed("/front-page?limit=200")
    expect after[0] == town.honest_review and after.sorted() == before.sorted()
    expect town.ring_reviews.all(review => counts(review) == (2, 0))
    expect town.root.get("/moderation/scans/latest").int_at("votes_examined") == 25
  })
}

test "a small genre isn't suspected months after it has gone quiet" {
  set_time_limit(2m)
  with_server(() => {
    book = add_book(admin(), "Odes", "poetry")
    poets = List.filled_by(6, i => sign_up("poet{i}"))
    for i, review in poets.map(poet => add_review(poet, book)) {
      for j in 1..6 { expect vote(poets[(i + j) % 6], review).status() == 200 }
      wait(48h)
    }

    expect admin().get("/moderation/groups").int_at("groups.size") == 0
    wait(24h * 91)
    expect admin().get("/moderation/groups").int_at("groups.size") == 0
  })
}

test "whatever fails during a scan, the ring is recorded once" {
  set_time_limit(2m)
  with_server(() => {
    town = Town()
    town.trade()
    simulate(() => {
      _ = town.root.post("/moderation/scans", "")
      wait(1s)
    })

    run_scan(town.root)
    expect stored_rows("groups.groups").size == 1 and stored_rows("groups.marks").size == 24
    expect listed("/front-page?limit=1") == [town.honest_review]
  })
}

test "the evidence goes with a deleted review, and with a member who leaves" {
  with_server(() => {
    town = Town()
    town.trade()
    run_scan(town.root)
    expect town.ring[0].delete("/reviews/{town.ring_reviews[0]}").status() == 204
    expect becomes_true(1m, () => stored_rows("groups.marks").size == 22)

    // Ann cast 8 of them, and has 6 left on her reviews.
    expect town.ring[0].delete("/me").status() == 204
    expect becomes_true(1m, () => stored_rows("groups.marks").size == 8)
    expect stored_rows("groups.suspects").size == 2
    expect listed("/front-page?limit=1") == [town.honest_review]
  })
}

test "a member who leaves during a scan is left in no group" {
  set_time_limit(2m)
  with_server(() => {
    town = Town()
    town.trade()
    (scanned, left) = simulate(only: [], () => {
      tasks.all(() => town.root.post("/moderation/scans", ""), () => town.ring[2].delete("/me"))
    })

    expect scanned.status() == 202 and left.status() == 204
    wait(1m)
    expect town.root.get("/moderation/scans/latest").status() == 200

    // Ann and Bo have too few votes to be found without Cy, so it depends on who came first.
    groups = column(town.root.get("/moderation/groups"), "groups", "id")
    expect groups.size <= 1 and stored_rows("groups.marks").size == 8 * groups.size
    for id in groups {
      suspects = town.root.get("/moderation/groups/{id}/members")
      expect column(suspects, "members", "member.name").sorted() == ["ann", "bo"]
    }
  })
}

// The race above seldom falls between the search and the change.
test "nor if they go after the search has found them" {
  var tx = saved_state.fake_tx("", hour(0)), community = Community {}
  ids = ["ann", "bo"].map(
    name => copy members.add_account(edit tx, name, members.no_password(), database).id
  )
  trio: [Str] = [ids[0], ids[1], "gone"]
  community.add_strangers(100)
  community.write(trio, 4)
  community.trade(trio, 0, 4)

  var state = State { library: community.library }
  for finding in findings_in(state, hour(100)) {
    record_part(edit state, edit tx, finding, finding.votes)
  }

  id = copy all_groups(state.groups)[0].0
  expect trio.map(member => is_member(state.groups, id, member)) == [true, true, false]
  expect all_marks(state.groups).size == 8
}

// For histories.tests.
pub fn findings_in(state: State, now: Moment) -> List<Finding> { search(state, now).1 }
