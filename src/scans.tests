import random
import sim
import tasks
import server/members
import server/scenarios { anonymous, becomes_true, stored_rows, wait }
import ./communities { Community, hour }
import ./findings { Evidence }
import ./groups { Groups, Verdict, all_groups, all_marks, is_member }
import ./library { VoteDetails, add_sample_review }
import ./scenes { column, counts, listed, reviews_by, run_scan, site_with_trio, trade, with_server }

with scenarios

test "a ring loses the front page at the next scheduled scan, and keeps its reviews and counts" {
  with_server(() => {
    (site, trio, honest_review) = site_with_trio()
    trade(trio)
    before = listed("/front-page?limit=200")
    expect before.find(honest_review) == 12
    expect site.root.get("/moderation/scans/latest").status() == 404

    wait(16m)
    after = listed("/front-page?limit=200")
    expect after[0] == honest_review and after.sorted() == before.sorted()
    expect reviews_by(trio).all(review => counts(review) == (2, 0))
    expect site.root.get("/moderation/scans/latest").int_at("votes_examined") == 25
  })
}

test "whatever fails during a scan, the ring is recorded once" {
  set_time_limit(2m)
  with_server(() => {
    (site, trio, honest_review) = site_with_trio()
    trade(trio)
    simulate(() => {
      _ = site.root.post("/moderation/scans", "")
      wait(1s)
    })

    run_scan(site.root)
    expect stored_rows("groups.groups").size == 1 and stored_rows("groups.marks").size == 24
    expect listed("/front-page?limit=1") == [honest_review]
  })
}

test "the evidence goes with a deleted review, and with a member who leaves" {
  with_server(() => {
    (site, trio, honest_review) = site_with_trio()
    trade(trio)
    run_scan(site.root)
    expect trio[0].client.delete("/reviews/{trio[0].reviews[0]}").status() == 204
    expect becomes_true(1m, () => stored_rows("groups.marks").size == 22)

    // Ann cast 8 of them, and has 6 left on her reviews.
    expect trio[0].client.delete("/me").status() == 204
    expect becomes_true(1m, () => stored_rows("groups.marks").size == 8)
    expect stored_rows("groups.suspects").size == 2
    expect listed("/front-page?limit=1") == [honest_review]
  })
}

test "a member who leaves during a scan is left in no group" {
  set_time_limit(2m)
  with_server(() => {
    (site, trio, _) = site_with_trio()
    trade(trio)
    (scanned, left) = simulate(only: [], () => {
      tasks.all(() => site.root.post("/moderation/scans", ""), () => trio[2].client.delete("/me"))
    })

    expect scanned.status() == 202 and left.status() == 204
    wait(1m)
    expect site.root.get("/moderation/scans/latest").status() == 200

    // Ann and Bob have too few votes to be found without Cyd, so it depends on who came first.
    groups = column(site.root.get("/moderation/groups"), "groups", "id")
    expect groups.size <= 1 and stored_rows("groups.marks").size == 8 * groups.size
    for id in groups {
      suspects = site.root.get("/moderation/groups/{id}/members")
      expect column(suspects, "members", "member.name").sorted() == ["ann", "bob"]
    }
  })
}

// The race above seldom falls between the search and the change.
test "nor if they go after the search has found them" {
  var tx = saved_state.fake_tx("", hour(0)), community = Community {}
  ids = ["ann", "bo"].map(
    name => copy members.add_account(edit tx, name, members.no_password(), database).id
  )
  ring: [Str] = [ids[0], ids[1], "gone"]
  community.add_strangers(100)
  community.write(ring, 4)
  community.trade(ring, 0, 4)

  var state = State { library: community.library }
  found = search(state, hour(100))
  save(edit state, edit tx, :record(found.findings))

  id = copy all_groups(state.groups)[0].0
  expect ring.map(member => is_member(state.groups, id, member)) == [true, true, false]
  expect all_marks(state.groups).size == 8
}

// Six friends spend up to six months voting for strangers and for each other, alone or in a crowd.
fn draw_community(seed: u64) -> Community {
  var rng = random.new(seed), community = Community {}, now = hour(0)
  friends: [Str] = ["a", "b", "c", "d", "e", "f"]
  community.add_strangers(30)
  community.write(friends, 8, if rng.below(2) == 0 { "poetry" } else { "fantasy" })
  for _ in 0..30 {
    friend = friends[rng.below(6)]
    others = friends.filter(it => it != friend)
    match rng.below(3) {
      0 => community.vote(others, "{friend}/{rng.below(8)}", now)
      1 => community.vote(friends, "fantasy{rng.below(30)}/0", now)
      else => community.vote([friend], "fantasy{rng.below(30)}/0", now)
    }

    now += if rng.below(2) == 0 { 1m * rng.below(90) } else { 24h * rng.below(12) }
  }

  community
}

test "once people have been quiet for a week, time passing never discounts a vote" (seed: u64) {
  var state = State { library: draw_community(seed).library }
  var tx = saved_state.fake_tx("", hour(0))
  times = Set.of(state.library.votes.all().values().map(vote => vote.cast_at)).keys().sorted()
  last = times[times.size - 1]
  week_later = last + 24h * 7 + 1ms
  for now in [last, week_later] { _ = scan_at(edit state, edit tx, now) }

  // These are just after each vote gets too old to be read.
  for now in times.map(at => at + 24h * 90 + 1ms).filter(at => at > week_later) {
    expect scan_at(edit state, edit tx, now) == 0
  }
}

// Three friends have traded on four days, the last of which is day 30.
fn slow_ring() -> Community {
  var community = Community {}
  trio: [Str] = ["ann", "bo", "cy"]
  community.add_strangers(100)
  community.write(trio, 4)
  for i in 0..4 {
    for member in trio {
      community.vote(trio.filter(it => it != member), "{member}/{i}", hour(24 * 10 * i))
    }
  }

  community
}

test "a ring is found whole, however long the scans have been stopped" {
  last_scan = each<Scan?>(none, Scan { started_at: hour(24 * 29), votes_examined: 18 })
  var state = State { library: slow_ring().library, last_scan }
  var tx = saved_state.fake_tx("", hour(0))
  expect scan_at(edit state, edit tx, hour(24 * 80)) == 24
}

test "a ring that withdraws its cover is found if it has traded in the last week" {
  var community = slow_ring(), tx = saved_state.fake_tx("", hour(0))
  for i in 0..8 { community.vote(["ann", "bo", "cy"], "fantasy{i}/0", hour(0)) }
  var state = State { library: community.library }
  delay = each(24h * 7, 24h * 7 + 1ms)
  expect scan_at(edit state, edit tx, hour(24 * 30) + delay) == 0

  for i in 0..8 {
    for member in ["ann", "bo", "cy"] { state.library.remove_vote("fantasy{i}/0", member) }
  }

  expect scan_at(edit state, edit tx, hour(24 * 38)) == if delay == 24h * 7 { 24 } else { 0 }
}

test "a confirmed group collects the votes of the last 90 days that were cast since it was found" {
  var state = State { library: slow_ring().library }, found_at = hour(24 * 30)
  var tx = saved_state.fake_tx("mo", found_at, role: 1)
  expect scan_at(edit state, edit tx, found_at) == 24
  state.groups.decide(tx, copy all_groups(state.groups)[0].0, :confirmed, 1)

  // By the next scan, this is the only vote that it reads, so there's no pattern.
  add_sample_review(edit state.library, "ann/4", "ann")
  (cast_at, age) = (each(found_at - 1ms, found_at), each(24h * 90, 24h * 90 + 1ms))
  for key in state.library.votes.all().keys() { state.library.remove_vote(key.0, key.1) }
  state.library.cast_vote("ann/4", "bo", :helpful, cast_at)
  _ = scan_at(edit state, edit tx, cast_at + age)
  expect all_marks(state.groups).size
    == if cast_at == found_at and age == 24h * 90 { 25 } else { 24 }
}

// ## Many groups

// How many mobs there are, and how many reviewers each of them votes down, at two sizes. The second
// has four times the votes.
table Siege    | small: (Int, Int) | large: (Int, Int) {
  many_targets | (1, 40)           | (1, 160)
  many_mobs    | (40, 1)           | (160, 1)
  many_of_both | (7, 7)            | (14, 14)
}

// Each mob of five votes down three more reviews by each target.
fn besiege(edit community: Community, mobs: Int, targets: Int, at: Moment) {
  for target in 0..targets {
    for mob in 0..mobs {
      for _ in 0..3 {
        id = "t{target}/{community.library.reviews.count_by(it => it.reviewer, "t{target}")}"
        community.write(["t{target}"], 1)
        for i in 0..5 { community.vote(["m{mob}-{i}"], id, at, :unhelpful) }
      }
    }
  }
}

// The mobs are found, get a verdict, and strike again. Memory stands for work, since it can be
// counted.
fn work_on(size: (Int, Int), verdict: Verdict) -> Int {
  (mobs, targets) = size
  var community = Community {}, groups = Groups(), work = 0
  var tx = saved_state.fake_tx("mo", hour(0), role: 1)
  for round in 1..=2 {
    besiege(edit community, mobs, targets, tx.now)
    var state = State { library: copy community.library, groups }
    work += sim.bytes_allocated(() => { _ = scan_at(edit state, edit tx, tx.now) })
    groups = state.groups
    expect all_groups(groups).size == mobs * targets
    expect all_marks(groups).size == mobs * targets * 15 * round
    for (id, group) in all_groups(groups) { groups.decide(tx, id, verdict, group.revision) }
  }

  work
}

// A row costs a little more in a larger table, so four times the votes take a little over four
// times.
test "a scan's work grows in step with the votes, however many groups they make" {
  set_time_limit(2m)
  (siege, verdict) = (each(Siege.all), each<Verdict>(:confirmed, :cleared))
  expect work_on(siege.large, verdict) <= 6 * work_on(siege.small, verdict)
}

type Count = Int where 0 <= it <= 2_500

test "batches have each vote once and in order, and are neither long nor needlessly short" (
  sizes: [(Count, Count); 6],
) {
  findings = sizes.map(((members, votes)) => Finding {
    pattern: :ring,
    members: Map.of_pairs(
      List.filled_by(members / 10, i => ("{i}", Evidence { votes_examined: 1, to_outsiders: 0 }))
    ),
    votes: List.filled_by(votes, i => VoteDetails {
      review: "{i}",
      reviewer: "",
      voter: "",
      opinion: :helpful,
      cast_at: hour(votes),
    }),
  })

  var saved = List<VoteDetails>(), rows = List<Int>()
  found = Search { scan: Scan { started_at: hour(0), votes_examined: 0 }, to_collect: [], findings }
  in_batches(found, rows_per_change, batch => {
    :record(parts) = batch else panic("there's nothing to collect")
    saved.extend(parts.flat_map(part => copy part.votes))
    rows.push(parts.sum(part => part.members.size + part.votes.size))
  })

  expect saved == findings.flat_map(finding => copy finding.votes)
  for i, count in rows {
    expect count < 2_250 and (count >= 1_000 or i == rows.size - 1)
  }
}

// ## The scan, for tests with no server

// Takes the steps that `scan` does, and then saves the scan as its job does. `change` stands in for
// the store, and has to make each edit that it's given. Everyone but the `departed` counts as
// having an account. `alter` may edit the findings before they're saved. Returns them, and how many
// votes there were to collect.
pub fn scan_without_server(
  snapshot: State,
  now: Moment,
  batch_size: Size,
  departed: [Text],
  alter: fn(edit List<Finding>),
  change: fn(fn(edit State, edit Tx)),
) -> (List<Finding>, Int) {
  var found = search(snapshot, now)
  alter(edit found.findings)
  in_batches(found, batch_size, batch => {
    change((state, tx) => save(edit state, edit tx, batch, (_, id) => not departed.has(id)))
  })

  change((state, _) => state.last_scan = found.scan)
  (found.findings, found.to_collect.size)
}

// The same, with nobody gone and nothing altered. Returns how many votes it had to mark.
pub fn scan_at(
  edit state: State,
  edit tx: Tx,
  now: Moment,
  batch_size: Size = rows_per_change,
) -> Int {
  snapshot = copy state
  (findings, collected) = scan_without_server(
    snapshot,
    now,
    batch_size,
    [],
    _ => {},
    make_edit => { make_edit(edit state, edit tx) },
  )

  collected + findings.sum(finding => finding.votes.size)
}
