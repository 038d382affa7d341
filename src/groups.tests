import server/saved_state
import ./activity { Community, hour }
import ./pile_ons
import ./rings

const trio: [Str] = ["ann", "bo", "cy"]
const quartet: [Str] = ["ann", "bo", "cy", "di"]

// A community and its groups, with no server.
type World { community: Community, groups: Groups, tx: Tx }

// The trio have traded votes on four reviews each.
fn World.new() -> World {
  var community = Community {}
  community.add_strangers(100)
  community.write(quartet, 10)
  community.trade(trio, 0, 4)
  World { community, groups: Groups(), tx: saved_state.fake_tx("", hour(0)) }
}

fn World.findings(self) -> List<Finding> {
  rings.find(@community.activity()) + pile_ons.find(@community.activity())
}

fn World.scan(edit self) {
  for finding in @findings() {
    for votes in finding.votes.chunks(5) {
      @groups.record(edit @tx, @community.library, Finding { ..finding, votes })
    }
  }
}

fn World.score(self, review: Str) -> Int {
  tally = @community.library.tally(review)
  discount.score(tally.helpful, tally.unhelpful, @groups.coordinated_on(@community.library, review))
}

// Each group's size and revision, oldest first.
fn World.summary(self) -> List<(Int, Int)> {
  @groups.groups.all().values().map(group => (Int(group.size), group.revision))
}

test "a finding becomes one group, however often it's found" {
  var world = World()
  for _ in 0..2 { world.scan() }
  expect world.summary() == [(3, 1)] and world.groups.marks.size() == 24
  expect world.score("ann/0") == 666
}

test "a suspected group grows with its ring" {
  var world = World()
  world.scan()
  world.community.trade(quartet, 4, 8)
  world.scan()
  expect world.summary() == [(4, 2)]
  expect world.score("ann/0") == 500 and world.score("di/4") == 750
}

test "a vote that's cast again is still discounted, but the opposite vote isn't" {
  var world = World()
  world.scan()
  world.community.library.remove_vote("ann/0", "bo")
  expect world.score("ann/0") == 333
  world.community.vote(["bo"], "ann/0", hour(900), :unhelpful)
  expect world.score("ann/0") == 333 - 1_000
  world.community.vote(["bo"], "ann/0", hour(901))
  expect world.score("ann/0") == 666
}

test "a vote or a review that goes during a scan isn't marked" {
  var world = World()
  finding = copy world.findings()[0]
  world.community.library.remove_vote("ann/0", "bo")
  world.community.library.remove_review("bo/0", "bo", hour(0))
  world.groups.record(edit world.tx, world.community.library, finding)
  expect world.groups.marks.size() == 21
}

test "a ring's member may also be in a pile-on, which is a group of its own" {
  var world = World()
  world.community.write(["tess"], 3)
  for i in 0..3 {
    world.community.vote(["ann", "p", "q", "r", "s"], "tess/{i}", hour(i), :unhelpful)
  }

  world.scan()
  expect world.summary() == [(3, 1), (5, 1)]
  expect world.score("tess/0") == -1_000 and world.score("bo/0") == 666
}
