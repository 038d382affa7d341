import server/members
import server/saved_state
import ./communities { Community, day_90, hour, trio }
import ./ranking { score_at_start }
import ./scans { scan_at }
import ./state { State, database }

const quartet: [Str] = ["ann", "bo", "cy", "di"]

// A community and its groups, with no server. The groups are found on day 90, after the tests'
// votes were cast, so a confirmed group gets only those that are in a pattern.
type World { community: Community, groups: Groups, tx: Tx }

// The trio have traded votes on four reviews each.
fn World.new() -> World {
  var community = Community {}
  community.add_strangers(100)
  community.write(quartet, 10)
  community.trade(trio, 0, 4)
  World { community, groups: Groups(), tx: saved_state.fake_tx("", day_90) }
}

// Each scan reads all of the votes, as a site's first does, and splits a finding over several
// changes.
fn World.scan(edit self) {
  var state = State { library: copy @community.library, groups: copy @groups }
  _ = scan_at(edit state, edit @tx, day_90, batch_size: 5)
  @groups = state.groups
}

fn World.score(self, review: Str) -> Int { score_at_start(@community.library, @groups, review) }

// Each group's size and revision, oldest first.
fn World.summary(self) -> List<(Int, Int)> {
  @groups.groups.all().values().map(group => (Int(group.size), group.revision))
}

test "a finding becomes one group, however often it's found" {
  var world = World()
  for _ in 0..2 { world.scan() }
  expect world.summary() == [(3, 1)] and world.groups.marks.size() == 24
  expect world.score("ann/0") == 666
}

test "a suspected group grows with its ring" {
  var world = World()
  world.scan()
  world.community.trade(quartet, 4, 8)
  world.scan()
  expect world.summary() == [(4, 2)]
  expect world.score("ann/0") == 500 and world.score("di/4") == 750
}

test "a vote that's cast again is still discounted, but the opposite vote isn't" {
  var world = World()
  world.scan()
  world.community.library.remove_vote("ann/0", "bo")
  expect world.score("ann/0") == 333
  world.community.vote(["bo"], "ann/0", hour(900), :unhelpful)
  expect world.score("ann/0") == 333 - 1_000
  world.community.vote(["bo"], "ann/0", hour(901))
  expect world.score("ann/0") == 666
}

test "a vote or a review that goes during a scan isn't marked" {
  var world = World()
  finding = copy world.community.findings()[0]
  world.community.library.remove_vote("ann/0", "bo")
  world.community.library.remove_review("bo/0", "bo", hour(0))
  world.groups.record(edit world.tx, world.community.library, finding)
  expect world.groups.marks.size() == 21
}

test "a ring's member may also be in a pile-on, which is a group of its own" {
  var world = World()
  world.community.write(["tess"], 3)
  for i in 0..3 {
    world.community.vote(["ann", "p", "q", "r", "s"], "tess/{i}", hour(i), :unhelpful)
  }

  world.scan()
  expect world.summary() == [(3, 1), (5, 1)]
  expect world.score("tess/0") == -1_000 and world.score("bo/0") == 666
}

fn moderator(name: Str) -> Tx { saved_state.fake_tx(name, hour(0), role: 1) }

// Decides on the group at this position, oldest first.
fn World.decide(edit self, position: Size, verdict: Verdict, by: Str = "mo") {
  id = copy @groups.groups.all().keys()[position]
  @groups.decide(moderator(by), id, verdict, @groups.group(id).revision)
}

test "a verdict covers the same members' later votes, but not a newcomer's" {
  var world = World()
  verdict: Verdict = each(Status.cleared, Status.confirmed)
  world.scan()
  world.decide(0, verdict)
  world.community.trade(trio, 4, 6)
  world.scan()
  trio_score = if verdict is :cleared { 2_000 } else { 0 }
  expect world.summary() == [(3, 2)] and world.score("ann/5") == trio_score

  world.community.trade(quartet, 6, 10)
  world.scan()
  expect world.summary() == [(3, 2), (4, 1)]
  expect world.score("ann/0") == trio_score and world.score("ann/9") == trio_score + 250
  expect world.score("di/9") == 750
}

// The trio and then the quartet get these verdicts, and then the other three vote for "ann/8".
fn with_two_verdicts(on_trio: Verdict, on_quartet: Verdict) -> World {
  var world = World()
  world.scan()
  world.decide(0, on_trio)
  world.community.trade(quartet, 0, 8)
  world.scan()
  world.decide(1, on_quartet)
  world.community.vote(["bo", "cy", "di"], "ann/8", hour(24 * 8))
  world.scan()
  world
}

// The size of the group that each of the review's marked votes is in.
fn World.owners(self, review: Str) -> List<Int> {
  @groups.marks.all().under(review).values().map(mark => Int(@groups.group(mark.group).size))
}

test "an old clearing doesn't shelter new votes from a confirmation" {
  var world = with_two_verdicts(:cleared, :confirmed)
  expect world.score("ann/8") == 0 and world.owners("ann/8") == [4, 4, 4]
  expect world.score("ann/0") == 2_000

  world.decide(1, :cleared)
  expect world.score("ann/8") == 3_000 and world.score("ann/0") == 3_000
}

test "nor does a new clearing" {
  world = with_two_verdicts(:confirmed, :cleared)
  expect world.score("ann/8") == 1_000 and world.owners("ann/8") == [3, 3, 4]
  expect world.score("ann/0") == 1_000
}

test "of two groups with the same verdict, the older gets the vote" {
  verdict: Verdict = each(Status.cleared, Status.confirmed)
  expect with_two_verdicts(verdict, verdict).owners("ann/8") == [3, 3, 4]
}

test "a cleared pile-on doesn't shelter new votes from a confirmed one" {
  var world = World()
  world.scan()
  mob: [Str] = ["p", "q", "r", "s", "t", "u", "v", "w", "x", "y"]
  world.community.write(["tam"], 3)
  world.community.vote(mob[..5], "tam/0", hour(0), :unhelpful)
  world.scan()
  world.decide(1, :cleared)
  world.community.vote(mob, "tam/1", hour(0), :unhelpful)
  world.scan()
  world.decide(2, :confirmed)
  world.community.vote(mob, "tam/2", hour(0), :unhelpful)
  world.scan()
  expect List.filled_by(3, i => world.score("tam/{i}")) == [-5_000, -5_000, 0]
}

test "a vote isn't collected if it goes, or its group is cleared, after the search" {
  var world = World()
  world.scan()
  world.decide(0, :confirmed)
  for i in 6..10 { world.community.vote(["bo"], "ann/{i}", day_90) }
  keys = world.groups.to_collect(world.community.activity())
  expect keys.size == 4

  world.community.library.remove_vote("ann/6", "bo")
  world.community.library.remove_review("ann/7", "ann", day_90)
  world.community.vote(["bo"], "ann/8", day_90, :unhelpful)
  is_cleared = each(false, true)
  if is_cleared { world.decide(0, :cleared) }
  for _ in 0..2 { world.groups.collect(world.community.library, keys) }
  expect world.groups.marks.size() == if is_cleared { 24 } else { 25 }
}

fn may_open_since(ago: Duration) -> Bool {
  var tx = moderator("mo"), groups = Groups()
  pair = ["ann", "bo"].map(
    name => copy members.add_account(edit tx, name, members.no_password(), database).id
  )
  _ = groups.open(
    edit tx,
    :ring,
    pair,
    "Why.",
    tx.now - ago,
  ) catch error.Error { status: 400, .. } {
    return false
  }

  true
}

test "an opened group reaches back at most 90 days, to the millisecond" {
  expect [24h * 90, 0ms, 0ms - 999us].all(ago => may_open_since(ago))
  expect not [24h * 90 + 1ms, 0ms - 1ms].any(ago => may_open_since(ago))
}

test "neither a group's member nor its target can decide on it" {
  var world = World()
  world.community.vote(["p", "q", "r", "s", "t"], "di/0", hour(0), :unhelpful)
  world.scan()
  expect world.decide(0, :cleared, by: "ann") fails error.Error { status: 403, .. }
  expect world.decide(1, :confirmed, by: "di") fails error.Error { status: 403, .. }
  expect world.decide(1, :confirmed, by: "ann") succeeds
}

test "the rules refuse an unfair verdict, a lost group and a moved mark" {
  var world = World()
  world.scan()
  before = copy world.groups
  expect not Groups().has_fair_verdicts(before, moderator("mo"))

  world.decide(0, :cleared)
  expect world.groups.has_fair_verdicts(before, moderator("mo"))
  expect not world.groups.has_fair_verdicts(before, moderator("ann"))
  expect not world.groups.has_fair_verdicts(before, saved_state.fake_tx("mo", hour(0)))
  expect not world.groups.has_fair_verdicts(Groups(), moderator("mo"))

  expect world.groups.keeps_marks(before, world.community.library, world.tx)
  _ = world.groups.marks.update(("ann/0", "bo", "helpful"), mark => mark.group = "another")
  expect not world.groups.keeps_marks(before, world.community.library, world.tx)
}

test "someone who leaves during a scan isn't in the group, so their votes aren't its own" {
  var world = World()
  var finding = copy world.community.findings()[0]
  _ = finding.members.swap_remove("cy")
  world.groups.record(edit world.tx, world.community.library, finding)

  marks = world.groups.marks.all().values()
  expect marks.size == 8
    and marks.all(mark => mark.vote.voter != "cy" and mark.vote.reviewer != "cy")
}

test "forgetting goes on for as long as a batch is full" {
  var world = World()
  world.scan()
  expect List.filled_by(3, _ => world.groups.forget_review("ann/0", 1)) == [true, true, false]

  // Bo has seven marks left.
  expect List.filled_by(3, _ => world.groups.forget_member("bo", 3)) == [true, true, false]
  expect world.groups.marks.size() == 15 and world.groups.suspects.size() == 2
}

type Name = ann | bo | cy
data Sample { pile_on: (Name, Opinion)?, has_ann: Bool }

test "a vote's candidates include each group that covers it, oldest first" (
  samples: [Sample; 20],
  reviewer: Name,
  opinion: Opinion,
) {
  var groups = Groups(), tx = moderator("mo")
  for sample in samples {
    var pattern: Pattern = :ring
    if sample.pile_on is some((target, way)) { pattern = :pile_on(target.name, way) }
    first = if sample.has_ann { "ann" } else { "cy" }
    force_opening(edit groups, edit tx, "mo", pattern, [first, "bo"], tx.now)
  }

  vote = VoteDetails {
    review: "r",
    reviewer: reviewer.name,
    voter: "ann",
    opinion,
    cast_at: tx.now,
  }

  expect groups.groups_that_may_cover(vote).filter(id => groups.covers(id, vote))
    == groups.groups.all().keys().filter(id => groups.covers(id, vote))
}

// ## For state.tests, which breaks the rules on purpose

// The trio are a suspected ring, and "p" to "t" a suspected pile-on that votes Di down.
pub fn sample_groups() -> (Library, Groups) {
  var world = World()
  world.community.vote(["p", "q", "r", "s", "t"], "di/0", hour(0), :unhelpful)
  world.scan()
  (world.community.library, world.groups)
}

pub type SampleGroup = ring | pile_on

fn Groups.id_of(self, sample: SampleGroup) -> Text { copy @groups.all().keys()[Int(sample)] }

pub fn force_mark(edit groups: Groups, sample: SampleGroup, vote: VoteDetails) {
  file_mark(edit groups, sample, vote, vote.review, vote.voter)
}

// Puts the mark under any review and voter.
pub fn file_mark(
  edit groups: Groups,
  sample: SampleGroup,
  vote: VoteDetails,
  review: Str,
  voter: Str,
) {
  groups.marks.put((review, voter, vote.opinion.name), Mark { group: groups.id_of(sample), vote })
}

pub fn force_member(edit groups: Groups, sample: SampleGroup, member: Str) {
  groups.suspects.put((groups.id_of(sample), member), Evidence {
    votes_examined: 1,
    to_outsiders: 0,
  })
}

pub fn edit_group(edit groups: Groups, sample: SampleGroup, make_edit: fn(edit Group)) {
  expect groups.groups.update(groups.id_of(sample), group => make_edit(edit group))
}

// Opens a group of people who need no accounts, in the name of this moderator.
pub fn force_opening(
  edit groups: Groups,
  edit tx: Tx,
  moderator: Str,
  pattern: Pattern,
  names: [Str],
  since: Moment,
) {
  (id, opening) = (tx.new_id(), Opening { moderator, reason: "Why.", since })
  groups.groups.insert(id, Group { pattern, size: names.size, found_at: tx.now, opening })
  for member in names {
    groups.suspects.insert((id, member), Evidence { votes_examined: 0, to_outsiders: 0 })
  }
}

pub fn drop_group(edit groups: Groups, sample: SampleGroup) {
  groups.groups.remove(groups.id_of(sample))
}

pub fn drop_mark(edit groups: Groups, vote: VoteDetails) { groups.marks.remove(mark_key(vote)) }

// ## For other tests, to read the tables

// Each group with its id, oldest first.
pub fn all_groups(groups: Groups) -> List<(Text, Group)> { groups.groups.all().to_list() }

pub fn all_marks(groups: Groups) -> List<Mark> { groups.marks.all().values() }

// Each group's id with each of its members.
pub fn all_places(groups: Groups) -> List<(Text, Text)> { groups.suspects.all().keys() }

pub fn is_member(groups: Groups, id: Str, member: Str) -> Bool { groups.suspects.has((id, member)) }
