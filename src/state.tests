// These tests break each rule in `State.rules` on purpose. The routes never do, so nothing else
// would notice if a rule were weakened or removed.
import server/members
import ./discount { Status }
import ./groups {
  Opening, SampleGroup, force_opening, drop_group, drop_mark, edit_group, file_mark, force_mark,
  force_member, sample_groups,
}
import ./library {
  BookDetails, Opinion, Tampering, VoteDetails, add_sample_review, fill_votes, force_vote,
  forget_moves, miscount, sample_library, tamper,
}

// Returns whether the rules let this user make the edit.
fn is_allowed(before: State, user_id: Str, role: Int, make_edit: fn(edit State)) -> Bool {
  var after = copy before, tx = saved_state.fake_tx(user_id, Moment.epoch(), role: role)
  make_edit(edit after)
  saved_state.run_rules(before, after, edit tx)
  tx.broken_rule is none
}

fn emma() -> BookDetails {
  BookDetails { title: "Emma", author: "Jane Austen", genre: "romance" }
}

test "only a moderator changes the catalog" {
  expect is_allowed(State {}, "mo", 1, state => state.library.add_book("emma", emma()))
  expect not is_allowed(State {}, "ann", 0, state => state.library.add_book("emma", emma()))
}

fn correct(edit state: State) { state.library.correct_book("r", emma()) }

test "only a moderator corrects a book" {
  role = each(0, 1)
  expect is_allowed(with_a_vote(), "ann", role, state => correct(edit state)) == (role == 1)
}

test "a correction can't take a review or a vote with it, even the moderator's own" {
  corrects = each(false, true)
  may_delete = is_allowed(with_a_vote(), "ann", 1, state => {
    if corrects { correct(edit state) }
    state.library.remove_review("r", "ann", Moment.epoch())
  })

  may_withdraw = is_allowed(with_a_vote(), "bo", 1, state => {
    if corrects { correct(edit state) }
    state.library.remove_vote("r", "bo")
  })

  expect may_delete == not corrects and may_withdraw == not corrects
}

test "a change of genre can't go unrecorded, or be forgotten later" {
  var before = with_a_vote()
  expect not is_allowed(before, "mo", 1, state => {
    correct(edit state)
    forget_moves(edit state.library)
  })

  correct(edit before)
  expect not is_allowed(before, "mo", 2, state => forget_moves(edit state.library))
}

test "only its reviewer writes a review" {
  expect is_allowed(State {}, "ann", 1, state => add_sample_review(edit state.library, "r", "ann"))
  expect not is_allowed(
    State {},
    "bo",
    1,
    state => add_sample_review(edit state.library, "r", "ann"),
  )
}

test "not even its reviewer, as the admin, can edit a review or misplace it in the lists" {
  before = State { library: sample_library([("r", "ann"), ("another", "bo")]) }
  how = each(Tampering.all)
  expect not is_allowed(before, "ann", 2, state => tamper(edit state.library, how))
}

test "a member has at most 5,000 reviews" {
  var before = State {}
  for i in 1..5_000 { add_sample_review(edit before.library, "{i}", "ann") }
  expect is_allowed(before, "ann", 1, state => add_sample_review(edit state.library, "a", "ann"))
  expect not is_allowed(before, "ann", 1, state => {
    for id in ["a", "b"] { add_sample_review(edit state.library, id, "ann") }
  })
}

// Ann has written the review "r", and Bo has found it helpful.
fn with_a_vote() -> State {
  var state = State {}
  add_sample_review(edit state.library, "r", "ann")
  state.library.cast_vote("r", "bo", :helpful, Moment.epoch())
  state
}

test "only its voter changes a vote" {
  expect is_allowed(with_a_vote(), "bo", 0, state => state.library.remove_vote("r", "bo"))
  expect not is_allowed(with_a_vote(), "mo", 2, state => state.library.remove_vote("r", "bo"))
}

test "a vote is on someone else's review" {
  expect is_allowed(with_a_vote(), "cy", 0, state => force_vote(edit state.library, "r", "cy"))
  expect not is_allowed(
    with_a_vote(),
    "ann",
    0,
    state => force_vote(edit state.library, "r", "ann"),
  )
}

test "a count can't move without a vote" {
  opinion = each(Opinion.all)
  expect not is_allowed(with_a_vote(), "bo", 0, state => miscount(edit state.library, "r", opinion))
}

test "only its reviewer removes a review" {
  user = each("ann", "mo")
  may_remove = is_allowed(with_a_vote(), user, 2, state => {
    state.library.remove_review("r", "ann", Moment.epoch())
  })

  expect may_remove == (user == "ann")
}

test "a member has at most 100,000 votes" {
  set_time_limit(2m)
  var before = with_a_vote()
  add_sample_review(edit before.library, "s", "ann")
  fill_votes(edit before.library, "cy", 99_999)
  expect is_allowed(before, "cy", 0, state => force_vote(edit state.library, "r", "cy"))
  expect not is_allowed(before, "cy", 0, state => {
    for id in ["r", "s"] { force_vote(edit state.library, id, "cy") }
  })
}

fn with_groups() -> State {
  (library, groups) = sample_groups()
  State { library, groups }
}

fn vote_details(voter: Str, review: Str, opinion: Opinion) -> VoteDetails {
  VoteDetails { review, reviewer: review.cut('/').0, voter, opinion, cast_at: Moment.epoch() }
}

// Whether a scan may mark this vote, once it has been cast.
fn may_mark(group: SampleGroup, voter: Str, review: Str, opinion: Opinion) -> Bool {
  var before = with_groups()
  before.library.cast_vote(review, voter, opinion, Moment.epoch())
  vote = vote_details(voter, review, opinion)
  is_allowed(before, "", 0, state => force_mark(edit state.groups, group, vote))
}

test may_mark {
  :ring, "ann", "bo/9", :helpful      => true
  :ring, "di", "bo/9", :helpful       => false
  :ring, "ann", "di/9", :helpful      => false
  :ring, "ann", "bo/9", :unhelpful    => false
  :pile_on, "p", "di/9", :unhelpful   => true
  :pile_on, "ann", "di/9", :unhelpful => false
  :pile_on, "p", "bo/9", :unhelpful   => false
  :pile_on, "p", "di/9", :helpful     => false
}

test "a mark describes a vote that's there" {
  var before = with_groups()
  before.library.cast_vote("di/9", "ann", :helpful, Moment.epoch())
  uncast = vote_details("ann", "bo/9", :helpful)
  misaimed = VoteDetails { ..vote_details("ann", "di/9", :helpful), reviewer: "bo" }
  vote = each(uncast, misaimed)
  expect not is_allowed(before, "", 0, state => force_mark(edit state.groups, :ring, vote))
}

test "a mark is kept under its own vote's key" {
  var before = with_groups()
  (review, voter) = (each("bo/8", "bo/9"), each("ann", "cy"))
  before.library.cast_vote(review, voter, :helpful, Moment.epoch())
  vote = vote_details("ann", "bo/9", :helpful)
  may_file =
    is_allowed(before, "", 0, state => { file_mark(edit state.groups, :ring, vote, review, voter) })

  expect may_file == (review == "bo/9" and voter == "ann")
}

test "the rules see who decides on a group" {
  (user, role) = (each("mo", "p", "di"), each(0, 1))
  may_clear = is_allowed(with_groups(), user, role, state => {
    edit_group(edit state.groups, :pile_on, group => group.status = :cleared)
  })

  expect may_clear == (user == "mo" and role == 1)
}

test "a group can't be removed, shrunk or given another target" {
  before = with_groups()
  expect not is_allowed(before, "mo", 2, state => drop_group(edit state.groups, :ring))
  expect not is_allowed(before, "mo", 2, state => {
    edit_group(edit state.groups, :ring, group => group.size = 2)
  })

  expect not is_allowed(before, "di", 2, state => {
    edit_group(edit state.groups, :pile_on, it => it.pattern = :pile_on("ann", :unhelpful))
  })
}

test "a group gains a member only while it's suspected, and with a new revision" {
  (status, revision) = (each(Status.all), each(1, 2))
  var before = with_groups()
  edit_group(edit before.groups, :ring, group => group.status = status)
  may_join = is_allowed(before, "", 0, state => {
    force_member(edit state.groups, :ring, "di")
    edit_group(edit state.groups, :ring, group => group.revision = revision)
  })

  expect may_join == (status is :suspected and revision == 2)
}

test "the rules see who opens a group" {
  (user, role, in_own_name) = (each("mo", "p", "di"), each(0, 1), each(false, true))
  may_open = is_allowed(with_groups(), user, role, state => {
    var tx = saved_state.fake_tx(user, Moment.epoch() + 1h)
    name = if in_own_name { user } else { "another" }
    force_opening(edit state.groups, edit tx, name, :pile_on("di", :unhelpful), ["p", "q"], tx.now)
  })

  expect may_open == (user == "mo" and role == 1 and in_own_name)
}

// As `with_groups`, but a moderator opened the ring.
fn with_opened_ring(status: Status, since: Moment = Moment.epoch()) -> State {
  var state = with_groups()
  edit_group(edit state.groups, :ring, group => {
    group.status = status
    group.opening = Opening { moderator: "mo", reason: "Why.", since }
  })

  state
}

test "an opened group keeps its opening, and gains no member" {
  before = with_opened_ring(:suspected)
  other = each<Opening?>(none, Opening { moderator: "mo", reason: "No.", since: Moment.epoch() })
  expect not is_allowed(before, "mo", 2, state => {
    edit_group(edit state.groups, :ring, group => group.opening = other)
  })

  expect not is_allowed(before, "", 0, state => {
    force_member(edit state.groups, :ring, "di")
    edit_group(edit state.groups, :ring, group => group.revision = 2)
  })
}

test "an opened group gets no vote while it's cleared" {
  status = each(Status.all)
  var before = with_opened_ring(status)
  before.library.cast_vote("bo/9", "ann", :helpful, Moment.epoch())
  may_mark_it = is_allowed(before, "", 0, state => {
    force_mark(edit state.groups, :ring, vote_details("ann", "bo/9", :helpful))
  })

  expect may_mark_it == (status is not :cleared)
}

test "an opened group may have a confirmed one's vote only if it alone reaches back to it" {
  (cast_at, later) = (Moment.epoch(), Moment.epoch() + 1ms)
  (since, found_at) = (each(cast_at, later), each(cast_at, later))
  var before = with_opened_ring(:suspected, since)
  edit_group(edit before.groups, :pile_on, it => {
    it.status = :confirmed
    it.pattern = :pile_on("bo", :helpful)
    it.found_at = found_at
  })

  force_member(edit before.groups, :pile_on, "ann")
  before.library.cast_vote("bo/9", "ann", :helpful, cast_at)
  may_mark_it = is_allowed(before, "", 0, state => {
    force_mark(edit state.groups, :ring, vote_details("ann", "bo/9", :helpful))
  })

  expect may_mark_it == (since == cast_at and found_at == later)
}

test "a mark can't move to another group, even one that it fits" {
  var before = with_groups()
  force_mark(edit before.groups, :pile_on, vote_details("ann", "bo/0", :helpful))
  expect not is_allowed(before, "", 0, state => {
    force_mark(edit state.groups, :ring, vote_details("ann", "bo/0", :helpful))
  })
}

test "a new mark goes to a confirmed group if one covers it" {
  (on_ring, on_pile_on, group) = (each(Status.all), each(Status.all), each(SampleGroup.all))
  var before = with_groups()
  edit_group(edit before.groups, :ring, it => it.status = on_ring)
  edit_group(edit before.groups, :pile_on, it => {
    it.status = on_pile_on
    it.pattern = :pile_on("bo", :helpful)
  })

  force_member(edit before.groups, :pile_on, "ann")
  before.library.cast_vote("bo/9", "ann", :helpful, Moment.epoch())
  may_mark_it = is_allowed(before, "", 0, state => {
    force_mark(edit state.groups, group, vote_details("ann", "bo/9", :helpful))
  })

  (own, other) = if group is :ring { (on_ring, on_pile_on) } else { (on_pile_on, on_ring) }
  expect may_mark_it == (own is :confirmed or other is not :confirmed)
}

// `run_rules` would add the mark first, as the store does, so this asks the rule itself.
test "a free vote can't be cast past a confirmed group that covers it" {
  (status, voter, review) = (each(Status.all), each("ann", "di"), each("bo/0", "bo/9"))
  var before = with_groups()
  edit_group(edit before.groups, :ring, it => it.status = status)
  before.library.remove_vote(review, voter)
  var after = copy before
  after.library.cast_vote(review, voter, :helpful, Moment.epoch())

  // Ann's vote on "bo/0" is the ring's already.
  is_owed = status is :confirmed and voter == "ann" and review == "bo/9"
  expect after.groups.holds_cast_votes(before.groups, before.library, after.library) == not is_owed

  after.follow(before)
  expect after.groups.holds_cast_votes(before.groups, before.library, after.library)
  expect after.groups.changed_marks(before.groups).size == if is_owed { 1 } else { 0 }
}

test "a mark goes with its review, and not before" {
  (has_gone, vote) = (each(false, true), vote_details("ann", "bo/0", :helpful))
  var before = with_groups()
  before.library.remove_vote("bo/0", "ann")
  if has_gone { before.library.remove_review("bo/0", "bo", Moment.epoch()) }
  expect is_allowed(before, "", 0, state => drop_mark(edit state.groups, vote)) == has_gone
}

test "a member's marks and their place in a group go only once they have, after their votes" {
  (has_left, is_marked, has_vote) = (each(false, true), each(false, true), each(false, true))
  var before = with_groups(), sign_up = saved_state.fake_tx("", Moment.epoch())
  id = copy members.add_account(edit sign_up, "eve", members.no_password(), database).id
  force_member(edit before.groups, :ring, id)
  if has_vote {
    before.library.cast_vote("bo/0", id, :helpful, Moment.epoch())
  }

  if is_marked {
    force_mark(edit before.groups, :ring, vote_details(id, "bo/0", :helpful))
  }

  var after = copy before, tx = saved_state.fake_tx(id, Moment.epoch())
  if not has_left { tx.members = copy sign_up.members }
  _ = after.groups.forget_member(id, 10)
  saved_state.run_rules(before, after, edit tx)
  expect (tx.broken_rule is none) == (has_left and not (is_marked and has_vote))
}

// For histories.tests. The store does this by `State.add_to_change`.
pub fn end_change(before: State, edit after: State) { after.follow(before) }
