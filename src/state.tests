// These tests break each rule in `State.rules` on purpose. The routes never do, so nothing else
// would notice if a rule were weakened or removed.
import ./activity { FoundVote }
import ./groups { SampleGroup, force_mark, sample_groups }
import ./library {
  Book, Opinion, Tampering, add_sample_review, fill_votes, force_vote, miscount, sample_library,
  tamper,
}

// Returns whether the rules let this user make the edit.
fn is_allowed(before: State, user_id: Str, role: Int, make_edit: fn(edit State)) -> Bool {
  var after = copy before, tx = saved_state.fake_tx(user_id, Moment.epoch(), role: role)
  make_edit(edit after)
  saved_state.run_rules(before, after, edit tx)
  tx.broken_rule is none
}

fn emma() -> Book {
  Book { title: "Emma", author: "Jane Austen", genre: "romance" }
}

test "only a moderator changes the catalog" {
  expect is_allowed(State {}, "mo", 1, state => state.library.add_book("emma", emma()))
  expect not is_allowed(State {}, "ann", 0, state => state.library.add_book("emma", emma()))
}

test "only its reviewer writes a review" {
  expect is_allowed(State {}, "ann", 1, state => add_sample_review(edit state.library, "r", "ann"))
  expect not is_allowed(
    State {},
    "bo",
    1,
    state => add_sample_review(edit state.library, "r", "ann"),
  )
}

test "not even its reviewer, as the admin, can edit a review or misplace it in the lists" {
  (before, how) = (State { library: sample_library([("r", "ann")]) }, each(Tampering.all))
  expect not is_allowed(before, "ann", 2, state => tamper(edit state.library, how))
}

test "a member has at most 5,000 reviews" {
  var before = State {}
  for i in 1..5_000 { add_sample_review(edit before.library, "{i}", "ann") }
  expect is_allowed(before, "ann", 1, state => add_sample_review(edit state.library, "a", "ann"))
  expect not is_allowed(before, "ann", 1, state => {
    for id in ["a", "b"] { add_sample_review(edit state.library, id, "ann") }
  })
}

// Ann has written the review "r", and Bo has found it helpful.
fn with_a_vote() -> State {
  var state = State {}
  add_sample_review(edit state.library, "r", "ann")
  state.library.cast_vote("r", "bo", :helpful, Moment.epoch())
  state
}

test "only its voter changes a vote" {
  expect is_allowed(with_a_vote(), "bo", 0, state => state.library.remove_vote("r", "bo"))
  expect not is_allowed(with_a_vote(), "mo", 2, state => state.library.remove_vote("r", "bo"))
}

test "a vote is on someone else's review" {
  expect is_allowed(with_a_vote(), "cy", 0, state => force_vote(edit state.library, "r", "cy"))
  expect not is_allowed(
    with_a_vote(),
    "ann",
    0,
    state => force_vote(edit state.library, "r", "ann"),
  )
}

test "a count can't move without a vote" {
  opinion = each(Opinion.all)
  expect not is_allowed(with_a_vote(), "bo", 0, state => miscount(edit state.library, "r", opinion))
}

test "only its reviewer removes a review" {
  user = each("ann", "mo")
  may_remove = is_allowed(with_a_vote(), user, 2, state => {
    state.library.remove_review("r", "ann", Moment.epoch())
  })

  expect may_remove == (user == "ann")
}

test "a member has at most 100,000 votes" {
  set_time_limit(2m)
  var before = with_a_vote()
  add_sample_review(edit before.library, "s", "ann")
  fill_votes(edit before.library, "cy", 99_999)
  expect is_allowed(before, "cy", 0, state => force_vote(edit state.library, "r", "cy"))
  expect not is_allowed(before, "cy", 0, state => {
    for id in ["r", "s"] { force_vote(edit state.library, id, "cy") }
  })
}

fn with_groups() -> State {
  (library, groups) = sample_groups()
  State { library, groups }
}

fn found_vote(voter: Str, review: Str, opinion: Opinion) -> FoundVote {
  FoundVote { review, reviewer: review.cut('/').0, voter, opinion, cast_at: Moment.epoch() }
}

// Whether a scan may mark this vote, once it has been cast.
fn may_mark(group: SampleGroup, voter: Str, review: Str, opinion: Opinion) -> Bool {
  var before = with_groups()
  before.library.cast_vote(review, voter, opinion, Moment.epoch())
  vote = found_vote(voter, review, opinion)
  is_allowed(before, "", 0, state => force_mark(edit state.groups, group, vote))
}

test may_mark {
  :ring, "ann", "bo/9", :helpful      => true
  :ring, "di", "bo/9", :helpful       => false
  :ring, "ann", "di/9", :helpful      => false
  :ring, "ann", "bo/9", :unhelpful    => false
  :pile_on, "p", "di/9", :unhelpful   => true
  :pile_on, "ann", "di/9", :unhelpful => false
  :pile_on, "p", "bo/9", :unhelpful   => false
  :pile_on, "p", "di/9", :helpful     => false
}

test "a mark describes a vote that's there, and is kept under that vote's key" {
  var before = with_groups()
  for review in ["bo/9", "di/9"] {
    before.library.cast_vote(review, "ann", :helpful, Moment.epoch())
  }

  (vote, under) = each(
    (found_vote("ann", "bo/8", :helpful), "bo/8"),
    (found_vote("ann", "bo/9", :helpful), "di/9"),
    (FoundVote { ..found_vote("ann", "di/9", :helpful), reviewer: "bo" }, "di/9"),
  )

  expect not is_allowed(before, "", 0, state => force_mark(edit state.groups, :ring, vote, under))
}
