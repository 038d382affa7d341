// These tests break each rule in `State.rules` on purpose. The routes never do, so nothing else
// would notice if a rule were weakened or removed.
import ./library {
  Book, Opinion, Tampering, add_sample_review, fill_votes, force_vote, miscount, sample_library,
  tamper,
}

// Returns whether the rules let this user make the edit.
fn is_allowed(before: State, user_id: Str, role: Int, make_edit: fn(edit State)) -> Bool {
  var after = copy before, tx = saved_state.fake_tx(user_id, Moment.epoch(), role: role)
  make_edit(edit after)
  saved_state.run_rules(before, after, edit tx)
  tx.broken_rule is none
}

fn emma() -> Book {
  Book { title: "Emma", author: "Jane Austen", genre: "romance" }
}

test "only a moderator changes the catalog" {
  expect is_allowed(State {}, "mo", 1, state => state.library.add_book("emma", emma()))
  expect not is_allowed(State {}, "ann", 0, state => state.library.add_book("emma", emma()))
}

test "only its reviewer writes a review" {
  expect is_allowed(State {}, "ann", 1, state => add_sample_review(edit state.library, "r", "ann"))
  expect not is_allowed(
    State {},
    "bo",
    1,
    state => add_sample_review(edit state.library, "r", "ann"),
  )
}

test "not even its reviewer, as the admin, can edit a review or misplace it in the lists" {
  (before, how) = (State { library: sample_library([("r", "ann")]) }, each(Tampering.all))
  expect not is_allowed(before, "ann", 2, state => tamper(edit state.library, how))
}

test "a member has at most 5,000 reviews" {
  var before = State {}
  for i in 1..5_000 { add_sample_review(edit before.library, "{i}", "ann") }
  expect is_allowed(before, "ann", 1, state => add_sample_review(edit state.library, "a", "ann"))
  expect not is_allowed(before, "ann", 1, state => {
    for id in ["a", "b"] { add_sample_review(edit state.library, id, "ann") }
  })
}

// Ann has written the review "r", and Bo has found it helpful.
fn with_a_vote() -> State {
  var state = State {}
  add_sample_review(edit state.library, "r", "ann")
  state.library.cast_vote("r", "bo", :helpful, Moment.epoch())
  state
}

test "only its voter changes a vote" {
  expect is_allowed(with_a_vote(), "bo", 0, state => state.library.remove_vote("r", "bo"))
  expect not is_allowed(with_a_vote(), "mo", 2, state => state.library.remove_vote("r", "bo"))
}

test "a vote is on someone else's review" {
  expect is_allowed(with_a_vote(), "cy", 0, state => force_vote(edit state.library, "r", "cy"))
  expect not is_allowed(
    with_a_vote(),
    "ann",
    0,
    state => force_vote(edit state.library, "r", "ann"),
  )
}

test "a count can't move without a vote" {
  opinion = each(Opinion.all)
  expect not is_allowed(with_a_vote(), "bo", 0, state => miscount(edit state.library, "r", opinion))
}

test "only its reviewer removes a review" {
  user = each("ann", "mo")
  may_remove = is_allowed(with_a_vote(), user, 2, state => {
    state.library.remove_review("r", "ann", Moment.epoch())
  })

  expect may_remove == (user == "ann")
}

test "a member has at most 100,000 votes" {
  set_time_limit(2m)
  var before = with_a_vote()
  add_sample_review(edit before.library, "s", "ann")
  fill_votes(edit before.library, "cy", 99_999)
  expect is_allowed(before, "cy", 0, state => force_vote(edit state.library, "r", "cy"))
  expect not is_allowed(before, "cy", 0, state => {
    for id in ["r", "s"] { force_vote(edit state.library, id, "cy") }
  })
}
