// These tests break each rule in `State.rules` on purpose. The routes never do, so nothing else
// would notice if a rule were weakened or removed.
import ./library { Book }

// Returns whether the rules let this user make the edit.
fn is_allowed(before: State, user_id: Str, role: Int, make_edit: fn(edit State)) -> Bool {
  var after = copy before, tx = saved_state.fake_tx(user_id, Moment.epoch(), role: role)
  make_edit(edit after)
  saved_state.run_rules(before, after, edit tx)
  tx.broken_rule is none
}

fn emma() -> Book {
  Book { title: "Emma", author: "Jane Austen", genre: "romance" }
}

test "only a moderator changes the catalog" {
  expect is_allowed(State {}, "mo", 1, state => state.library.add_book("emma", emma()))
  expect not is_allowed(State {}, "ann", 0, state => state.library.add_book("emma", emma()))
}
