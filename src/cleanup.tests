import tasks
import server/scenarios { TestClient, anonymous, becomes_true, stored_rows, wait }
import ./groups { sample_groups }
import ./library { add_sample_review, sample_library }
import ./ranking { score_at_start }
import ./scenes {
  add_book, add_review, admin, counts, run_scan, send_verdict, sign_up, vote, with_server,
}

test "a review's votes go with it, even one that arrives as it's deleted" with scenarios {
  with_server(() => {
    (ann, bo, cy) = (sign_up("ann"), sign_up("bo"), sign_up("cy"))
    book = add_book(admin(), "Emma")
    review = add_review(ann, book)
    expect vote(bo, review).status() == 200 and stored_rows("library.votes").size == 1
    expect bo.delete("/reviews/{review}").status() == 403
    expect admin().delete("/reviews/{review}").status() == 403

    (deleted, voted) = simulate(only: [], () => {
      tasks.all(() => ann.delete("/reviews/{review}"), () => vote(cy, review))
    })

    expect deleted.status() == 204 and voted.status() is 200 | 404
    expect anonymous().get("/reviews/{review}").status() == 404
    expect becomes_true(10s, () => stored_rows("library.tallies").is_empty())
    expect stored_rows("library.votes").is_empty()
    expect counts(add_review(ann, book)) == (0, 0)
  })
}

test "a member who leaves takes their reviews and votes, and nobody else's" with scenarios {
  with_server(() => {
    (ann, bo, book) = (sign_up("ann"), sign_up("bo"), add_book(admin(), "Emma"))
    (by_ann, by_bo) = (add_review(ann, book), add_review(bo, book))
    for voter in [ann, sign_up("cy")] { _ = vote(voter, by_bo) }
    _ = vote(bo, by_ann)

    expect ann.delete("/me").status() == 204
    expect becomes_true(1m, () => stored_rows("library.votes").size == 1)
    expect anonymous().get("/reviews/{by_ann}").status() == 404 and counts(by_bo) == (1, 0)
  })
}

fn keyed(client: TestClient, key: Str) -> TestClient {
  client.with_header("idempotency-key", "key-for-{key}")
}

// The store keeps the reply to a write that has a key, so this makes each kind of write with one.
test "no table keeps a leaver's name or words, whatever others did with her review" with scenarios {
  with_server(() => {
    (root, leaver) = (admin(), sign_up("wilhelmina"))
    book = add_book(keyed(root, "book"), "Emma")
    words = `{"rating":4,"text":"Sly and kind."}`
    review = keyed(leaver, "review").post("/books/{book}/reviews", words).text_at("id")
    mob = List.filled_by(5, i => sign_up("mob{i}"))
    opinion = each("helpful", "unhelpful")
    for member in mob {
      expect vote(keyed(member, "vote"), review, opinion).status() == 200
    }

    run_scan(keyed(root, "scan"))
    group = "/moderation/groups/{root.get("/moderation/groups").text_at("groups.0.id")}"
    expect send_verdict(keyed(root, "confirm"), group, "confirm", 1).status() == 204
    expect send_verdict(keyed(root, "clear"), group, "clear", 2).status() == 204
    expect keyed(mob[0], "withdrawal").delete("/reviews/{review}/vote").status() == 204
    own = add_review(keyed(mob[0], "review"), book)
    expect keyed(mob[0], "deletion").delete("/reviews/{own}").status() == 204
    expect tables_with("Sly and kind").has("library.reviews")

    expect leaver.delete("/me").status() == 204
    wait(1m)
    expect tables_with("Sly and kind") == [] and tables_with("wilhelmina") == []
  })
}

fn tables_with(text: Str) -> List<Text> {
  rows = stored_rows().filter(row => row.key.contains(text) or row.value.contains(text))
  Set.of(rows.map(row => copy row.table)).keys()
}

test "a popular review is cleaned up in several steps" {
  var state = State { library: sample_library([("r", "ann")]) }
  var tx = saved_state.fake_tx("", Moment.epoch())
  for i in 0..batch_size + 1 { state.library.cast_vote("r", "{i}", :helpful, tx.now) }
  state.library.remove_review("r", "ann", tx.now)

  after_review(edit state, edit tx, "r")
  expect state.library.tally("r").helpful == 1
  expect state.library.tally("r").cleanup_at == Moment.epoch() + 1ms
  after_review(edit state, edit tx, "r")
  expect state.library.tallies.size() == 0 and state.library.votes.size() == 0
}

test "a leaver's coordinated votes stay discounted for as long as they stand" {
  (library, groups) = sample_groups()
  var state = State { library, groups }, tx = saved_state.fake_tx("p", Moment.epoch())

  // These come before "di/0", so that it takes a second step to reach P's vote on that.
  for i in 0..batch_size {
    add_sample_review(edit state.library, "ann/more{i}", "ann")
    state.library.cast_vote("ann/more{i}", "p", :helpful, tx.now)
  }

  var steps = 0
  while after_member(edit state, edit tx, "p") {
    steps += 1
    expect score_at_start(state.library, state.groups, "di/0")
      == -200 * state.library.tally("di/0").unhelpful
  }

  expect steps >= 2 and state.library.tally("di/0").unhelpful == 4
}

// ## For histories.tests

pub fn step_after_review(edit state: State, edit tx: Tx, review: Str) {
  after_review(edit state, edit tx, review)
}

pub fn step_after_member(edit state: State, edit tx: Tx) -> Bool {
  after_member(edit state, edit tx, copy tx.user_id)
}
