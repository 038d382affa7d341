import tasks
import server/scenarios { anonymous }
import ./scenes { add_book, add_review, admin, counts, sign_up, vote, with_server }

with scenarios

test "a member has one vote, which they can change or withdraw" {
  with_server(() => {
    (review, bo) = (add_review(sign_up("ann"), add_book(admin(), "Emma")), sign_up("bo"))
    path = "/reviews/{review}/vote"
    for _ in 0..2 { expect vote(bo, review).int_at("helpful") == 1 }
    expect vote(bo, review, "unhelpful").status() == 200
    expect counts(review) == (0, 1) and bo.get(path).text_at("opinion") == "unhelpful"
    expect bo.delete(path).status() == 204
    expect counts(review) == (0, 0)
    expect bo.get(path).status() == 404 and bo.delete(path).status() == 404
  })
}

test "a vote needs a member, an opinion and someone else's review" {
  with_server(() => {
    (ann, bo) = (sign_up("ann"), sign_up("bo"))
    review = add_review(ann, add_book(admin(), "Emma"))
    expect vote(anonymous(), review).status() == 401
    expect vote(ann, review).status() == 403
    expect vote(bo, review, "funny").status() == 400
    expect vote(bo, "missing").status() == 404
    expect counts(review) == (0, 0)
  })
}

test "a vote that's sent again with its key doesn't show a review that has been deleted" {
  with_server(() => {
    (ann, bo) = (sign_up("ann"), sign_up("bo").with_header("idempotency-key", "first-vote-by-bo"))
    review = add_review(ann, add_book(admin(), "Emma"))
    expect vote(bo, review).int_at("helpful") == 1
    expect ann.delete("/reviews/{review}").status() == 204
    expect vote(bo, review).status() == 404
  })
}

test "nor does it undo a later vote, and it gets the counts as they are now" {
  with_server(() => {
    (review, bo) = (add_review(sign_up("ann"), add_book(admin(), "Emma")), sign_up("bo"))
    with_key = bo.with_header("idempotency-key", "first-vote-by-bo")
    expect vote(with_key, review).int_at("helpful") == 1
    expect vote(bo, review, "unhelpful").status() == 200

    repeat = vote(with_key, review)
    expect (repeat.int_at("helpful"), repeat.int_at("unhelpful")) == (0, 1)
    expect vote(with_key, review, "unhelpful").status() == 409
  })
}

// Each voter sends their vote twice at once. `simulate` adds crashes, power cuts and disk faults.
test "whatever fails, an acknowledged vote is kept and none is counted twice" {
  with_server(() => {
    review = add_review(sign_up("ann"), add_book(admin(), "Emma"))
    voters = [sign_up("bo"), sign_up("cy")]
    replies = simulate(() => tasks.map_index(4, i => vote(voters[i % 2], review)))

    has_voted = voters.map(voter => voter.get("/reviews/{review}/vote").status() == 200)
    for i, reply in replies {
      if reply.end is :status(200) { expect has_voted[i % 2] }
    }

    expect counts(review) == (has_voted.count(voted => voted), 0)
    for voter in voters { expect vote(voter, review).status() == 200 }
    expect counts(review) == (2, 0)
  })
}
