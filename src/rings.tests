import ./communities { Community, hour, names_in, trio }

// The trio have `reviews` each, in a genre with 100 other reviewers.
fn large_genre(reviews: Int) -> Community {
  var community = Community {}
  community.add_strangers(100)
  community.write(trio, reviews)
  community
}

test "friends who trade votes are a ring, and only the traded votes are coordinated" {
  var community = large_genre(5)
  community.trade(trio, 0, 4)
  community.vote(["ann"], "fantasy0/0", hour(1))  // to an outsider
  community.vote(["fantasy1"], "ann/0", hour(0))  // from an outsider
  community.vote(["ann"], "bo/4", hour(1_000))    // to a friend, weeks later
  community.vote(["cy"], "bo/4", hour(72), :unhelpful)

  findings = find(community.activity())
  expect names_in(findings) == ["ann bo cy"] and findings[0].votes.size == 24
  expect findings[0].votes.all(vote => trio.has(vote.reviewer) and not vote.review.ends_with("4"))
  expect findings[0].members["ann"]
    == Evidence { votes_examined: 10, to_outsiders: 1, partners: 2, expected_to_outsiders: 9 }
}

test "partners need three votes each way" {
  var community = large_genre(3)
  community.trade(trio, 0, 2)
  expect community.rings().is_empty()
  community.trade(trio, 2, 3)
  expect community.rings() == ["ann bo cy"]
}

test "a fan isn't a partner" {
  var community = large_genre(10)
  for i in 0..10 { community.vote(["ann"], "bo/{i}", hour(i)) }
  for i in 0..2 { community.vote(["bo"], "ann/{i}", hour(i)) }
  expect community.rings().is_empty()
}

test "two friends are a ring only if they return votes within a day" {
  var community = large_genre(6)
  delay = each(24h, 24h + 1ms)
  for i in 0..6 {
    community.vote(["ann"], "bo/{i}", hour(100 * i))
    community.vote(["bo"], "ann/{i}", hour(100 * i) + delay)
  }

  expect community.rings().size == if delay == 24h { 1 } else { 0 }
}

test "friends who post days apart are a ring only if they vote within an hour of each other" {
  var community = large_genre(4)
  delay = each(1h, 1h + 1ms)
  for i in 0..12 {
    review = "{trio[i % 3]}/{i / 3}"
    community.vote([trio[(i + 1) % 3]], review, hour(100 * i))
    community.vote([trio[(i + 2) % 3]], review, hour(100 * i) + delay)
  }

  expect community.rings().size == if delay == 1h { 1 } else { 0 }
}

test "a member who gives outsiders their share is left out, and doesn't shield the rest" {
  var community = large_genre(4)
  community.trade(trio, 0, 4)
  for i in 0..3 { community.vote(["cy"], "fantasy{i}/0", hour(i)) }
  expect community.rings() == ["ann bo cy"]
  community.vote(["cy"], "fantasy3/0", hour(3))
  expect community.rings() == ["ann bo"]
  expect find(community.activity())[0].votes.size == 8
}

test "reviews count as passed over from when they're written" {
  var community = Community {}
  for day in 0..10 {
    community.write(trio, 1, "poetry", at: hour(24 * day))
    community.trade(["ann", "bo"], day, day + 1)
  }

  expect community.rings() == ["ann bo"]
}

test "a newcomer's reviews weigh on the votes that come after them, and on no others" {
  var community = Community {}
  community.write(["ann", "bo"], 20, "poetry")
  community.trade(["ann", "bo"], 0, 10)
  community.write(["cy"], 20, "poetry", at: hour(24 * 10))
  community.trade(["ann", "bo"], 10, 19)
  expect community.rings().is_empty()
  community.trade(["ann", "bo"], 19, 20)
  expect community.rings() == ["ann bo"]
}

test "an outsider's few early reviews aren't expected to get a vote again and again" {
  var community = Community {}
  community.write(trio, 2, "poetry")
  community.trade(trio, 0, 2)
  for day in 2..80 {
    community.write(["ann", "bo"], 1, "poetry", at: hour(24 * day))
    community.trade(["ann", "bo"], day, day + 1)
  }

  expect community.rings().is_empty()
}

test "a vote may seem older than its review, if the clock was set back" {
  var community = Community {}
  community.write(trio, 4, at: hour(24 * 5))
  community.trade(trio, 0, 4)
  expect community.rings().is_empty()
}

test "rings that don't trade with each other are separate" {
  var community = large_genre(6)
  community.write(["di", "ed"], 6)
  community.trade(trio, 0, 6)
  community.trade(["di", "ed"], 0, 6)
  community.vote(["ann"], "di/0", hour(0))
  expect community.rings() == ["ann bo cy", "di ed"]
}

expect Community {}.rings().is_empty()
