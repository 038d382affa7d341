test weight {
  :suspected, 2     => 500
  :suspected, 3     => 333
  :suspected, 1_001 => 0
  :confirmed, 3     => 0
  :cleared, 3       => 1_000
}

test "each group's votes are discounted, whichever way they push" {
  friend = Coordinated {
    voter: "bo",
    opinion: :helpful,
    group: "ring",
    status: :suspected,
    size: 4,
  }

  rival = Coordinated {
    voter: "cy",
    opinion: :unhelpful,
    group: "mob",
    status: :confirmed,
    size: 5,
  }

  votes = [friend, friend, friend, rival, rival]
  expect score(10, 3, []) == 7_000
  expect score(10, 3, votes) == 7_000 + 750 - 1_000
  expect score(10, 3, without_group(votes, "ring")) == 10_000 - 1_000
}
