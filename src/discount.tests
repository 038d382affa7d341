test weight {
  :suspected, 2     => 500
  :suspected, 3     => 333
  :suspected, 1_001 => 0
  :confirmed, 3     => 0
  :cleared, 3       => 1_000
}

test "each group's votes are discounted, whichever way they push" {
  friends = Coordinated { group: "ring", votes: 3, status: :suspected, size: 4 }
  rivals = Coordinated { group: "mob", votes: -2, status: :confirmed, size: 5 }
  expect score(10 - 3, []) == 7_000
  expect score(10 - 3, [friends, rivals]) == 7_000 + 750 - 1_000
  expect score(10 - 3, without_group([friends, rivals], "ring")) == 10_000 - 1_000
}
