// The lemmas behind the claims in ranking.stet.
part of ranking

spec fn signed(opinion: Opinion, amount: Int) -> Int {
  if opinion is :helpful { amount } else { -amount }
}

// What a stored vote loses to a discount, if it's on this review.
spec fn loss(state: State, review: Str, discounts: Discounts, key: (Text, Text)) -> Int {
  vote = state.library.votes.row(key) else return 0
  if key.0 != review { return 0 }
  signed(vote.opinion, 1_000) - worth(state, discounts, key, vote.opinion)
}

proof fn adds_up(state: State, review: Str, discounts: Discounts, coordinated: [Coordinated]) {
  require state.is_valid() and state.library.reviews.has(review)
  require state.groups.are_coordinated_on(state.library, review, coordinated)

  claim plain_score(state, review, discounts)
    == 1_000 * (
      state.library.votes_on(review, :helpful) - state.library.votes_on(review, :unhelpful)
    ) - coordinated.sum(it => if applies_to(discounts, it.group) { it.lost_weight() } else { 0 })

  rows = state.library.votes.contents().entry_list()
  prove state.library.votes_on(review, :helpful)
    == rows.sum(row => if row.value.review == review and row.value.opinion == :helpful {
      1
    } else {
      0
    })

  prove state.library.votes_on(review, :unhelpful)
    == rows.sum(row => if row.value.review == review and row.value.opinion == :unhelpful {
      1
    } else {
      0
    })

  prove every row in rows {
    identical(state.library.votes.row(row.key), some(row.value)) and row.value.review == row.key.0
  }

  prove plain_score(state, review, discounts)
    == 1_000 * (
      state.library.votes_on(review, :helpful) - state.library.votes_on(review, :unhelpful)
    ) - rows.sum(row => loss(state, review, discounts, row.key))

  keys = rows.map(row => row.key)
  marked = coordinated.map(it => (review, it.voter))
  prove every key in marked { keys.has(key) }
  prove every key in keys { marked.has(key) or loss(state, review, discounts, key) == 0 }
  sum_of_subset(keys, marked, key => loss(state, review, discounts, key))
  prove every it in coordinated {
    loss(state, review, discounts, (review, it.voter))
      == if applies_to(discounts, it.group) { it.lost_weight() } else { 0 }
  }
}

spec fn is_distinct<T: Exact + Equal>(items: [T]) -> Bool {
  every i in 0..items.size {
    every j in 0..i { items[i] != items[j] }
  }
}

// A sum over distinct keys can leave out those that add nothing, and take the rest in any order.
proof fn sum_of_subset(
  keys: [(Text, Text)],
  subset: [(Text, Text)],
  amount: fn((Text, Text)) -> Int,
) {
  require is_distinct(keys) and is_distinct(subset)
  require every key in subset { keys.has(key) }
  require every key in keys { subset.has(key) or amount(key) == 0 }

  claim keys.sum(amount) == subset.sum(amount)

  if keys.size == 0 { return }
  (rest, last) = (keys[..keys.size - 1], keys[keys.size - 1])
  if subset.find(last) is some(at) {
    sum_of_subset(rest, subset.without(at), amount)
  } else {
    sum_of_subset(rest, subset, amount)
  }
}
