// The lemmas behind the claims in ranking.stet.
part of ranking

spec fn signed(opinion: Opinion, amount: Int) -> Int {
  if opinion is :helpful { amount } else { -amount }
}

// What a stored vote loses to a discount, if it's on this review.
spec fn loss(state: State, review: Str, discounts: Discounts, key: (Text, Text)) -> Int {
  vote = state.library.votes.row(key) else return 0
  if key.0 != review { return 0 }
  signed(vote.opinion, 1_000) - worth(state, discounts, key, vote.opinion)
}

// What each of a group's helpful votes loses.
spec fn rate(state: State, discounts: Discounts, id: Str) -> Int {
  group = state.groups.row(id) else return 0
  if applies_to(discounts, id) { 1_000 - discount.weight(group.status, group.size) } else { 0 }
}

spec fn owner(state: State, key: (Text, Text)) -> Text {
  vote = state.library.votes.row(key) else return ""
  state.groups.owner_of(key.0, key.1, vote.opinion) else ""
}

spec fn group_loss(state: State, review: Str, discounts: Discounts, id: Str) -> Int {
  rate(state, discounts, id) * plain_count(state.library, state.groups, review, id)
}

// What a vote adds to `group_loss`.
spec fn loss_in(
  state: State,
  review: Str,
  discounts: Discounts,
  id: Str,
  key: (Text, Text),
) -> Int {
  rate(state, discounts, id) * share(state.library, state.groups, review, id, key)
}

proof fn adds_up(state: State, review: Str, discounts: Discounts, counts: Map<Text, Int>) {
  require state.library.is_valid() and are_exact(counts, state.library, state.groups, review)

  claim plain_score(state, review, discounts)
    == 1_000 * (
      state.library.votes_on(review, :helpful) - state.library.votes_on(review, :unhelpful)
    ) - counts.entry_list().sum(it => it.value * rate(state, discounts, it.key))

  rows = state.library.votes.contents().entry_list()
  prove state.library.votes_on(review, :helpful)
    == rows.sum(row => if row.value.review == review and row.value.opinion == :helpful {
      1
    } else {
      0
    })

  prove state.library.votes_on(review, :unhelpful)
    == rows.sum(row => if row.value.review == review and row.value.opinion == :unhelpful {
      1
    } else {
      0
    })

  prove every row in rows {
    identical(state.library.votes.row(row.key), some(row.value)) and row.value.review == row.key.0
  }

  prove plain_score(state, review, discounts)
    == 1_000 * (
      state.library.votes_on(review, :helpful) - state.library.votes_on(review, :unhelpful)
    ) - rows.sum(row => loss(state, review, discounts, row.key))

  prove rows.sum(row => loss(state, review, discounts, row.key))
    == all_votes(state.library).sum(key => loss(state, review, discounts, key))

  losses_by_group(state, review, discounts, counts)
}

// The votes' losses can be added up a group at a time.
proof fn losses_by_group(state: State, review: Str, discounts: Discounts, counts: Map<Text, Int>) {
  require are_exact(counts, state.library, state.groups, review)

  claim all_votes(state.library).sum(key => loss(state, review, discounts, key))
    == counts.entry_list().sum(it => it.value * rate(state, discounts, it.key))

  keys = all_votes(state.library)
  owners = without_repeats(keys.map(key => owner(state, key)))
  prove every key in keys { owners.has(owner(state, key)) }
  counted = counts.entry_list().map(it => it.key)
  prove every key in keys {
    loss(state, review, discounts, key)
      == owners.sum(id => loss_in(state, review, discounts, id, key))
  } by {
    loss_is_owners(state, review, discounts, owners, key)
  }

  prove every id: Text {
    group_loss(state, review, discounts, id)
      == keys.sum(key => loss_in(state, review, discounts, id, key))
  } by {
    group_loss_adds_up(state, review, discounts, id)
  }

  sum_by_rows_or_columns(
    keys,
    owners,
    (key, id) => loss_in(state, review, discounts, id, key),
    key => loss(state, review, discounts, key),
    id => group_loss(state, review, discounts, id),
  )

  prove every id in counted {
    owners.has(id) or plain_count(state.library, state.groups, review, id) == 0
  } by {
    prove owners.has(id)
      or every key in keys { share(state.library, state.groups, review, id, key) == 0 }
  }

  same_sum(owners, counted, id => group_loss(state, review, discounts, id))
  prove every it in counts.entry_list() {
    group_loss(state, review, discounts, it.key) == it.value * rate(state, discounts, it.key)
  }
}

proof fn loss_is_owners(
  state: State,
  review: Str,
  discounts: Discounts,
  owners: [Text],
  key: (Text, Text),
) {
  require is_distinct(owners) and owners.has(owner(state, key))

  claim loss(state, review, discounts, key)
    == owners.sum(id => loss_in(state, review, discounts, id, key))

  same_sum(owners, [owner(state, key)], id => loss_in(state, review, discounts, id, key))
}

proof fn group_loss_adds_up(state: State, review: Str, discounts: Discounts, id: Str) {
  claim group_loss(state, review, discounts, id)
    == all_votes(state.library).sum(key => loss_in(state, review, discounts, id, key))

  sum_scaled(
    all_votes(state.library),
    rate(state, discounts, id),
    key => share(state.library, state.groups, review, id, key),
    key => loss_in(state, review, discounts, id, key),
  )
}
