// Puts reviews in order. No score is stored, so none can be left behind when a group is cleared.
part proofs/ranking

import server/http { Staff }
import server/saved_state { Tx }
import ./discount { Coordinated }
import ./library { Library, Opinion, Scope }
import ./proofs/sums { is_distinct, same_sum, without_repeats }
import ./running_counts { Ranked, ReviewCounts, all_votes, are_exact, plain_count, share }
import ./state { State }

// Which groups' discounts apply.
pub type Discounts = all | all_but(Text) | off

spec fn applies_to(discounts: Discounts, group: Str) -> Bool {
  match discounts {
    :all => true
    :all_but(lifted) => group != lifted
    :off => false
  }
}

// What README.md says that one vote adds to its review's score.
spec fn worth(state: State, discounts: Discounts, key: (Text, Text), opinion: Opinion) -> Int {
  sign = if opinion is :helpful { 1 } else { -1 }
  id = state.groups.owner_of(key.0, key.1, opinion) else return sign * 1_000
  group = state.groups.row(id) else return sign * 1_000
  if not applies_to(discounts, id) { return sign * 1_000 }
  match group.status {
    :suspected => sign * (1_000 / group.size)
    :confirmed => 0
    :cleared => sign * 1_000
  }
}

// A score the slow way, from every stored vote, without the tallies or the running counts.
spec fn plain_score(state: State, review: Str, discounts: Discounts) -> Int {
  state.library.votes.contents().entry_list().sum(row => {
    if row.key.0 == review { worth(state, discounts, row.key, row.value.opinion) } else { 0 }
  })
}

fn score(state: State, review: Str, discounts: Discounts) -> Int {
  claim if state.is_valid() and state.library.reviews.has(review) {
    result == plain_score(state, review, discounts)
  }

  filed = state.running_counts.get(review)
  coordinated = weighed(state, filed)
  discounted: List<Coordinated> = match discounts {
    :all => coordinated
    :all_but(group) => discount.without_group(coordinated, group)
    :off => []
  }

  spec counts = filed.coordinated
  prove discounted.sum(it => it.lost_weight())
    == counts.entry_list().sum(it => it.value * rate(state, discounts, it.key))

  proof if state.is_valid() and state.library.reviews.has(review) {
    adds_up(state, review, discounts, counts)
  }

  discount.score(filed.net, discounted)
}

fn weighed(state: State, filed: ReviewCounts) -> List<Coordinated> {
  filed.coordinated.entry_list().map(it => state.groups.weigh(it.key, it.value))
}

// This goes by the review and its book, and not by the tally.
spec fn is_review_in(library: Library, scope: Scope, id: Str) -> Bool {
  review = library.reviews.row(id) else return false
  match scope {
    :everything => true
    :genre(genre) => library.books.row(review.book)?.genre == genre
    :book(book) => review.book == book
  }
}

// Returns the ids of the best `count` reviews, which is all that readers learn from the discounts.
pub fn order(state: State, scope: Scope, count: Size) -> List<Text> {
  claim if state.is_valid() {
    every id in result { is_review_in(state.library, scope, id) }
  }

  claim if state.is_valid() {
    every i in 1..result.size {
      plain_score(state, result[i - 1], :all) >= plain_score(state, result[i], :all)
    }
  }

  // No discount takes a review off a list that has room for it.
  claim if state.is_valid() and result.size < count {
    every id: Text {
      if is_review_in(state.library, scope, id) { result.has(id) }
    }
  }

  state.running_counts
    .best(scope, count, review => score(state, review, :all))
    .map(it => copy it.review)
}

pub fn with_scores(
  _by: Staff<Text>,
  state: State,
  scope: Scope,
  count: Size,
  discounts: Discounts,
) -> List<Ranked> {
  claim if state.is_valid() {
    every it in result { it.score == plain_score(state, it.review, discounts) }
  }

  // A preview is a list like a reader's, whichever discounts it lifts.
  claim if state.is_valid() {
    every it in result { is_review_in(state.library, scope, it.review) }
  }

  claim every i in 1..result.size { result[i - 1].score >= result[i].score }
  claim if state.is_valid() and result.size < count {
    every id: Text {
      if is_review_in(state.library, scope, id) {
        any it in result { it.review == id }
      }
    }
  }

  state.running_counts.best(scope, count, review => score(state, review, discounts))
}

// Once a group is cleared, any review's score is what it would be without that group's marks, and
// so what the preview showed. Nothing calls this. It's here to be proved.
pub fn clearing_restores_score(
  edit state: State,
  tx: Tx,
  group: Str,
  revision: Int,
  review: Str,
) -> Bool {
  claim if succeeds { result }

  previewed = score(state, review, :all_but(group))
  before = weighed(state, state.running_counts.get(review))
  state.groups.decide(tx, group, :cleared, revision)
  after = weighed(state, state.running_counts.get(review))
  proof discount.clearing_is_exact(group, before, after)
  score(state, review, :all) == previewed
}

// For as long as a group is cleared, whatever has happened since, its marks change no score.
pub proof fn cleared_group_changes_no_score(state: State, group: Str, review: Str) {
  require state.groups.row(group)?.status == :cleared

  claim plain_score(state, review, :all) == plain_score(state, review, :all_but(group))
}
