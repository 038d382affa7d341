// How a group's discount changes a review's score.
import json { Json }

// What an ordinary vote adds to a score, or takes from it.
pub const full_weight = 1_000

pub type Status = suspected | confirmed | cleared
pub Status is Json

pub type GroupSize = Int where it >= 2

// The weight of one of a group's coordinated votes.
pub fn weight(status: Status, size: GroupSize) -> Int {
  claim if status is :cleared { result == 1_000 }
  claim if status is :confirmed { result == 0 }

  // Even if all its members vote on a review, a suspected group counts as one voter, less rounding.
  claim if status is :suspected { 1_000 - size < result * size <= 1_000 }

  // A discounted vote never counts against what its voter meant.
  claim 0 <= result <= 1_000

  match status {
    :suspected => full_weight / size
    :confirmed => 0
    :cleared => full_weight
  }
}

// One group's coordinated votes on a review, helpful less unhelpful, with the group as it stands
// now.
pub data Coordinated { group: Text, votes: Int, status: Status, size: GroupSize }

pub spec fn Coordinated.lost_weight(self) -> Int { @votes * (1_000 - weight(@status, @size)) }

// `net` is the raw count of helpful votes less unhelpful ones, which includes the coordinated
// votes.
pub fn score(net: Int, coordinated: [Coordinated]) -> Int {
  // Every other vote counts in full.
  claim result
    == 1_000 * (net - coordinated.sum(it => it.votes))
      + coordinated.sum(it => it.votes * weight(it.status, it.size))

  claim result == 1_000 * net - coordinated.sum(it => it.lost_weight())

  // A review never ends up worse off than if the group hadn't voted for it, nor better off than if
  // the group hadn't voted against it. The ranking's early stop relies on the second.
  claim result >= 1_000 * (net - coordinated.sum(it => max(it.votes, 0)))
  claim result <= 1_000 * (net - coordinated.sum(it => min(it.votes, 0)))

  net * full_weight - coordinated.sum(it => it.votes * (full_weight - weight(it.status, it.size)))
}

// The coordinated votes that there would be if this group had never been suspected.
pub fn without_group(coordinated: [Coordinated], group: Str) -> List<Coordinated> {
  coordinated.filter(vote => vote.group != group)
}

// Whether `after` has the same votes as `before`, with one group cleared.
pub spec fn is_cleared_in(group: Str, before: [Coordinated], after: [Coordinated]) -> Bool {
  after.size == before.size and every i in 0..before.size {
    if before[i].group == group { after[i].status is :cleared } else { after[i] == before[i] }
  }
}

// A cleared group leaves no trace in a score, whatever other groups voted on the review.
pub proof fn clearing_is_exact(group: Str, before: [Coordinated], after: [Coordinated]) {
  require is_cleared_in(group, before, after)

  claim after.sum(vote => vote.lost_weight())
    == before.filter(vote => vote.group != group).sum(vote => vote.lost_weight())

  if before.size > 0 {
    clearing_is_exact(group, before[..before.size - 1], after[..after.size - 1])
  }
}
