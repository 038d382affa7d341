// How a group's discount changes a review's score.
import json { Json }
import ./library { Opinion }

// What an ordinary vote adds to a score, or takes from it.
pub const full_weight = 1_000

pub type Status = suspected | confirmed | cleared
pub Status is Json

pub type GroupSize = Int where it >= 2

// The weight of one of a group's coordinated votes.
pub fn weight(status: Status, size: GroupSize) -> Int {
  claim if status is :cleared { result == 1_000 }
  claim if status is :confirmed { result == 0 }

  // Even if all its members vote on a review, a suspected group counts as one voter, less rounding.
  claim if status is :suspected { 1_000 - size < result * size <= 1_000 }

  // A discounted vote never counts against what its voter meant.
  claim 0 <= result <= 1_000

  match status {
    :suspected => full_weight / size
    :confirmed => 0
    :cleared => full_weight
  }
}

// One coordinated vote, with its group as that stands now.
pub data Coordinated { voter: Text, opinion: Opinion, group: Text, status: Status, size: GroupSize }

pub fn Coordinated.lost_weight(self) -> Int {
  lost = full_weight - weight(@status, @size)
  if @opinion is :helpful { lost } else { -lost }
}

spec fn count_of(votes: [Coordinated], opinion: Opinion) -> Int {
  votes.count(vote => vote.opinion == opinion)
}

spec fn weight_of(votes: [Coordinated], opinion: Opinion) -> Int {
  votes.sum(vote => if vote.opinion == opinion { weight(vote.status, vote.size) } else { 0 })
}

// `helpful` and `unhelpful` are the raw counts, which include the coordinated votes.
pub fn score(helpful: Size, unhelpful: Size, coordinated: [Coordinated]) -> Int {
  // Every other vote counts in full.
  claim result
    == 1_000 * (helpful - count_of(coordinated, :helpful))
      + weight_of(coordinated, :helpful)
      - 1_000 * (unhelpful - count_of(coordinated, :unhelpful))
      - weight_of(coordinated, :unhelpful)

  claim result == 1_000 * (helpful - unhelpful) - coordinated.sum(vote => vote.lost_weight())

  // A review never ends up worse off than if the group hadn't voted for it, nor better off than if
  // the group hadn't voted against it. The ranking's early stop relies on the second.
  claim result >= 1_000 * (helpful - count_of(coordinated, :helpful) - unhelpful)
  claim result <= 1_000 * (helpful - unhelpful + count_of(coordinated, :unhelpful))

  (helpful - unhelpful) * full_weight - coordinated.sum(vote => vote.lost_weight())
}

// The coordinated votes that there would be if this group had never been suspected.
pub fn without_group(coordinated: [Coordinated], group: Str) -> List<Coordinated> {
  coordinated.filter(vote => vote.group != group)
}

// Whether `after` has the same votes as `before`, with one group cleared.
pub spec fn is_cleared_in(group: Str, before: [Coordinated], after: [Coordinated]) -> Bool {
  after.size == before.size and every i in 0..before.size {
    if before[i].group == group { after[i].status is :cleared } else { after[i] == before[i] }
  }
}

// A cleared group leaves no trace in a score, whatever other groups voted on the review.
pub proof fn clearing_is_exact(group: Str, before: [Coordinated], after: [Coordinated]) {
  require is_cleared_in(group, before, after)

  claim after.sum(vote => vote.lost_weight())
    == before.filter(vote => vote.group != group).sum(vote => vote.lost_weight())

  if before.size > 0 {
    clearing_is_exact(group, before[..before.size - 1], after[..after.size - 1])
  }
}
