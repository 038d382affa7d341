// Finds pile-ons: members who descend on one reviewer together, to vote them up or down.
//
// A popular review draws a crowd too. So a crowd only counts if it's largely made of members who
// vote on little else, or who have joined crowds against this reviewer again and again.
import graph { UnionFind }
import ./activity { Activity, Ballot, count_between, times_by, together }
import ./findings { Evidence, Finding, Pattern }
import ./library { Opinion }

// A crowd is this many votes, cast together, of one opinion on one review.
const min_crowd = 5

// A member is a repeater once they've joined a crowd that voted down this many of the target's
// reviews. Fans come back just as often to vote up, so that proves nothing.
const min_repeats = 3

pub fn find(activity: Activity) -> List<Finding> {
  aims = Aims(activity)
  suspect = activity.ballots.filter(it => aims.is_fixated(it) or aims.is_repeat(it))
  all_times = times_by(activity.ballots, it => (it.post, it.opinion))
  suspect_times = times_by(suspect, it => (it.post, it.opinion))

  // The suspects have to be at least half of those who voted that way in the hour on either side.
  coordinated = in_crowds(suspect, first => {
    alike = (first.post, first.opinion)
    (from, to) = (first.cast_at - together, first.cast_at + together)
    2 * count_between(suspect_times[alike], from, to) >= count_between(all_times[alike], from, to)
  })

  var findings = List<Finding>()
  for (target, opinion), on_target in coordinated.group_by(it => (it.reviewer, it.opinion)) {
    pattern: Pattern = :pile_on(target: activity.members[target], opinion: opinion)
    for ballots in split_by_shared_voters(on_target) {
      findings.push(activity.finding(pattern, ballots, voter => aims.evidence(voter, target)))
    }
  }

  findings
}

// Returns the ballots that are in a crowd which `accepts` its first ballot.
fn in_crowds(ballots: [Ballot], accepts: fn(Ballot) -> Bool) -> List<Ballot> {
  var found = List<Ballot>()
  for _, alike in ballots.sorted_by(it => it.cast_at).group_by(it => (it.post, it.opinion)) {
    var taken = 0
    for start, first in alike {
      end = alike.partition_point(it => it.cast_at <= first.cast_at + together)
      if end - start >= min_crowd and accepts(first) {
        found.extend(alike[max(start, taken)..end])
        taken = end
      }
    }
  }

  found
}

// Crowds on two reviews are one group only if someone is in both.
fn split_by_shared_voters(ballots: [Ballot]) -> List<List<Ballot>> {
  var linked = UnionFind(), first_by_voter = Map<Size, Size>(), first_on_post = Map<Size, Size>()
  for at, ballot in ballots {
    _ = linked.union(at, first_by_voter.get_or_insert(ballot.voter, at))
    _ = linked.union(at, first_on_post.get_or_insert(ballot.post, at))
  }

  group_of = linked.labels(ballots.size)
  ballots.group_by(it => group_of[first_on_post[it.post]]).values()
}

// Whom each member's votes are aimed at.
type Aims {
  cast: Map<Size, Int> = Map(),                    // by voter
  aimed: Map<(Size, Size, Opinion), Int> = Map(),  // by voter, reviewer and opinion
  crowds_against: Map<(Size, Size), Int> = Map(),  // by voter and reviewer
}

fn Aims.new(activity: Activity) -> Aims {
  var aims = Aims {}
  for ballot in activity.ballots {
    aims.cast.increment(ballot.voter)
    aims.aimed.increment((ballot.voter, ballot.reviewer, ballot.opinion))
  }

  for ballot in in_crowds(activity.ballots.filter(it => it.opinion is :unhelpful), _ => true) {
    aims.crowds_against.increment((ballot.voter, ballot.reviewer))
  }

  aims
}

// At least two thirds of the voter's votes are like this one. That's to be expected of a small
// genre's own reviewers, who have few others to vote for.
fn Aims.is_fixated(self, ballot: Ballot) -> Bool {
  if ballot.has_allowance { return false }
  3 * @aimed[(ballot.voter, ballot.reviewer, ballot.opinion)] >= 2 * @cast[ballot.voter]
}

fn Aims.is_repeat(self, ballot: Ballot) -> Bool {
  ballot.opinion is :unhelpful
    and (@crowds_against.get((ballot.voter, ballot.reviewer)) else 0) >= min_repeats
}

fn Aims.evidence(self, voter: Size, target: Size) -> Evidence {
  on_target = Opinion.all.sum(opinion => @aimed.get((voter, target, opinion)) else 0)
  Evidence { votes_examined: @cast[voter], to_outsiders: @cast[voter] - on_target }
}
