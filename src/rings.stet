// Finds rings: members who trade helpful votes, close in time, and rarely give any to outsiders.
import graph { UnionFind }
import ./activity { Activity, Ballot, count_between, times_by, together }
import ./findings { Evidence, Finding }
import ./shelves { Shelves }

// Two members are partners if each has cast this many timely votes for the other.
const min_votes_each_way = 3

// A vote is timely if the reviewer returns one within this time, before or after.
const returned_within = 24h

// A member is insular if chance would have sent outsiders at least this many of their votes, and
// at least `shortfall_factor` times as many as they got.
const min_expected_to_outsiders = 5
const shortfall_factor = 3

// A small genre's reviewers may be on their way to the rest of it. So nothing is expected of a vote
// that they cast there until it's this old.
const time_to_catch_up = 72h

// Expected votes are counted in thousandths, so that the order of a sum can't change it.
const scale = 1_000

pub fn find(activity: Activity) -> List<Finding> {
  helpful = activity.ballots.filter(it => it.opinion is :helpful)
  traded = only_mutual(only_timely(only_mutual(helpful)))
  habits = habits_of_traders(activity, helpful, traded)
  coordinated =
    traded.filter(it => habits[it.voter].is_insular() and habits[it.reviewer].is_insular())

  var linked = UnionFind()
  for ballot in coordinated { _ = linked.union(ballot.voter, ballot.reviewer) }
  ring_of = linked.labels(activity.members.size)
  coordinated.group_by(it => ring_of[it.voter]).map((_, ballots) => {
    activity.finding(:ring, ballots, member => habits[member].evidence())
  })
}

fn only_mutual(ballots: [Ballot]) -> List<Ballot> {
  var given = Map<(Size, Size), Int>()
  for ballot in ballots { given.increment((ballot.voter, ballot.reviewer)) }
  ballots.filter(ballot => {
    returned = given.get((ballot.reviewer, ballot.voter)) else 0
    min(given[(ballot.voter, ballot.reviewer)], returned) >= min_votes_each_way
  })
}

// Friends may post days apart, and so not return a vote for days. So a vote is also timely if it's
// cast together with another of the mutual votes on that review.
fn only_timely(mutual: [Ballot]) -> List<Ballot> {
  by_pair = times_by(mutual, it => (it.voter, it.reviewer))
  by_post = times_by(mutual, it => it.post)
  mutual.filter(ballot => {
    (at, returns) = (ballot.cast_at, by_pair[(ballot.reviewer, ballot.voter)])
    count_between(returns, at - returned_within, at + returned_within) >= 1
      or count_between(by_post[ballot.post], at - together, at + together) >= 2
  })
}

// Where one member's helpful votes went. An outsider is anyone but their partners.
type Habits {
  partners: Set<Size> = Set(),
  votes: Int = 0,
  to_outsiders: Int = 0,
  expected: Int = 0,
}

fn Habits.is_insular(self) -> Bool {
  @expected >= min_expected_to_outsiders * scale
    and @expected >= shortfall_factor * @to_outsiders * scale
}

fn Habits.evidence(self) -> Evidence {
  Evidence {
    votes_examined: @votes,
    to_outsiders: @to_outsiders,
    partners: @partners.size,
    expected_to_outsiders: @expected / scale,
  }
}

// Whether anything is expected of the vote yet. This is all that the allowance changes for a ring.
fn is_due(ballot: Ballot, now: Moment) -> Bool {
  not ballot.has_allowance or ballot.cast_at <= now - time_to_catch_up
}

// Returns the habits of each member who has a partner. A vote is expected to go to an outsider as
// often as outsiders wrote the reviews that its voter could choose from (shelves.stet). Votes in a
// genre with no outsiders add nothing to either side, so they can't cover for trading elsewhere.
fn habits_of_traders(activity: Activity, helpful: [Ballot], traded: [Ballot]) -> Map<Size, Habits> {
  var habits = Map<Size, Habits>()
  for ballot in traded {
    _ = habits.get_or_insert(ballot.voter, Habits {}).partners.add(ballot.reviewer)
  }

  var by_traders = helpful.filter(it => habits.has(it.voter))
  for ballot in by_traders {
    edit voter = habits[ballot.voter]
    voter.votes += 1
    if not voter.partners.has(ballot.reviewer) { voter.to_outsiders += 1 }
  }

  shelves = Shelves(activity, by_traders)
  by_traders.sort_by_int(it => it.turn)
  for (member, genre), ballots in by_traders.group_by(it => (it.voter, it.genre)) {
    last_due = ballots.find_last_where(it => is_due(it, activity.now)) else continue
    edit voter = habits[member]
    choices = shelves.choices(activity, member, voter.partners, genre)

    // Otherwise a few early reviews by outsiders would be expected to get a vote over and over.
    // A vote that isn't due yet may lower this limit, but raising it would add to the total.
    turns = ballots.map(it => it.turn)
    limit = min(
      choices.outsiders_share_over(turns[..last_due + 1], scale),
      choices.outsiders_share_over(turns, scale),
    )

    for ballot in ballots {
      if is_due(ballot, activity.now) {
        voter.expected += min(choices.outsiders_share_at(ballot.turn, scale), limit)
      }
    }
  }

  habits
}
