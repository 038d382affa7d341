// Finds rings: members who trade helpful votes, close in time, and rarely give any to outsiders.
import graph { UnionFind }
import ./activity { Activity, Ballot, Evidence, Finding, count_between, times_by, together }

// Two members are partners if each has cast this many timely votes for the other.
const min_votes_each_way = 3

// A vote is timely if the reviewer returns one within this time, before or after.
const returned_within = 24h

// A member is insular if chance would have sent outsiders at least this many of their votes, and
// at least `shortfall_factor` times as many as they got.
const min_expected_to_outsiders = 5
const shortfall_factor = 3

// Expected votes are counted in thousandths, so that the order of a sum can't change it.
const scale = 1_000

pub fn find(activity: Activity) -> List<Finding> {
  helpful = activity.ballots.filter(it => it.opinion is :helpful)
  traded = only_mutual(only_timely(only_mutual(helpful)))
  habits = habits_of_traders(activity, helpful, traded)
  coordinated =
    traded.filter(it => habits[it.voter].is_insular() and habits[it.reviewer].is_insular())

  var linked = UnionFind()
  for ballot in coordinated { _ = linked.union(ballot.voter, ballot.reviewer) }
  ring_of = linked.labels(activity.members.size)
  coordinated.group_by(it => ring_of[it.voter]).map((_, ballots) => {
    activity.finding(:ring, ballots, member => habits[member].evidence())
  })
}

fn only_mutual(ballots: [Ballot]) -> List<Ballot> {
  var given = Map<(Size, Size), Int>()
  for ballot in ballots { given.increment((ballot.voter, ballot.reviewer)) }
  ballots.filter(ballot => {
    returned = given.get((ballot.reviewer, ballot.voter)) else 0
    min(given[(ballot.voter, ballot.reviewer)], returned) >= min_votes_each_way
  })
}

// Friends may post days apart, and so not return a vote for days. So a vote is also timely if it's
// cast together with another of the mutual votes on that review.
fn only_timely(mutual: [Ballot]) -> List<Ballot> {
  by_pair = times_by(mutual, it => (it.voter, it.reviewer))
  by_post = times_by(mutual, it => it.post)
  mutual.filter(ballot => {
    (at, returns) = (ballot.cast_at, by_pair[(ballot.reviewer, ballot.voter)])
    count_between(returns, at - returned_within, at + returned_within) >= 1
      or count_between(by_post[ballot.post], at - together, at + together) >= 2
  })
}

// Where one member's helpful votes went. An outsider is anyone but their partners.
type Habits {
  partners: Set<Size> = Set(),
  votes: Int = 0,
  to_outsiders: Int = 0,
  expected: Int = 0,
}

fn Habits.is_insular(self) -> Bool {
  @expected >= min_expected_to_outsiders * scale
    and @expected >= shortfall_factor * @to_outsiders * scale
}

fn Habits.evidence(self) -> Evidence {
  Evidence {
    votes_examined: @votes,
    to_outsiders: @to_outsiders,
    partners: @partners.size,
    expected_to_outsiders: @expected / scale,
  }
}

// This is where small genres are allowed for. A vote is expected to go to an outsider as often as
// outsiders wrote the reviews in its genre, so where there are few of those, little is expected.
// Votes in such a genre add nothing to either side, so they can't cover for trading elsewhere.
fn habits_of_traders(activity: Activity, helpful: [Ballot], traded: [Ballot]) -> Map<Size, Habits> {
  var habits = Map<Size, Habits>(), votes_in_genre = Map<(Size, Size), Int>()
  for ballot in traded {
    _ = habits.get_or_insert(ballot.voter, Habits {}).partners.add(ballot.reviewer)
  }

  for ballot in helpful {
    edit voter = habits.get(ballot.voter) else continue
    voter.votes += 1
    if not voter.partners.has(ballot.reviewer) { voter.to_outsiders += 1 }
    votes_in_genre.increment((ballot.voter, ballot.genre))
  }

  var genre_size = Map<Size, Int>(), written = Map<(Size, Size), Int>()
  for post in activity.posts {
    genre_size.increment(post.genre)
    written.increment((post.reviewer, post.genre))
  }

  for (member, genre), votes in votes_in_genre {
    edit voter = habits[member]
    by_others = genre_size[genre] - (written.get((member, genre)) else 0)
    by_partners = voter.partners.keys().sum(partner => written.get((partner, genre)) else 0)

    // They voted on someone else's review here, so `by_others` isn't 0.
    voter.expected += votes * (by_others - by_partners) * scale / by_others
  }

  habits
}
