// Finds rings: members who trade helpful votes, close in time, and rarely give any to outsiders.
import graph { UnionFind }
import ./activity {
  Activity, Ballot, Evidence, Finding, count_between, count_through, times_by, together,
}

// Two members are partners if each has cast this many timely votes for the other.
const min_votes_each_way = 3

// A vote is timely if the reviewer returns one within this time, before or after.
const returned_within = 24h

// A member is insular if chance would have sent outsiders at least this many of their votes, and
// at least `shortfall_factor` times as many as they got.
const min_expected_to_outsiders = 5
const shortfall_factor = 3

// A small genre's reviewers may be on their way to the rest of it. So nothing is expected of a vote
// that they cast there until it's this old.
const time_to_catch_up = 72h

// Expected votes are counted in thousandths, so that the order of a sum can't change it.
const scale = 1_000

pub fn find(activity: Activity) -> List<Finding> {
  helpful = activity.ballots.filter(it => it.opinion is :helpful)
  traded = only_mutual(only_timely(only_mutual(helpful)))
  habits = habits_of_traders(activity, helpful, traded)
  coordinated =
    traded.filter(it => habits[it.voter].is_insular() and habits[it.reviewer].is_insular())

  var linked = UnionFind()
  for ballot in coordinated { _ = linked.union(ballot.voter, ballot.reviewer) }
  ring_of = linked.labels(activity.members.size)
  coordinated.group_by(it => ring_of[it.voter]).map((_, ballots) => {
    activity.finding(:ring, ballots, member => habits[member].evidence())
  })
}

fn only_mutual(ballots: [Ballot]) -> List<Ballot> {
  var given = Map<(Size, Size), Int>()
  for ballot in ballots { given.increment((ballot.voter, ballot.reviewer)) }
  ballots.filter(ballot => {
    returned = given.get((ballot.reviewer, ballot.voter)) else 0
    min(given[(ballot.voter, ballot.reviewer)], returned) >= min_votes_each_way
  })
}

// Friends may post days apart, and so not return a vote for days. So a vote is also timely if it's
// cast together with another of the mutual votes on that review.
fn only_timely(mutual: [Ballot]) -> List<Ballot> {
  by_pair = times_by(mutual, it => (it.voter, it.reviewer))
  by_post = times_by(mutual, it => it.post)
  mutual.filter(ballot => {
    (at, returns) = (ballot.cast_at, by_pair[(ballot.reviewer, ballot.voter)])
    count_between(returns, at - returned_within, at + returned_within) >= 1
      or count_between(by_post[ballot.post], at - together, at + together) >= 2
  })
}

// Where one member's helpful votes went. An outsider is anyone but their partners.
type Habits {
  partners: Set<Size> = Set(),
  votes: Int = 0,
  to_outsiders: Int = 0,
  expected: Int = 0,
}

fn Habits.is_insular(self) -> Bool {
  @expected >= min_expected_to_outsiders * scale
    and @expected >= shortfall_factor * @to_outsiders * scale
}

fn Habits.evidence(self) -> Evidence {
  Evidence {
    votes_examined: @votes,
    to_outsiders: @to_outsiders,
    partners: @partners.size,
    expected_to_outsiders: @expected / scale,
  }
}

// Whether anything is expected of the vote yet.
fn is_due(ballot: Ballot, now: Moment) -> Bool {
  not ballot.has_allowance or ballot.cast_at <= now - time_to_catch_up
}

// This is where small genres are allowed for. A vote is expected to go to an outsider as often as
// outsiders wrote the reviews in its genre, so where there are few of those, little is expected.
// Votes in such a genre add nothing to either side, so they can't cover for trading elsewhere.
fn habits_of_traders(activity: Activity, helpful: [Ballot], traded: [Ballot]) -> Map<Size, Habits> {
  var habits = Map<Size, Habits>()
  for ballot in traded {
    _ = habits.get_or_insert(ballot.voter, Habits {}).partners.add(ballot.reviewer)
  }

  by_traders = helpful.filter(it => habits.has(it.voter))
  for ballot in by_traders {
    edit voter = habits[ballot.voter]
    voter.votes += 1
    if not voter.partners.has(ballot.reviewer) { voter.to_outsiders += 1 }
  }

  shelves = Shelves(activity)
  judged = by_traders.filter(it => not activity.may_have_lost_allowance(it))
  for (member, genre), ballots in judged
      .sorted_by(it => it.cast_at)
      .group_by(it => (it.voter, it.genre)) {
    last_due = ballots.find_last_where(it => is_due(it, activity.now)) else continue
    edit voter = habits[member]
    shares = shelves.outsiders_shares(member, voter.partners, genre, ballots.map(it => it.cast_at))

    // Otherwise a few early reviews by outsiders would be expected to get a vote over and over.
    // A vote that isn't due yet may lower this limit, but raising it would add to the total.
    latest = min(shares[last_due], shares[shares.size - 1])
    for i, ballot in ballots {
      if is_due(ballot, activity.now) { voter.expected += min(shares[i], latest) }
    }
  }

  habits
}

// When the reviews came to their genres, by being written or moved there.
type Shelves {
  in_genre: Map<Size, List<Moment>> = Map(),         // by genre, sorted
  written: Map<(Size, Size), List<Moment>> = Map(),  // by reviewer and genre

  // Those that have a spent ballot, with their reviewers, by its voter and genre.
  spent_on: Map<(Size, Size), List<(Size, Moment)>> = Map(),
}

fn Shelves.new(activity: Activity) -> Shelves {
  var shelves = Shelves {}
  for post in activity.posts {
    shelves.in_genre.get_or_insert(post.genre, []).push(post.in_genre_since())
    shelves.written.get_or_insert((post.reviewer, post.genre), []).push(post.in_genre_since())
  }

  for _, edit times in shelves.in_genre { times.sort() }
  for ballot in activity.spent {
    review = (ballot.reviewer, activity.posts[ballot.post].in_genre_since())
    shelves.spent_on.get_or_insert((ballot.voter, ballot.genre), []).push(review)
  }

  shelves
}

// Returns outsiders' share of the genre's reviews at each of the times. It leaves out those that
// the member couldn't have passed over: any that came later, or that they had voted on long before.
fn Shelves.outsiders_shares(
  self,
  member: Size,
  partners: Set<Size>,
  genre: Size,
  times: [Moment],
) -> List<Int> {
  by_partners = partners.keys().flat_map(partner => @written.get((partner, genre)) else []).sorted()
  var closed: List<Moment> = @written.get((member, genre)) else []
  for (reviewer, posted_at) in @spent_on.get((member, genre)) else [] {
    if not partners.has(reviewer) { closed.push(posted_at) }
  }

  closed.sort()
  times.map(at => {
    by_others = count_through(@in_genre[genre], at) - count_through(closed, at)
    by_outsiders = by_others - count_through(by_partners, at)
    if by_outsiders == 0 { 0 } else { by_outsiders * scale / by_others }
  })
}
