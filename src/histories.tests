// Generated histories of a community, with no server. Every change has to pass `State.rules`, and
// what readers would see is compared with a plain model after every step.
import random
import server/saved_state { Tx }
import ./communities { Community, trio }
import ./cleanup { step_after_member, step_after_review }
import ./discount { Status }
import ./findings { Finding, Pattern }
import ./groups {
  Group, Groups, Verdict, force_opening, all_groups, all_marks, all_places, drop_mark, is_member,
}
import ./library { Opinion, VoteDetails, add_sample_review, move_book }
import ./ranking { score_in }
import ./reviews
import ./scans { scan_without_server }
import ./running_counts { RunningCounts, all_running_counts }
import ./state { State, end_change }

// These overlap, so that rings grow, merge and share members with pile-ons.
table Circle | members: [Str] {
  pair       | ["a", "b"]
  other_pair | ["c", "d"]
  trio       | ["a", "b", "c"]
  quartet    | ["a", "b", "c", "d"]
}

table Crowd  | members: [Str] {
  fans       | ["p", "q", "r", "s", "t"]
  more_fans  | ["t", "u", "v", "w", "x"]
  and_others | ["a", "b", "p", "q", "r"]
  courtiers  | ["j", "k", "l", "m", "n"]
}

type Actor = a | c | p | t | j | tess
type Target = tess | a
type Section = fantasy | poetry | drama

// How far back an opened group reaches.
table Reach   | span: Duration {
  none_back   | 0h
  two_steps   | 5h
  all_the_way | 24h * 90
}

type Position = Int where 0 <= it <= 3

type Step =
  | trade(Circle)
  | pile_on(Crowd, Target, Opinion)
  | court_tess   // The courtiers trade with her and vote for nobody else, which fits both patterns.
  | nod(Circle)  // The others vote for one new review by the first, which is no pattern.
  | open_ring(Circle, Reach)
  | open_pile_on(Crowd, Target, Opinion, Reach)
  | vote(Actor, Target, Opinion)
  | withdraw(Actor, Target)
  | delete_review(Target)
  | correct(Target, Section)  // each book that they've reviewed, even if that review has gone
  | leave(Actor)
  | clean_up
  | decide(Position, Verdict)  // on the group at this position, oldest first
  | months_pass
  | idle

// A step, and whether a scan follows it.
data Round { step: Step, skips_scan: Bool = false }

// A review, its voter and their opinion.
type ModelVote = (Text, Text, Opinion)

fn key_of(vote: VoteDetails) -> ModelVote { (vote.review, vote.voter, vote.opinion) }

type History {
  state: State,
  now: Moment = Moment.epoch(),
  written: Map<Text, Int> = Map(),  // by member
  departed: List<Text> = [],
  overlooked: Set<ModelVote> = Set(),  // No group gets these votes.

  // The model, which is each live review's votes, by voter.
  votes: Map<Text, Map<Text, Opinion>> = Map(),
  cast_at: Map<ModelVote, Moment> = Map(),
  moved_to: Map<Text, Section> = Map(),  // by review. The others are still fantasy.
}

fn History.new() -> History {
  var community = Community {}
  community.add_strangers(60)
  votes = Map.of(community.library.reviews.all().keys(), id => (copy id, Map<Text, Opinion>()))
  var state = State { library: community.library }
  state.running_counts.fill(state.library, state.groups, state.library.reviews.all().keys())
  History { state, votes }
}

// Everyone has a moderator's role here, since each sample review adds a book.
fn History.change(edit self, by: Str, make_edit: fn(edit State, edit Tx)) {
  @now += 1ms
  before = copy @state
  var tx = saved_state.fake_tx(by, @now, role: 1)
  make_edit(edit @state, edit tx)
  saved_state.run_rules(before, @state, edit tx)
  expect tx.broken_rule is none
  end_change(before, edit @state)
  @pass_over(before.groups)
}

// Frees any overlooked vote that a group has just taken, which the rules wouldn't allow.
fn History.pass_over(edit self, before: Groups) {
  for (review, voter) in @state.groups.changed_marks(before) {
    for opinion in Opinion.all.filter(it => @overlooked.has((review, voter, it))) {
      drop_mark(edit @state.groups, VoteDetails {
        review,
        reviewer: "",
        voter,
        opinion,
        cast_at: @now,
      })

      @state.running_counts.fill(@state.library, @state.groups, [review])
    }
  }
}

// Returns the new reviews' ids, which are "a/0", "a/1" and so on.
fn History.write(edit self, member: Str, count: Int) -> List<Text> {
  if @departed.has(member) { return [] }
  first = @written.get(member) else 0
  @written[member] = first + count
  ids = List.filled_by(count, i => "{member}/{first + i}")
  @change(member, (state, _) => for id in ids { add_sample_review(edit state.library, id, member) })
  for id in ids { @votes[id] = Map() }
  ids
}

fn History.vote(edit self, voter: Str, reviews: [Text], opinion: Opinion = :helpful) {
  if @departed.has(voter) { return }
  ids = reviews.filter(id => @votes.has(id) and not id.starts_with("{voter}/"))
  before = copy @state.groups
  @change(
    voter,
    (state, tx) => for id in ids { state.library.cast_vote(id, voter, opinion, tx.now) },
  )

  for id in ids {
    key: ModelVote = (id, voter, opinion)
    var expected = before.owner(id, voter, opinion)
    if @votes[id].get(voter) != opinion {
      @cast_at[key] = @now
      expected = expected else oldest_covering(before, key, group => group.status is :confirmed)
    }

    @votes[id][voter] = opinion
    if not @overlooked.has(key) { expect @state.groups.owner(id, voter, opinion) == expected }
  }
}

// The oldest group that covers the vote, as README.md has it, and that passes the test.
fn oldest_covering(groups: Groups, vote: ModelVote, passes: fn(Group) -> Bool) -> Text? {
  (review, voter, opinion) = vote
  reviewer = review.cut('/').0
  for (id, group) in all_groups(groups) {
    is_aimed = match group.pattern {
      :ring => opinion is :helpful and is_member(groups, id, reviewer)
      :pile_on(target, way) => target == reviewer and way == opinion
    }

    if is_aimed and is_member(groups, id, voter) and passes(group) { return id }
  }

  none
}

// The group that a scan has to give a free vote to, whether or not it's in a pattern.
fn History.owed_to(self, groups: Groups, vote: ModelVote, scanned_at: Moment) -> Text? {
  cast_at = @cast_at[vote]
  if scanned_at - cast_at > 24h * 90 { return none }
  oldest_covering(groups, vote, it => it.status is :confirmed and since_of(it) <= cast_at)
    else oldest_covering(groups, vote, it => {
      it.opening is not none and it.status is :suspected and since_of(it) <= cast_at
    })
}

fn since_of(group: Group) -> Moment {
  if group.opening is some(opening) { opening.since } else { group.found_at }
}

fn History.open(edit self, pattern: Pattern, members: [Str], reach: Reach) {
  named = members.filter(
    it => not @departed.has(it) and not (pattern is :pile_on(target, _) and target == it)
  )
  if named.size < 2 { return }
  @change("mo", (state, tx) => {
    force_opening(edit state.groups, edit tx, "mo", pattern, named, tx.now - reach.span)
  })
}

fn History.clean_up(edit self) {
  for member in copy @departed {
    var has_more = true
    while has_more {
      @change(member, (state, tx) => has_more = step_after_member(edit state, edit tx))
    }

    @votes.retain((id, _) => not id.starts_with("{member}/"))
    for _, edit voters in @votes { _ = voters.swap_remove(member) }
  }

  for id in @state.library.tallies.all().keys().filter(id => not @votes.has(id)) {
    while @state.library.tallies.has(id) {
      @change("", (state, tx) => step_after_review(edit state, edit tx, id))
    }
  }
}

fn History.take_step(edit self, step: Step) {
  // Each step starts on the hour, so that two histories' votes are cast at the same times.
  @now = Moment.epoch() + 1h * (@now.seconds() / 3_600 + 2)
  match step {
    :trade(circle) => for member in circle.members {
      ids = @write(member, 8 / (circle.members.size - 1))
      for voter in circle.members { @vote(voter, ids) }
    }
    :pile_on(crowd, target, opinion) => {
      ids = @write(target.name, 3)
      for voter in crowd.members { @vote(voter, ids, opinion) }
    }
    :court_tess => {
      hers = @write("tess", 8)
      for courtier in Crowd.courtiers.members {
        @vote(courtier, hers)
        @vote("tess", @write(courtier, 3))
      }
    }
    :nod(circle) => {
      ids = @write(circle.members[0], 1)
      for voter in circle.members { @vote(voter, ids) }
    }
    :open_ring(circle, reach) => @open(:ring, circle.members, reach)
    :open_pile_on(crowd, target, opinion, reach) => {
      @open(:pile_on(target.name, opinion), crowd.members, reach)
    }
    :vote(member, target, opinion) => @vote(member.name, ["{target.name}/0"], opinion)
    :withdraw(member, target) => if not @departed.has(member.name) {
      id = "{target.name}/0"
      @change(member.name, (state, _) => state.library.remove_vote(id, member.name))
      if edit @votes.get(id) is some(voters) { _ = voters.swap_remove(member.name) }
    }
    :delete_review(target) => if @votes.swap_remove("{target.name}/0") is not none {
      @change(target.name, (state, tx) => {
        state.library.remove_review("{target.name}/0", target.name, tx.now)
      })
    }
    :correct(target, section) => {
      books = @state.library.books.all().with_prefix("{target.name}/").keys()
      @change("mo", (state, _) => {
        for id in books { move_book(edit state.library, id, section.name) }
      })

      for id in books { @moved_to[id] = section }
    }
    :leave(member) => @departed.push_unique(member.name)
    :clean_up => @clean_up()
    :decide(position, verdict) => if all_groups(@state.groups).get(position) is some((id, group)) {
      @change("mo", (state, tx) => state.groups.decide(tx, id, verdict, group.revision))
    }
    :months_pass => @now += 24h * 91
    :idle => {}
  }
}

fn History.play(edit self, round: Round) {
  @take_step(round.step)
  if not round.skips_scan { @scan() }
}

// At this size a trio's 24 votes take two changes, and a pile-on's 20 rows share one with the next
// finding.
const batch_size = 22

// `ignores` is a pattern that this scan isn't to record.
fn History.scan(edit self, ignores: Pattern? = none) {
  (started_at, before) = (@now, copy @state)
  (departed, overlooked) = (copy @departed, copy @overlooked)
  (findings, _) = scan_without_server(
    before,
    started_at,
    batch_size,
    departed,
    found => {
      found.retain(finding => finding.pattern != ignores)
      for edit finding in found {
        finding.votes.retain(vote => not overlooked.has(key_of(vote)))
      }
    },
    make_edit => @change("", make_edit),
  )

  if @overlooked.is_empty() { @check_scan(before.groups, findings, started_at) }
}

// A vote stays in its group. A free one goes where it's owed, or else stays free unless it's found.
fn History.check_scan(self, before: Groups, findings: [Finding], started_at: Moment) {
  found = Set.of(findings.flat_map(finding => finding.votes.map(vote => key_of(vote))))
  for id, voters in @votes {
    for voter, opinion in voters {
      key: ModelVote = (id, voter, opinion)
      expected = before.owner(id, voter, opinion) else @owed_to(before, key, started_at)
      if expected is not none or not found.has(key) {
        expect @state.groups.owner(id, voter, opinion) == expected
      }
    }
  }
}

// Each live review's score as README.md has it, from the model's votes and the stored marks.
fn History.plain_scores(self) -> Map<Text, Int> {
  groups = Map.of_pairs(all_groups(@state.groups))
  owners = Map.of(all_marks(@state.groups), mark => (key_of(mark.vote), copy mark.group))
  Map.of_pairs(@votes.map((id, voters) => {
    var score = 0
    for voter, opinion in voters {
      var weight = 1_000
      if owners.get((id, voter, opinion)) is some(owner) {
        if groups[owner].status is :suspected { weight = 1_000 / groups[owner].size }
        if groups[owner].status is :confirmed { weight = 0 }
      }

      score += if opinion is :helpful { weight } else { -weight }
    }

    (copy id, score)
  }))
}

fn History.check_against_model(self) {
  scores = @plain_scores()
  for id, voters in @votes {
    view = reviews.view(@state.library, id)
    expect view.helpful == voters.count((_, opinion) => opinion is :helpful)
    expect view.unhelpful == voters.count((_, opinion) => opinion is :unhelpful)
    expect score_in(@state, id) == scores[id]
  }

  best_first = scores.keys().sorted_by(id => (scores[id], id[..])).reversed()
  for limit in [1, 5, 1_000] {
    expect ranking.order(@state, :everything, limit) == best_first.first_items(limit)
  }

  for section in Section.all {
    in_genre = best_first.filter(id => (@moved_to.get(id) else :fantasy) == section)
    expect ranking.order(@state, :genre(section.name), 1_000) == in_genre
  }

  var restarted = RunningCounts()
  restarted.fill(@state.library, @state.groups, @state.library.reviews.all().keys())
  expect all_running_counts(restarted) == all_running_counts(@state.running_counts)
}

// Generated types lean toward short lists of the first cases, which seldom make groups overlap.
fn draw_rounds(seed: u64) -> List<Round> {
  var rng = random.new(seed)
  List.filled_by(18, _ => Round { step: draw_step(edit rng), skips_scan: rng.below(4) == 0 })
}

fn pick<T: Copy>(edit rng: random.Rng, choices: [T]) -> T { choices[rng.below(choices.size)] }

fn draw_step(edit rng: random.Rng) -> Step {
  (member, target) = (pick(edit rng, Actor.all), pick(edit rng, Target.all))
  opinion = pick(edit rng, Opinion.all)
  match rng.below(32) {
    0..=4 => :trade(pick(edit rng, Circle.all))
    5..=8 => :pile_on(pick(edit rng, Crowd.all), target, opinion)
    9 => :court_tess
    10 => :vote(member, target, opinion)
    11 => :withdraw(member, target)
    12 => :delete_review(target)
    13 => :leave(member)
    14 => :clean_up
    15 => :months_pass
    16..=18 => :decide(rng.below(4), :confirmed)
    19..=21 => :nod(pick(edit rng, Circle.all))
    22..=23 => :open_ring(pick(edit rng, Circle.all), pick(edit rng, Reach.all))
    24 => :open_pile_on(pick(edit rng, Crowd.all), target, opinion, pick(edit rng, Reach.all))
    25..=27 => :correct(target, pick(edit rng, Section.all))
    else => :decide(rng.below(4), :cleared)
  }
}

test "whatever happens, the counts, the scores and the order are those of a plain model" (
  seed: u64,
) {
  var history = History()
  for round in draw_rounds(seed) {
    history.play(round)
    history.check_against_model()
  }
}

// The size sets the discount, so it mustn't count anyone twice or forget someone who has left.
test "a group's size is the number of members that it has ever had" (seed: u64) {
  var history = History(), places = Set<(Text, Text)>()
  for round in draw_rounds(seed) {
    history.play(round)
    places.extend(all_places(history.state.groups))
    for (id, group) in all_groups(history.state.groups) {
      expect group.size == places.count(place => place.0 == id)
    }
  }
}

// ## Rule 4: a cleared group leaves no trace

fn History.scores(self) -> Map<Text, Int> {
  Map.of(@votes.keys(), id => (copy id, score_in(@state, id)))
}

// A history as it stood after one round.
data Snapshot { scores: Map<Text, Int>, statuses: List<Status> }

// Plays the rounds, and then again for each group with its votes passed over, so that it's never
// found or opened. The two have to have the same scores whenever it's cleared. Returns how many
// times that was.
fn compare_with_unsuspected(rounds: [Round]) -> Int {
  var history = History(), snapshots = List<Snapshot>(), votes_of = Map<Text, Set<ModelVote>>()
  for round in rounds {
    history.play(round)
    statuses = all_groups(history.state.groups).map(((_, group)) => group.status)
    snapshots.push(Snapshot { scores: history.scores(), statuses })
    for mark in all_marks(history.state.groups) {
      _ = votes_of.get_or_insert(mark.group, Set()).add(key_of(mark.vote))
    }
  }

  var comparisons = 0
  groups = all_groups(history.state.groups)
  for position, (id, group) in groups {
    if not snapshots.any(it => it.statuses.get(position) == :cleared) { continue }

    var unsuspected = History { ..History(), overlooked: votes_of.get(id) else Set() }
    first_seen = snapshots.find_where(it => it.statuses.size > position)
    for at, round in rounds {
      opens_it = group.opening is not none and at == first_seen
      unsuspected.play(
        if opens_it { Round { ..round, step: :idle } } else { without_group(round, position) }
      )
      if snapshots[at].statuses.get(position) == :cleared {
        expect unsuspected.scores() == snapshots[at].scores
        comparisons += 1
      }
    }

    expect all_groups(unsuspected.state.groups).size == groups.size - 1
  }

  comparisons
}

// The same round in a history that lacks the group at this position.
fn without_group(round: Round, missing: Int) -> Round {
  :decide(position, verdict) = round.step else return round
  if position < missing { return round }
  Round { ..round, step: if position == missing { :idle } else { :decide(position - 1, verdict) } }
}

test "a cleared group's history has the scores of one in which its votes were never found" (
  seed: u64,
) {
  _ = compare_with_unsuspected(draw_rounds(seed))
}

test "that holds through newcomers, leavers, mergers and overlapping groups" {
  steps = each<List<Step>>(
    // They carry on, a newcomer joins them, and that group is confirmed.
    [:trade(:trio), :decide(0, :cleared), :trade(:trio), :trade(:quartet), :decide(1, :confirmed)],

    // One leaves while they're suspected, and the rest carry on once the evidence is old.
    [:trade(:trio), :leave(:c), :clean_up, :decide(0, :cleared), :months_pass, :trade(:pair)],

    // Two rings merge, and each is cleared in turn while the other is confirmed.
    [
      :trade(:pair),
      :trade(:other_pair),
      :trade(:quartet),
      :decide(0, :cleared),
      :decide(1, :confirmed),
      :trade(:quartet),
      :decide(1, :cleared),
      :decide(0, :confirmed),
      :trade(:quartet),
    ],

    // A ring's votes fit a pile-on too, which gains members after the ring is cleared.
    [
      :court_tess,
      :decide(0, :cleared),
      :pile_on(:courtiers, :tess, :helpful),
      :pile_on(:fans, :tess, :helpful),
    ],

    // An opened ring is confirmed and cleared, with another beside it, and they're then found.
    [
      :nod(:trio),
      :open_ring(:pair, :all_the_way),
      :open_ring(:trio, :none_back),
      :decide(0, :confirmed),
      :nod(:trio),
      :decide(0, :cleared),
      :nod(:trio),
      :trade(:quartet),
    ],

    // A cleared pile-on strikes again, and then with others.
    [
      :pile_on(:fans, :a, :unhelpful),
      :decide(0, :cleared),
      :pile_on(:fans, :a, :unhelpful),
      :pile_on(:more_fans, :a, :unhelpful),
    ],
  )

  expect compare_with_unsuspected(steps.map(step => Round { step })) >= 3
}

test "once every group is cleared, the scores are those of a history with no groups" (seed: u64) {
  var history = History(), unscanned = History()
  for round in draw_rounds(seed) {
    history.play(round)
    if round.step is not (:open_ring(_, _) | :open_pile_on(_, _, _, _)) {
      unscanned.take_step(round.step)
    }
  }

  for (id, group) in all_groups(history.state.groups) {
    history.change("mo", (state, tx) => state.groups.decide(tx, id, :cleared, group.revision))
  }

  expect history.scores() == unscanned.scores()
}

// The comparison above takes a group's votes as given, so it would miss a new group of the same
// people. An opened group's clearing excuses nobody, and a moderator may open one whatever was
// cleared.
test "a cleared group isn't suspected again for carrying on" (seed: u64) {
  var history = History()
  for round in draw_rounds(seed) {
    history.take_step(round.step)
    before = copy history.state.groups
    if not round.skips_scan { history.scan() }

    groups = Map.of_pairs(all_groups(history.state.groups))
    known = Set.of(all_marks(before).map(mark => key_of(mark.vote)))
    for mark in all_marks(history.state.groups).filter(it => not known.has(key_of(it.vote))) {
      is_excused = groups.any((id, group) => {
        group.status is :cleared
          and group.opening is none
          and group.pattern == groups[mark.group].pattern
          and is_member(before, id, mark.vote.voter)
          and (group.pattern is not :ring or is_member(before, id, mark.vote.reviewer))
      })

      owner = groups[mark.group]
      expect not (is_excused and owner.status is :suspected and owner.opening is none)
    }
  }
}

// This is where rule 4 stops. It's about the group's votes, and not just about the one suspicion.
test "a cleared vote counts in full, even if a pile-on would have had it but for the ring" {
  var history = History()
  history.take_step(:court_tess)
  for fan in Crowd.fans.members { history.vote(fan, ["tess/0"]) }
  var without_ring = copy history

  history.scan()
  found = all_groups(history.state.groups).map(((_, group)) => (group.pattern, Int(group.size)))
  expect found == [(:ring, 6), (:pile_on("tess", :helpful), 10)]
  history.take_step(:decide(0, :cleared))
  history.scan()
  expect history.scores()["tess/0"] == 5 * 1_000 + 5 * 100

  without_ring.scan(ignores: :ring)
  expect without_ring.scores()["tess/0"] == 10 * 100
}

test "a clearing doesn't shelter new votes from a confirmed group of the other pattern" {
  var history = History()
  history.take_step(:court_tess)
  for fan in Crowd.fans.members { history.vote(fan, ["tess/0"]) }
  history.scan()  // This finds a ring of 6 and then a pile-on of 10, which both have the courtiers.

  confirmed = each(0, 1)
  history.take_step(:decide(confirmed, :confirmed))
  history.take_step(:decide(1 - confirmed, :cleared))
  history.play(Round { step: :pile_on(:courtiers, :tess, :helpful) })
  expect history.scores()["tess/8"] == 0
}
