import random
import ./communities { Community, five, hour, names_in }

// Tess has four reviews, in a genre with 30 other reviewers.
fn large_genre() -> Community {
  var community = Community {}
  community.add_strangers(30)
  community.write(["tess"], 4)
  community
}

// Gives these members ten ordinary votes each, at times of their own.
fn make_regulars(edit community: Community, members: [Str]) {
  for at, member in members {
    for i in 0..10 { community.vote([member], "fantasy{i}/0", hour(500 + 2 * at)) }
  }
}

test "five accounts that only vote on one reviewer are a pile-on, whichever way they vote" {
  var community = large_genre()
  opinion = each(Opinion.all)
  community.vote(five, "tess/0", hour(0), opinion)
  community.vote(["a"], "tess/1", hour(9), opinion)
  community.vote(["a"], "fantasy0/0", hour(9))
  community.vote(["latecomer"], "tess/0", hour(5), opinion)
  make_regulars(edit community, ["bystander"])
  community.vote(["bystander"], "tess/0", hour(0), opinion)

  findings = find(community.activity())
  expect names_in(findings) == ["a b c d e"]
  expect findings[0].pattern == :pile_on(target: "tess", opinion: opinion)
  expect findings[0].votes.size == 5 and findings[0].votes.all(vote => vote.review == "tess/0")
  expect findings[0].members["a"] == Evidence { votes_examined: 3, to_outsiders: 1 }
}

test "a crowd is five who agree, within an hour" {
  var community = large_genre()
  (delay, opinion) = (each(1h, 1h + 1ms), each(Opinion.all))
  community.vote(five[..4], "tess/0", hour(0))
  community.vote(five[4..], "tess/0", hour(0) + delay, opinion)
  expect community.pile_ons().size == if delay == 1h and opinion is :helpful { 1 } else { 0 }
}

test "each vote of a long pile-on is found once" {
  var community = large_genre()
  for i in 0..40 { community.vote(["{i}"], "tess/0", hour(0) + 5m * i) }
  expect find(community.activity()).map(finding => finding.votes.size) == [40]
}

test "a pile-on is still one as it slows down" {
  var community = large_genre()
  for i in 0..100 { community.vote(["{i}"], "tess/0", hour(0) + 2s * (i * i)) }
  expect find(community.activity()).map(finding => finding.votes.size) == [100]
}

test "a review that's popular with regulars may draw newcomers too" {
  var community = large_genre()
  regulars: [Str] = ["p", "q", "r", "s", "t", "u"]
  make_regulars(edit community, regulars)
  community.vote(five, "tess/0", hour(0))
  community.vote(regulars[..5], "tess/0", hour(0))
  expect community.pile_ons() == ["a b c d e"]
  community.vote(regulars, "tess/0", hour(0))
  expect community.pile_ons().is_empty()
}

test "regulars are a pile-on once they've voted down three reviews together, but fans aren't" {
  var community = large_genre()
  opinion = each(Opinion.all)
  make_regulars(edit community, five)
  for i in 0..2 { community.vote(five, "tess/{i}", hour(24 * i), opinion) }
  expect community.pile_ons().is_empty()
  community.vote(five, "tess/2", hour(48), opinion)
  sizes = find(community.activity()).map(finding => finding.votes.size)
  expect if opinion is :unhelpful { sizes == [15] } else { sizes.is_empty() }
}

test "crowds on one reviewer are separate groups unless they share a member" {
  var community = large_genre()
  community.vote(five, "tess/0", hour(0))
  community.vote(["p", "q", "r", "s", "t"], "tess/1", hour(0))
  expect community.pile_ons() == ["a b c d e", "p q r s t"]
  community.vote(["a"], "tess/1", hour(0))
  expect community.pile_ons() == ["a b c d e p q r s t"]
}

expect Community {}.pile_ons().is_empty()

// ## Crowds of any shape

// Up to four waves of votes in five hours, each of its own size and length.
fn draw_times(edit rng: random.Rng) -> List<Moment> {
  var times = List<Moment>()
  for _ in 0..=rng.below(4) {
    (start, minutes) = (hour(0) + 1m * rng.below(180), 1 + rng.below(120))
    for _ in 0..rng.below(20) { times.push(start + 1m * rng.below(minutes)) }
  }

  times
}

fn voters_found(community: Community) -> Set<Text> {
  Set.of(find(community.activity()).flat_map(finding => finding.members.keys()))
}

test "if only suspects vote, those who are among five in an hour are found, and no others" (
  seed: u64,
) {
  var rng = random.new(seed), community = large_genre()
  times = draw_times(edit rng)
  for i, at in times { community.vote(["{i}"], "tess/0", at) }

  found = voters_found(community)
  crowded = times.filter(start => times.count(at => start <= at <= start + 1h) >= 5)
  for i, at in times {
    expect found.has("{i}") == crowded.any(start => start <= at <= start + 1h)
  }
}

test "whoever else votes, one more suspect never gives cover to the rest" (seed: u64) {
  var rng = random.new(seed), community = large_genre()
  for i, at in draw_times(edit rng).first_items(12) {
    community.vote(["regular{i}"], "fantasy0/0", hour(500 + 2 * i))
    community.vote(["regular{i}"], "tess/0", at)
  }

  var found = Set<Text>()
  for i, at in draw_times(edit rng) {
    community.vote(["{i}"], "tess/0", at)
    before = replace(edit found, voters_found(community))
    expect found.has_all(before)
  }
}
