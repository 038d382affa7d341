// Both searches, on a made-up community of ordinary members with cheats planted among them.
import random
import ./communities { Community, hour, skewed }
import ./library { Opinion }

const reviewers = 60
const reviews_each = 4
const readers = 200

// A few reviewers draw most of the votes, and a few members cast most of them. Votes come in the
// hours after a review is posted. Six poets also vote for all of each other's poetry at once.
fn ordinary(edit rng: random.Rng) -> Community {
  var community = Community {}
  for i in 0..reviewers { community.write(["m{i}"], reviews_each) }
  for _ in 0..3_000 {
    (reviewer, number) = (skewed(edit rng, reviewers), rng.below(reviews_each))
    voter = skewed(edit rng, reviewers + readers)
    opinion: Opinion = if rng.below(10) == 0 { :unhelpful } else { :helpful }
    at = hour(500 * number + 7 * reviewer) + 1m * skewed(edit rng, 24 * 60)
    if voter != reviewer {
      community.vote(["m{voter}"], "m{reviewer}/{number}", at, opinion)
    }
  }

  poets: [Str] = ["p0", "p1", "p2", "p3", "p4", "p5"]
  community.write(poets, 5, "poetry")
  community.add_strangers(2, "poetry")
  community.trade(poets, 0, 5)
  community
}

test "cheats are found, and ordinary members aren't" {
  set_time_limit(2m)
  var rng = random.new(u64(each(0..100)))
  var community = ordinary(edit rng)
  expect community.found().is_empty()

  ring: [Str] = ["r0", "r1", "r2", "r3"]
  community.write(ring, 4)
  community.trade(ring, 0, 4)
  for i in 0..3 { community.vote(ring, "m{i}/0", hour(100 * i)) }  // as cover

  // A repeated vote keeps its time, so these first withdraw any that they happen to have cast.
  brigade: [Str] = ["m1", "m2", "m3", "m4", "m5"]
  for i in 0..3 {
    for member in brigade { community.library.remove_vote("m59/{i}", member) }
    community.vote(brigade, "m59/{i}", hour(2_050 + i), :unhelpful)
  }

  community.vote(["s0", "s1", "s2", "s3", "s4", "s5"], "m30/0", hour(2_100))
  expect community.found() == ["m1 m2 m3 m4 m5", "r0 r1 r2 r3", "s0 s1 s2 s3 s4 s5"]
}
