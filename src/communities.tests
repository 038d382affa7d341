// A made-up community with no server, which the tests of the searches and the groups share.
import random
import ./activity { Activity }
import ./findings { Finding }
import ./library { Genre, Library, Opinion, add_sample_review }
import ./pile_ons
import ./recent
import ./rings

pub const trio: [Str] = ["ann", "bo", "cy"]
pub const five: [Str] = ["a", "b", "c", "d", "e"]

pub fn hour(n: Int) -> Moment { Moment.epoch() + 1h * n }

// When a community is searched, unless a test says. A vote at hour 0 is just recent enough.
pub const day_90 = hour(24 * 90)

// Picks a number under `n`, with the low ones far likelier.
pub fn skewed(edit rng: random.Rng, n: Int) -> Int { rng.below(rng.below(n) + 1) }

// A member's reviews are "ann/0", "ann/1" and so on. Each has a book of its own, with the same id.
pub data Community { library: Library = Library() }

// ## What its members do

pub fn Community.write(
  edit self,
  members: [Str],
  count: Int,
  genre: Genre = "fantasy",
  at: Moment = Moment.epoch(),
) {
  for member in members {
    written = @library.reviews.count_by(it => it.reviewer, member)
    for i in 0..count {
      add_sample_review(edit @library, "{member}/{written + i}", member, genre, at)
    }
  }
}

// Adds reviewers named "fantasy0", "fantasy1" and so on, who have one review each.
pub fn Community.add_strangers(edit self, count: Int, genre: Genre = "fantasy") {
  for i in 0..count { @write(["{genre}{i}"], 1, genre) }
}

pub fn Community.vote(
  edit self,
  voters: [Str],
  review: Str,
  at: Moment,
  opinion: Opinion = :helpful,
) {
  for voter in voters { @library.cast_vote(review, voter, opinion, at) }
}

// Each member votes for each other's reviews numbered `from` up to `to`, a round each day.
pub fn Community.trade(edit self, members: [Str], from: Int, to: Int) {
  for i in from..to {
    for member in members {
      @vote(members.filter(it => it != member), "{member}/{i}", hour(24 * i))
    }
  }
}

// Ann and Bo vote for each other's reviews numbered `from` up to `to`, all at once.
pub fn Community.swap(edit self, from: Int, to: Int, at: Moment) {
  for i in from..to {
    @vote(["ann"], "bo/{i}", at)
    @vote(["bo"], "ann/{i}", at)
  }
}

// ## What the searches find

pub fn Community.activity(self, now: Moment = day_90) -> Activity {
  recent.activity_at(@library, now)
}

pub fn Community.findings(self, now: Moment = day_90) -> List<Finding> {
  activity = @activity(now)
  rings.find(activity) + pile_ons.find(activity)
}

// Describes each finding by its members, as in "ann bo".
pub fn names_in(findings: [Finding]) -> List<Text> {
  findings.map(finding => finding.members.keys().sorted().join(" ")).sorted()
}

pub fn Community.found(self) -> List<Text> { names_in(@findings()) }

pub fn Community.rings(self, now: Moment = day_90) -> List<Text> {
  names_in(rings.find(@activity(now)))
}

pub fn Community.pile_ons(self, now: Moment = day_90) -> List<Text> {
  names_in(pile_ons.find(@activity(now)))
}
