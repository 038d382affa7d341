import ./library { Genre, add_sample_review }

// A made-up community, for the searches' tests. A member's reviews are "ann/0", "ann/1" and so on.
pub data Community { library: Library = Library() }

pub fn hour(n: Int) -> Moment { Moment.epoch() + 1h * n }

pub fn Community.write(
  edit self,
  members: [Str],
  count: Int,
  genre: Genre = "fantasy",
  at: Moment = Moment.epoch(),
) {
  for member in members {
    written = @library.reviews.count_by(it => it.reviewer, member)
    for i in 0..count {
      add_sample_review(edit @library, "{member}/{written + i}", member, genre, at)
    }
  }
}

// Adds reviewers named "fantasy0", "fantasy1" and so on, who have one review each.
pub fn Community.add_strangers(edit self, count: Int, genre: Genre = "fantasy") {
  for i in 0..count { @write(["{genre}{i}"], 1, genre) }
}

pub fn Community.vote(
  edit self,
  voters: [Str],
  review: Str,
  at: Moment,
  opinion: Opinion = :helpful,
) {
  for voter in voters { @library.cast_vote(review, voter, opinion, at) }
}

// Each member votes for each other's reviews numbered `from` up to `to`, a round each day.
pub fn Community.trade(edit self, members: [Str], from: Int, to: Int) {
  for i in from..to {
    for member in members {
      @vote(members.filter(it => it != member), "{member}/{i}", hour(24 * i))
    }
  }
}

pub fn Community.activity(self) -> Activity { recent(@library, hour(24 * 90)) }

pub fn names_in(findings: [Finding]) -> List<Text> {
  findings.map(finding => finding.members.keys().sorted().join(" ")).sorted()
}

test "votes from the last 90 days are read, with the reviews that they're on" {
  var community = Community {}
  community.write(["ann"], 3)
  community.vote(["bo"], "ann/0", hour(1) - 1ms)
  community.vote(["cy"], "ann/1", hour(1))

  activity = recent(community.library, hour(24 * 90 + 1))
  expect activity.posts.map(post => copy post.id) == ["ann/1"]
  expect activity.members == ["ann", "cy"] and activity.ballots.size == 1
}

test "both ends of a span of time count" {
  expect count_between([hour(0), hour(1), hour(1), hour(2), hour(3)], hour(1), hour(2)) == 3
  expect count_between([], hour(1), hour(2)) == 0
}
