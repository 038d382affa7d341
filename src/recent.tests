import ./communities { Community, hour }

test "votes from the last 90 days are read, with the reviews that they're on" {
  var community = Community {}
  community.write(["ann"], 3)
  community.vote(["bo"], "ann/0", hour(1) - 1ms)
  community.vote(["cy"], "ann/1", hour(1))

  activity = activity_at(community.library, hour(24 * 90 + 1))
  expect activity.posts.map(post => copy post.id) == ["ann/1"]
  expect activity.members == ["ann", "cy"] and activity.ballots.size == 1
}
