import server/scenarios { anonymous }
import ./scenes { Town, column, id_of, log_in, run_scan, send_verdict, sign_up, vote, with_server }

with scenarios

test "a moderator sees who is in a ring, why, and which votes are discounted" {
  with_server(() => {
    town = Town()
    path = town.catch_ring()
    group = town.root.get(path)
    expect group.text_at("pattern") == "ring" and group.text_at("status") == "suspected"
    expect group.int_at("size") == 3 and group.int_at("vote_weight") == 333

    suspects = town.root.get("{path}/members")
    expect column(suspects, "members", "member.name").sorted() == ["ann", "bo", "cy"]
    expect suspects.json_at("members.0.evidence")
      == `{"votes_examined":8,"to_outsiders":0,"partners":2,"expected_to_outsiders":5}`

    expect town.ring[1].delete("/reviews/{town.ring_reviews[0]}/vote").status() == 204
    first = town.root.get("{path}/votes?limit=20")
    expect column(first, "votes", "is_standing").count(it => it == "false") == 1
    expect town.root.get("{path}/votes?from={first.text_at("next")}").int_at("votes.size") == 4
  })
}

test "a moderator sees a pile-on and its target" {
  with_server(() => {
    town = Town()
    for i in 0..5 { _ = vote(sign_up("mob{i}"), town.honest_review, "unhelpful") }
    run_scan(town.root)
    groups = town.root.get("/moderation/groups")
    expect column(groups, "groups", "pattern") == ["pile_on"]
    expect groups.text_at("groups.0.target.name") == "hal"
    expect groups.text_at("groups.0.opinion") == "unhelpful"
  })
}

test "nobody else sees a group, or can tell whether there is one" {
  with_server(() => {
    town = Town()
    for group in [town.catch_ring(), "/moderation/groups/missing"] {
      for path in ["/moderation/groups", "{group}", "{group}/members", "{group}/votes"] {
        expect anonymous().get(path).status() == 401 and town.ring[0].get(path).status() == 403
      }
    }

    for part in ["", "/members", "/votes"] {
      expect town.root.get("/moderation/groups/missing{part}").status() == 404
    }
  })
}

test "a moderator sees each vote on a review, with its present weight and any group" {
  with_server(() => {
    town = Town()
    (group, review) = (town.catch_ring(), town.ring_reviews[0])
    path = "/moderation/reviews/{review}/votes"
    _ = vote(log_in("hal"), review, "unhelpful")

    votes = town.root.get(path)
    expect column(votes, "votes", "voter.name") == ["bo", "cy", "hal"]
    expect column(votes, "votes", "reviewer.name") == ["ann", "ann", "ann"]
    expect column(votes, "votes", "opinion") == ["helpful", "helpful", "unhelpful"]
    expect column(votes, "votes", "weight") == ["333", "333", "1000"]
    expect votes.text_at("votes.0.review_id") == review
      and votes.is_time_near("votes.2.cast_at", 0s)
    expect group == "/moderation/groups/{votes.text_at("votes.0.group_id")}"
    expect not votes.json_at("votes.2").contains("group_id")

    _ = send_verdict(town.root, group, "confirm", 1)
    _ = vote(town.ring[2], review, "unhelpful")
    first = town.root.get("{path}?limit=2")
    expect column(first, "votes", "weight") == ["0", "1000"]
    rest = town.root.get("{path}?from={first.text_at("next")}")
    expect column(rest, "votes", "voter.name") == ["hal"] and not rest.contains("next")
  })
}

test "a member's list has only their standing votes" {
  with_server(() => {
    town = Town()
    town.trade()
    (path, reviews) = ("/moderation/members/{id_of("bo")}/votes", town.ring_reviews)
    expect town.ring[1].delete("/reviews/{reviews[0]}/vote").status() == 204
    expect town.ring[2].delete("/reviews/{reviews[2]}").status() == 204

    first = town.root.get("{path}?limit=4")
    rest = town.root.get("{path}?from={first.text_at("next")}")
    expect column(first, "votes", "review_id") == [3, 5, 6, 8].map(i => copy reviews[i])
    expect column(rest, "votes", "review_id") == [9, 11].map(i => copy reviews[i])

    expect town.ring[1].delete("/me").status() == 204
    for missing in [
      path,
      "/moderation/members/missing/votes",
      "/moderation/reviews/{reviews[2]}/votes",
    ] {
      expect town.root.get(missing).status() == 404
    }
  })
}

test "neither list is for members, or shows a moderator the votes on their own reviews" {
  with_server(() => {
    town = Town()
    (ann, hers, other) = (town.ring[0], town.ring_reviews[0], town.honest_review)
    for review in [hers, other] { _ = vote(town.ring[1], review) }
    (on_hers, by_bo) =
      ("/moderation/reviews/{hers}/votes", "/moderation/members/{id_of("bo")}/votes")
    for path in [on_hers, by_bo, "/moderation/reviews/{other}/votes"] {
      expect anonymous().get(path).status() == 401 and ann.get(path).status() == 403
    }

    expect town.root.put("/moderators/{id_of("ann")}", "").status() == 204
    expect ann.get(on_hers).status() == 403
    expect column(town.root.get(by_bo), "votes", "review_id") == [other, hers]

    // Nor does a next page hint at one.
    shown = ann.get("{by_bo}?limit=1")
    expect column(shown, "votes", "review_id") == [other] and not shown.contains("next")
  })
}
