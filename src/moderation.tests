import server/scenarios { anonymous }
import ./scenes {
  Site, column, id_of, join, join_many, run_scan, send_verdict, sign_up, site_with_trio, trade,
  vote, vote_all, with_server,
}

with scenarios

test "a moderator sees who is in a ring, why, and which votes are discounted" {
  with_server(() => {
    (site, trio, _) = site_with_trio()
    path = site.catch_ring(trio)
    group = site.root.get(path)
    expect group.text_at("pattern") == "ring" and group.text_at("status") == "suspected"
    expect group.int_at("size") == 3 and group.int_at("vote_weight") == 333

    suspects = site.root.get("{path}/members")
    expect column(suspects, "members", "member.name").sorted() == ["ann", "bob", "cyd"]
    expect suspects.json_at("members.0.evidence")
      == `{"votes_examined":8,"to_outsiders":0,"partners":2,"expected_to_outsiders":5}`

    expect trio[1].client.delete("/reviews/{trio[0].reviews[0]}/vote").status() == 204
    first = site.root.get("{path}/votes?limit=20")
    expect column(first, "votes", "is_standing").count(it => it == "false") == 1
    expect site.root.get("{path}/votes?from={first.text_at("next")}").int_at("votes.size") == 4
  })
}

test "a moderator sees a pile-on and its target" {
  with_server(() => {
    (site, _, honest_review) = site_with_trio()
    for i in 0..5 { _ = vote(sign_up("mob{i}"), honest_review, "unhelpful") }
    run_scan(site.root)
    groups = site.root.get("/moderation/groups")
    expect column(groups, "groups", "pattern") == ["pile_on"]
    expect groups.text_at("groups.0.target.name") == "hal"
    expect groups.text_at("groups.0.opinion") == "unhelpful"
  })
}

test "nobody else sees a group, or can tell whether there is one" {
  with_server(() => {
    (site, trio, _) = site_with_trio()
    for group in [site.catch_ring(trio), "/moderation/groups/missing"] {
      for path in ["/moderation/groups", "{group}", "{group}/members", "{group}/votes"] {
        expect anonymous().get(path).status() == 401 and trio[0].client.get(path).status() == 403
      }
    }

    for part in ["", "/members", "/votes"] {
      expect site.root.get("/moderation/groups/missing{part}").status() == 404
    }
  })
}

test "a moderator sees each vote on a review, with its present weight and any group" {
  with_server(() => {
    (site, trio, _) = site_with_trio()
    (group, review) = (site.catch_ring(trio), trio[0].reviews[0])
    path = "/moderation/reviews/{review}/votes"
    join("dee").vote([review], "unhelpful")

    votes = site.root.get(path)
    expect column(votes, "votes", "voter.name") == ["bob", "cyd", "dee"]
    expect column(votes, "votes", "reviewer.name") == ["ann", "ann", "ann"]
    expect column(votes, "votes", "opinion") == ["helpful", "helpful", "unhelpful"]
    expect column(votes, "votes", "weight") == ["333", "333", "1000"]
    expect votes.text_at("votes.0.review_id") == review
      and votes.is_time_near("votes.2.cast_at", 0s)
    expect group == "/moderation/groups/{votes.text_at("votes.0.group_id")}"
    expect not votes.json_at("votes.2").contains("group_id")

    _ = send_verdict(site.root, group, "confirm", 1)
    _ = vote(trio[2].client, review, "unhelpful")
    first = site.root.get("{path}?limit=2")
    expect column(first, "votes", "weight") == ["0", "1000"]
    rest = site.root.get("{path}?from={first.text_at("next")}")
    expect column(rest, "votes", "voter.name") == ["dee"] and not rest.contains("next")
  })
}

test "a member's list has only their standing votes" {
  with_server(() => {
    (site, trio, _) = site_with_trio()
    trade(trio)
    (path, anns, cyds) =
      ("/moderation/members/{trio[1].id}/votes", trio[0].reviews, trio[2].reviews)
    expect trio[1].client.delete("/reviews/{anns[0]}/vote").status() == 204
    expect trio[2].client.delete("/reviews/{cyds[0]}").status() == 204

    first = site.root.get("{path}?limit=4")
    rest = site.root.get("{path}?from={first.text_at("next")}")
    expect column(first, "votes", "review_id") == anns[1..] + cyds[1..2]
    expect column(rest, "votes", "review_id") == cyds[2..]

    expect trio[1].client.delete("/me").status() == 204
    for missing in [
      path,
      "/moderation/members/missing/votes",
      "/moderation/reviews/{cyds[0]}/votes",
    ] {
      expect site.root.get(missing).status() == 404
    }
  })
}

test "neither list is for members, or shows a moderator the votes on their own reviews" {
  with_server(() => {
    (site, trio, honest_review) = site_with_trio()
    (ann, hers, other) = (trio[0].client, trio[0].reviews[0], honest_review)
    for review in [hers, other] { _ = vote(trio[1].client, review) }
    (on_hers, by_bob) =
      ("/moderation/reviews/{hers}/votes", "/moderation/members/{id_of("bob")}/votes")
    for path in [on_hers, by_bob, "/moderation/reviews/{other}/votes"] {
      expect anonymous().get(path).status() == 401 and ann.get(path).status() == 403
    }

    expect site.root.put("/moderators/{id_of("ann")}", "").status() == 204
    expect ann.get(on_hers).status() == 403
    expect column(site.root.get(by_bob), "votes", "review_id") == [other, hers]

    // Nor does a next page hint at one.
    shown = ann.get("{by_bob}?limit=1")
    expect column(shown, "votes", "review_id") == [other] and not shown.contains("next")
  })
}

test "a moderator who is a group's target sees its votes on her review, but can't decide on it" {
  with_server(() => {
    site = Site()
    ann = join("ann", site.books)
    site.appoint(ann)
    vote_all(join_many("f", 5), ann.reviews)
    expect site.scan() == ["pile_on: f0 f1 f2 f3 f4"]

    group = site.suspected()[0]
    listed = column(ann.client.get("/moderation/groups"), "groups", "id")
    expect listed == [ann.client.get(group).text_at("id")]
    expect column(ann.client.get("{group}/votes"), "votes", "voter.name").sorted()
      == ["f0", "f1", "f2", "f3", "f4"]
    expect ann.client.get("/moderation/reviews/{ann.reviews[0]}/votes").status() == 403
    expect send_verdict(ann.client, group, "clear", 1).status() == 403
    expect site.scores(ann.reviews) == [1_000]
  })
}
