import server/scenarios { anonymous }
import ./scenes { Town, column, run_scan, sign_up, vote, with_server }

with scenarios

test "a moderator sees who is in a ring, why, and which votes are discounted" {
  with_server(() => {
    town = Town()
    path = town.catch_ring()
    group = town.root.get(path)
    expect group.text_at("pattern") == "ring" and group.text_at("status") == "suspected"
    expect group.int_at("size") == 3 and group.int_at("vote_weight") == 333

    suspects = town.root.get("{path}/members")
    expect column(suspects, "members", "member.name").sorted() == ["ann", "bo", "cy"]
    expect suspects.json_at("members.0.evidence")
      == `{"votes_examined":8,"to_outsiders":0,"partners":2,"expected_to_outsiders":5}`

    expect town.ring[1].delete("/reviews/{town.ring_reviews[0]}/vote").status() == 204
    first = town.root.get("{path}/votes?limit=20")
    expect column(first, "votes", "is_standing").count(it => it == "false") == 1
    expect town.root.get("{path}/votes?from={first.text_at("next")}").int_at("votes.size") == 4
  })
}

test "a moderator sees a pile-on and its target" {
  with_server(() => {
    town = Town()
    for i in 0..5 { _ = vote(sign_up("mob{i}"), town.honest_review, "unhelpful") }
    run_scan(town.root)
    groups = town.root.get("/moderation/groups")
    expect column(groups, "groups", "pattern") == ["pile_on"]
    expect groups.text_at("groups.0.target.name") == "hal"
    expect groups.text_at("groups.0.opinion") == "unhelpful"
  })
}

test "nobody else sees a group, or can tell whether there is one" {
  with_server(() => {
    town = Town()
    for group in [town.catch_ring(), "/moderation/groups/missing"] {
      for path in ["/moderation/groups", "{group}", "{group}/members", "{group}/votes"] {
        expect anonymous().get(path).status() == 401 and town.ring[0].get(path).status() == 403
      }
    }

    for part in ["", "/members", "/votes"] {
      expect town.root.get("/moderation/groups/missing{part}").status() == 404
    }
  })
}
