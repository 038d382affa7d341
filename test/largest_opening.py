#!/usr/bin/env python3
"""Opens the largest group there can be: 200 members who vote for all of each other's reviews.

No scan finds them, since there are no outsiders. Its argument is how many reviews each of them writes.
"""
import sys

sys.dont_write_bytecode = True
from harness import add_members, add_review, call, run, timed, trade, vote

MOST = 200


def main(server, reviews_each=1):
    root = server.root
    books = server.add_books(reviews_each + 1)
    members = add_members("m", MOST, books[1:])
    votes = trade(members)

    ids, first = [member.id for member in members], members[0]
    new = {"pattern": "ring", "members": ids, "reason": "\U0001F4DA" * 1_000}  # JSON spells each in 12 bytes.
    [one_more] = add_members("one-more", 1)
    call("POST", "/moderation/groups", root, dict(new, members=ids + [one_more.id]), 400)
    group = timed("opening", lambda: call("POST", "/moderation/groups", root, new, 201))
    assert (group["size"], group["vote_weight"], group["reason"]) == (MOST, 5, new["reason"])
    path = "/moderation/groups/" + group["id"]

    timed(f"collecting {votes} votes", lambda: server.scan(votes))
    assert call("GET", "/moderation/groups", root)["groups"] == [group]
    assert call("GET", "/moderation/preview", root)["current"][0]["score"] == 995
    timed("the longest front page", lambda: call("GET", "/front-page?limit=200"))

    page = timed("everyone's evidence", lambda: call("GET", path + "/members?limit=200", root))
    evidence = {"votes_examined": votes // MOST, "to_outsiders": 0}
    assert [row["evidence"] for row in page["members"]] == [evidence] * MOST

    def weights(of):
        page = timed(f"a page from {of.split('/')[0]}", lambda: call("GET", f"/moderation/{of}/votes?limit=200", root))
        return {(row["weight"], row["group_id"]) for row in page["votes"]}

    assert weights(f"reviews/{first.reviews[0]}") == weights(f"members/{first.id}") == {(5, group["id"])}

    timed("confirming", lambda: call("POST", path + "/confirm", root, {"revision": 1}, 204))
    latest = add_review(first.token, books[0])
    timed("199 more votes", lambda: [vote(member.token, [latest]) for member in members[1:]])
    assert weights(f"reviews/{latest}") == {(0, group["id"])}
    timed("a later scan", lambda: server.scan(votes + MOST - 1))


run(main)
