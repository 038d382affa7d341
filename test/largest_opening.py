#!/usr/bin/env python3
"""Opens the largest group there can be: 200 members who vote for all of each other's reviews.

No scan finds them, since there are no outsiders. It needs what load.py does. Its argument is how many
reviews each of them writes.
"""
import multiprocessing
import sys
import tempfile

sys.dont_write_bytecode = True
from load import PASSWORD, call, connect, scan, start, timed, vote

MOST = 200


def join_and_review(name, books):
    member = call("POST", "/join", body={"name": name, "password": PASSWORD})
    review = {"rating": 3, "text": "Fine."}
    reviews = [call("POST", f"/books/{book}/reviews", member["token"], review, 201)["id"] for book in books]
    return member["id"], member["token"], reviews


def main(folder, reviews_each=1):
    server = start(folder)
    try:
        root = call("POST", "/login", body={"name": "root", "password": PASSWORD})["token"]
        book = {"title": "Emma", "author": "Jane Austen", "genre": "fantasy"}
        books = [call("POST", "/books", root, book, 201)["id"] for _ in range(reviews_each + 1)]
        with multiprocessing.get_context("fork").Pool(16, connect) as pool:
            members = pool.starmap(join_and_review, [(f"m{i}", books[1:]) for i in range(MOST)])
            work = [(token, [r for other, _, rs in members if other != id for r in rs]) for id, token, _ in members]
            votes = timed("voting", lambda: sum(pool.starmap(vote, work, chunksize=1)))

        connect()
        ids, (first_id, first_token, first_reviews) = [id for id, _, _ in members], members[0]
        new = {"pattern": "ring", "members": ids, "reason": "\U0001F4DA" * 1_000}  # JSON spells each in 12 bytes.
        one_more, _, _ = join_and_review("one-more", [])
        call("POST", "/moderation/groups", root, dict(new, members=ids + [one_more]), 400)
        group = timed("opening", lambda: call("POST", "/moderation/groups", root, new, 201))
        assert (group["size"], group["vote_weight"], group["reason"]) == (MOST, 5, new["reason"])
        path = "/moderation/groups/" + group["id"]

        timed(f"collecting {votes} votes", lambda: scan(root, votes))
        assert call("GET", "/moderation/groups", root)["groups"] == [group]
        assert call("GET", "/moderation/preview", root)["current"][0]["score"] == 995
        timed("the longest front page", lambda: call("GET", "/front-page?limit=200"))

        page = timed("everyone's evidence", lambda: call("GET", path + "/members?limit=200", root))
        evidence = {"votes_examined": votes // MOST, "to_outsiders": 0}
        assert [row["evidence"] for row in page["members"]] == [evidence] * MOST

        def weights(of):
            page = timed(f"a page from {of.split('/')[0]}", lambda: call("GET", f"/moderation/{of}/votes?limit=200", root))
            return {(row["weight"], row["group_id"]) for row in page["votes"]}

        assert weights(f"reviews/{first_reviews[0]}") == weights(f"members/{first_id}") == {(5, group["id"])}

        timed("confirming", lambda: call("POST", path + "/confirm", root, {"revision": 1}, 204))
        latest = call("POST", f"/books/{books[0]}/reviews", first_token, {"rating": 3, "text": "Fine."}, 201)["id"]
        timed("199 more votes", lambda: [vote(token, [latest]) for _, token, _ in members[1:]])
        assert weights(f"reviews/{latest}") == {(0, group["id"])}
        timed("a later scan", lambda: scan(root, votes + MOST - 1))
    finally:
        server.kill()


with tempfile.TemporaryDirectory() as temporary:
    main(temporary, *map(int, sys.argv[1:]))
