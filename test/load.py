#!/usr/bin/env python3
"""Tries the built server for what a simulation can't show: real sockets and files, and size.

Its arguments are how many members there are, and how many reviews each writes. Every member votes on
a third of the reviews, apart from a ring of four who only vote for each other.
"""
import sys

sys.dont_write_bytecode = True
from harness import LONGEST_BOOK, add_members, call, reviews_by, run, timed, vote_in_parallel

RING = 4
LONGEST_REVIEW = {"rating": 5, "text": "\U0001F4DA" * 10_000}  # JSON spells each of these in 12 bytes.


def choices(voter, members):
    if voter < RING:
        return reviews_by(members[i] for i in range(RING) if i != voter)
    # The others sit in a circle and vote for the third who come after them, so nothing is mutual.
    chosen = [(voter + step) % len(members) for step in range(1, len(members) // 3 + 1)]
    return reviews_by(members[i] for i in chosen if i >= RING)


def main(server, member_count=40, reviews_each=10):
    root = server.root
    books = server.add_books(reviews_each, LONGEST_BOOK)
    members = add_members("m", member_count, books, first_review=LONGEST_REVIEW)
    votes = vote_in_parallel([(member.token, choices(i, members)) for i, member in enumerate(members)])

    timed(f"scanning {votes} votes", lambda: server.scan(votes))
    [group] = call("GET", "/moderation/groups", root)["groups"]
    path = "/moderation/groups/" + group["id"]
    names = [row["member"]["name"] for row in call("GET", path + "/members", root)["members"]]
    assert set(names) == {f"m{i}" for i in range(RING)}, names

    front = timed("the longest front page", lambda: call("GET", "/front-page?limit=200"))
    timed("a page of the longest reviews", lambda: call("GET", f"/books/{books[0]}/reviews?limit=200"))
    preview = timed("a preview", lambda: call("GET", path + "/preview?limit=200", root))

    server.kill_and_restart()
    assert call("GET", "/front-page?limit=200") == front
    call("POST", path + "/clear", root, {"revision": group["revision"]}, 204)
    assert call("GET", path + "/preview?limit=200", root)["current"] == preview["without_discount"]

    server.process.terminate()
    assert server.process.wait(30) == 0


run(main)
