#!/usr/bin/env python3
"""Times the front page beside a ring of 45, who vote for all of each other's reviews.

Its argument is how many reviews each of the ring writes.
"""
import statistics
import sys
import time

sys.dont_write_bytecode = True
from harness import add_members, call, listed, run, timed, trade, vote

RING = 45
OUTSIDERS = 24


def front_page():
    return listed("/front-page")


def check_speed(status):
    for path in ["/front-page", "/front-page?genre=fantasy", "/front-page?limit=200"]:
        times = []
        for _ in range(9):
            began = time.monotonic()
            call("GET", path)
            times.append(time.monotonic() - began)
        print(f"{path}, {status}: {statistics.median(times) * 1000:.1f} ms", flush=True)
        assert statistics.median(times) <= 0.050


def main(server, reviews_each=60):
    root = server.root
    books = server.add_books(reviews_each)
    outsiders = add_members("outsider", OUTSIDERS, books[:20])
    ring = add_members("ring", RING, books)
    author = {review: member.token for member in ring for review in member.reviews}
    votes = trade(ring)

    timed(f"scanning {votes} votes", lambda: server.scan(votes))
    [group] = call("GET", "/moderation/groups", root)["groups"]
    newest_first = sorted(author, reverse=True)
    newest, oldest = newest_first[0], newest_first[-1]

    def top_score():
        return call("GET", "/moderation/preview", root)["current"][0]["score"]

    def decide(action, revision):
        path = f"/moderation/groups/{group['id']}/{action}"
        timed(action, lambda: call("POST", path, root, {"revision": revision}, 204))

    assert front_page() == newest_first[:20] and top_score() == 968
    check_speed("suspected")

    friend = next(member.token for member in ring if member.token != author[newest])
    call("DELETE", f"/reviews/{newest}/vote", friend, status=204)
    assert front_page() == newest_first[1:21]
    vote(friend, [newest])
    assert front_page() == newest_first[:20]
    vote(outsiders[0].token, [oldest])
    assert front_page() == [oldest] + newest_first[:19] and top_score() == 1_968

    # It's past revision 1 if a scheduled scan found part of the ring while they were voting.
    decide("confirm", group["revision"])
    assert front_page() == [oldest] + newest_first[:19] and top_score() == 1_000
    check_speed("confirmed")

    server.kill_and_restart()
    assert front_page() == [oldest] + newest_first[:19] and top_score() == 1_000

    decide("clear", group["revision"] + 1)
    assert front_page() == [oldest] + newest_first[:19] and top_score() == 45_000
    check_speed("cleared")

    call("DELETE", f"/reviews/{oldest}", author[oldest], status=204)
    assert front_page() == newest_first[:20]


run(main)
