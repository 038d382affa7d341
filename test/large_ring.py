#!/usr/bin/env python3
"""Times the front page beside a ring of 45, who vote for all of each other's reviews.

It needs what load.py does. Its argument is how many reviews each of the ring writes.
"""
import multiprocessing
import statistics
import sys
import tempfile
import time

sys.dont_write_bytecode = True
from load import PASSWORD, call, connect, scan, start, timed, vote

RING = 45
OUTSIDERS = 24


def join(name):
    return call("POST", "/join", body={"name": name, "password": PASSWORD})["token"]


def write(token, books):
    return [call("POST", f"/books/{book}/reviews", token, {"rating": 3, "text": "Fine."}, 201)["id"] for book in books]


def front_page():
    return [review["id"] for review in call("GET", "/front-page")["reviews"]]


def check_speed(status):
    for path in ["/front-page", "/front-page?genre=fantasy", "/front-page?limit=200"]:
        times = []
        for _ in range(9):
            began = time.monotonic()
            call("GET", path)
            times.append(time.monotonic() - began)
        print(f"{path}, {status}: {statistics.median(times) * 1000:.1f} ms", flush=True)
        assert statistics.median(times) <= 0.050


def main(folder, reviews_each=60):
    server = start(folder)
    try:
        root = call("POST", "/login", body={"name": "root", "password": PASSWORD})["token"]
        book = {"title": "Emma", "author": "Jane Austen", "genre": "fantasy"}
        books = [call("POST", "/books", root, book, 201)["id"] for _ in range(reviews_each)]
        with multiprocessing.get_context("fork").Pool(16, connect) as pool:
            outsiders = pool.map(join, [f"outsider{i}" for i in range(OUTSIDERS)])
            pool.starmap(write, [(token, books[:20]) for token in outsiders])
            ring = pool.map(join, [f"ring{i}" for i in range(RING)])
            written = pool.starmap(write, [(token, books) for token in ring])
            author = {review: token for token, reviews in zip(ring, written) for review in reviews}
            work = [(token, [review for review in author if author[review] != token]) for token in ring]
            votes = timed("voting", lambda: sum(pool.starmap(vote, work, chunksize=1)))

        connect()
        timed(f"scanning {votes} votes", lambda: scan(root, votes))
        [group] = call("GET", "/moderation/groups", root)["groups"]
        newest_first = sorted(author, reverse=True)
        newest, oldest = newest_first[0], newest_first[-1]

        def top_score():
            return call("GET", "/moderation/preview", root)["current"][0]["score"]

        def decide(action, revision):
            path = f"/moderation/groups/{group['id']}/{action}"
            timed(action, lambda: call("POST", path, root, {"revision": revision}, 204))

        assert front_page() == newest_first[:20] and top_score() == 968
        check_speed("suspected")

        friend = next(token for token in ring if token != author[newest])
        call("DELETE", f"/reviews/{newest}/vote", friend, status=204)
        assert front_page() == newest_first[1:21]
        vote(friend, [newest])
        assert front_page() == newest_first[:20]
        vote(outsiders[0], [oldest])
        assert front_page() == [oldest] + newest_first[:19] and top_score() == 1_968

        # It's past revision 1 if a scheduled scan found part of the ring while they were voting.
        decide("confirm", group["revision"])
        assert front_page() == [oldest] + newest_first[:19] and top_score() == 1_000
        check_speed("confirmed")

        server.kill()
        server.wait()
        server = timed("starting again", lambda: start(folder))
        assert front_page() == [oldest] + newest_first[:19] and top_score() == 1_000

        decide("clear", group["revision"] + 1)
        assert front_page() == [oldest] + newest_first[:19] and top_score() == 45_000
        check_speed("cleared")

        call("DELETE", f"/reviews/{oldest}", author[oldest], status=204)
        assert front_page() == newest_first[:20]
    finally:
        server.kill()


with tempfile.TemporaryDirectory() as temporary:
    main(temporary, *map(int, sys.argv[1:]))
