#!/usr/bin/env python3
"""Has ten new accounts vote down a great many reviewers, and adds books while the scan finds them.

It needs what load.py does. Its argument is how many members each review the same three books.
"""
import multiprocessing
import sys
import tempfile
import time

sys.dont_write_bytecode = True
from load import PASSWORD, call, connect, scan, start, timed

PER_ADDRESS = 250  # The server limits how many may sign up from one address.
MOB = 10
BOOK = {"title": "Emma", "author": "Jane Austen", "genre": "fantasy"}
REVIEW = {"rating": 3, "text": "Fine."}


def join(name):
    return call("POST", "/join", body={"name": name, "password": PASSWORD})["token"]


def join_and_review(numbers, books):
    connect(f"127.0.0.{2 + numbers[0] // PER_ADDRESS}")
    tokens = [join(f"m{i}") for i in numbers]
    return [call("POST", f"/books/{book}/reviews", token, REVIEW, 201)["id"] for token in tokens for book in books]


def vote_down(name, reviews):
    connect()
    token = join(name)
    for review in reviews:
        call("PUT", f"/reviews/{review}/vote", token, {"opinion": "unhelpful"})


def add_books(root, done, longest_wait):
    connect()
    while True:
        began = time.monotonic()
        call("POST", "/books", root, BOOK, 201)
        longest_wait.value = max(longest_wait.value, time.monotonic() - began)
        if done.wait(0.05):
            return


def main(folder, targets=2_000):
    server = start(folder)
    processes = multiprocessing.get_context("fork")
    try:
        root = call("POST", "/login", body={"name": "root", "password": PASSWORD})["token"]
        books = [call("POST", "/books", root, BOOK, 201)["id"] for _ in range(3)]
        with processes.Pool(MOB) as pool:
            numbers = range(targets)
            work = [(numbers[first : first + PER_ADDRESS], books) for first in numbers[::PER_ADDRESS]]
            reviews = sum(timed("reviewing", lambda: pool.starmap(join_and_review, work, chunksize=1)), [])
            timed("voting", lambda: pool.starmap(vote_down, [(f"mob{i}", reviews) for i in range(MOB)], chunksize=1))

        connect()
        done, longest_wait = processes.Event(), processes.Value("d", 0)
        writer = processes.Process(target=add_books, args=(root, done, longest_wait), daemon=True)
        writer.start()
        began = time.monotonic()
        scan(root, MOB * len(reviews))
        took = time.monotonic() - began
        done.set()
        writer.join()
        print(f"scanning {MOB * len(reviews)} votes: {took:.3f} s, and a write waited {longest_wait.value:.3f} s")
        assert took <= targets / 200 and writer.exitcode == 0 and longest_wait.value < 1

        groups, cursor = [], ""
        while cursor is not None:
            page = call("GET", "/moderation/groups?limit=200&from=" + cursor, root)
            groups, cursor = groups + page["groups"], page.get("next")
        assert len(groups) == len({group["target"]["id"] for group in groups}) == targets
        assert {(group["pattern"], group["size"]) for group in groups} == {("pile_on", MOB)}

        # Any review with a vote left undiscounted would come last.
        last = call("GET", f"/books/{books[0]}/reviews?offset={targets - 1}")["reviews"][0]
        votes = call("GET", f"/moderation/reviews/{last['id']}/votes", root)["votes"]
        assert [vote["weight"] for vote in votes] == [100] * MOB
        best = call("GET", "/moderation/preview?limit=200", root)["current"]
        assert {(row["score"], row["review"]["unhelpful"]) for row in best} == {(-1_000, MOB)}
    finally:
        server.kill()


with tempfile.TemporaryDirectory() as temporary:
    main(temporary, *map(int, sys.argv[1:]))
