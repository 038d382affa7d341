#!/usr/bin/env python3
"""Has ten new accounts vote down a great many reviewers, and adds books while the scan finds them.

Its argument is how many members each review the same three books.
"""
import sys
import time

sys.dont_write_bytecode = True
from harness import add_members, call, connect, processes, reviews_by, run, timed, vote_in_parallel

MOB = 10


def keep_adding_books(server, done, longest_wait):
    connect()
    while True:
        began = time.monotonic()
        server.add_books(1)
        longest_wait.value = max(longest_wait.value, time.monotonic() - began)
        if done.wait(0.05):
            return


def main(server, targets=2_000):
    root = server.root
    books = server.add_books(3)
    reviews = reviews_by(timed("reviewing", lambda: add_members("m", targets, books)))
    vote_in_parallel([(member.token, reviews, "unhelpful") for member in add_members("mob", MOB)])

    done, longest_wait = processes.Event(), processes.Value("d", 0)
    writer = processes.Process(target=keep_adding_books, args=(server, done, longest_wait), daemon=True)
    writer.start()
    began = time.monotonic()
    server.scan(MOB * len(reviews))
    took = time.monotonic() - began
    done.set()
    writer.join()
    print(f"scanning {MOB * len(reviews)} votes: {took:.3f} s, and a write waited {longest_wait.value:.3f} s")
    assert took <= targets / 200 and writer.exitcode == 0 and longest_wait.value < 1

    groups, cursor = [], ""
    while cursor is not None:
        page = call("GET", "/moderation/groups?limit=200&from=" + cursor, root)
        groups, cursor = groups + page["groups"], page.get("next")
    assert len(groups) == len({group["target"]["id"] for group in groups}) == targets
    assert {(group["pattern"], group["size"]) for group in groups} == {("pile_on", MOB)}

    # Any review with a vote left undiscounted would come last.
    last = call("GET", f"/books/{books[0]}/reviews?offset={targets - 1}")["reviews"][0]
    votes = call("GET", f"/moderation/reviews/{last['id']}/votes", root)["votes"]
    assert [vote["weight"] for vote in votes] == [100] * MOB
    best = call("GET", "/moderation/preview?limit=200", root)["current"]
    assert {(row["score"], row["review"]["unhelpful"]) for row in best} == {(-1_000, MOB)}


run(main)
