#!/usr/bin/env python3
"""Tries the built server for what a simulation can't show: real sockets and files, and size.

It needs the program's path in PROGRAM and a free port in PORT, and keeps its data in a temporary
folder. Its arguments are how many members there are, and how many reviews each writes. Every member
votes on a third of the reviews, apart from a ring of four who only vote for each other.
"""
import http.client
import json
import multiprocessing
import os
import subprocess
import sys
import tempfile
import time

PASSWORD = "a long password"
RING = 4
connection = None


def call(method, path, token=None, body=None, status=200):
    headers = {"content-type": "application/json"}
    if token:
        headers["authorization"] = "Bearer " + token
    connection.request(method, path, None if body is None else json.dumps(body), headers)
    reply = connection.getresponse()
    text = reply.read()
    assert reply.status == status, (method, path, reply.status, text[:300])
    return json.loads(text) if text else None


def connect(client_address="127.0.0.1"):
    global connection
    port = int(os.environ["PORT"])
    connection = http.client.HTTPConnection("127.0.0.1", port, timeout=60, source_address=(client_address, 0))


def start(folder):
    settings = dict(os.environ, DATA=folder + "/data", ADMIN_NAME="root", ADMIN_PASSWORD=PASSWORD)
    with open(folder + "/log", "a") as log:
        server = subprocess.Popen([os.environ["PROGRAM"]], env=settings, stdout=subprocess.PIPE, stderr=log)
    assert server.stdout.readline(), open(folder + "/log").read()[-2000:]
    connect()
    return server


def timed(what, action):
    began = time.monotonic()
    result = action()
    print(f"{what}: {time.monotonic() - began:.3f} s", flush=True)
    return result


def join_and_review(name, books):
    token = call("POST", "/join", body={"name": name, "password": PASSWORD})["token"]
    longest = {"rating": 5, "text": "\U0001F4DA" * 10_000}  # JSON spells each of these in 12 bytes.
    review = lambda i: longest if i == 0 else {"rating": 3, "text": "Fine."}
    return token, [call("POST", f"/books/{book}/reviews", token, review(i), 201)["id"] for i, book in enumerate(books)]


def vote(token, reviews):
    for review in reviews:
        call("PUT", f"/reviews/{review}/vote", token, {"opinion": "helpful"})
    return len(reviews)


def choices(voter, members):
    if voter < RING:
        return [review for i in range(RING) if i != voter for review in members[i][1]]
    # The others sit in a circle and vote for the third who come after them, so nothing is mutual.
    chosen = [(voter + step) % len(members) for step in range(1, len(members) // 3 + 1)]
    return [review for i in chosen if i >= RING for review in members[i][1]]


def scan(root, votes):
    call("POST", "/moderation/scans", root, status=202)
    deadline = time.monotonic() + 300
    while time.monotonic() < deadline:
        connection.request("GET", "/moderation/scans/latest", headers={"authorization": "Bearer " + root})
        if json.load(connection.getresponse()).get("votes_examined") == votes:
            return
        time.sleep(0.05)
    raise AssertionError("the scan didn't finish")


def main(folder, member_count=40, reviews_each=10):
    server = start(folder)
    try:
        root = call("POST", "/login", body={"name": "root", "password": PASSWORD})["token"]
        book = {"title": "\U0001F4DA" * 300, "author": "\U0001F4DA" * 300, "genre": "g" * 40}
        books = [call("POST", "/books", root, book, 201)["id"] for _ in range(reviews_each)]
        with multiprocessing.get_context("fork").Pool(16, connect) as pool:
            members = pool.starmap(join_and_review, [(f"m{i}", books) for i in range(member_count)])
            work = [(token, choices(i, members)) for i, (token, _) in enumerate(members)]
            votes = timed("voting", lambda: sum(pool.starmap(vote, work, chunksize=1)))

        connect()
        timed(f"scanning {votes} votes", lambda: scan(root, votes))
        [group] = call("GET", "/moderation/groups", root)["groups"]
        path = "/moderation/groups/" + group["id"]
        names = [row["member"]["name"] for row in call("GET", path + "/members", root)["members"]]
        assert set(names) == {f"m{i}" for i in range(RING)}, names

        front = timed("the longest front page", lambda: call("GET", "/front-page?limit=200"))
        timed("a page of the longest reviews", lambda: call("GET", f"/books/{books[0]}/reviews?limit=200"))
        preview = timed("a preview", lambda: call("GET", path + "/preview?limit=200", root))

        server.kill()
        server.wait()
        server = timed("starting again", lambda: start(folder))
        assert call("GET", "/front-page?limit=200") == front
        call("POST", path + "/clear", root, {"revision": group["revision"]}, 204)
        assert call("GET", path + "/preview?limit=200", root)["current"] == preview["without_discount"]

        server.terminate()
        assert server.wait(30) == 0
    finally:
        server.kill()


if __name__ == "__main__":
    with tempfile.TemporaryDirectory() as temporary:
        main(temporary, *map(int, sys.argv[1:]))
