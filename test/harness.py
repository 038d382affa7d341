"""What the scripts beside this share: the built server, and a client for it.

They need the program's path in PROGRAM and a free port in PORT, and keep its data in a temporary
folder. This file has no #! line, so it isn't run as a test.
"""
import collections
import http.client
import json
import multiprocessing
import os
import subprocess
import sys
import tempfile
import time

PASSWORD = "a long password"
PER_ADDRESS = 250  # The server limits how many may sign up from one address.
BOOK = {"title": "Emma", "author": "Jane Austen", "genre": "fantasy"}
REVIEW = {"rating": 3, "text": "Fine."}
LONGEST_BOOK = {"title": "\U0001F4DA" * 300, "author": "\U0001F4DA" * 300, "genre": "g" * 40}

Member = collections.namedtuple("Member", "id token reviews")
processes = multiprocessing.get_context("fork")
connection = None  # Each process has its own.


def connect(client_address="127.0.0.1"):
    global connection
    port = int(os.environ["PORT"])
    connection = http.client.HTTPConnection("127.0.0.1", port, timeout=60, source_address=(client_address, 0))


def send(method, path, token=None, body=None):
    """Returns the reply's status and its body."""
    headers = {"content-type": "application/json"}
    if token:
        headers["authorization"] = "Bearer " + token
    connection.request(method, path, None if body is None else json.dumps(body), headers)
    reply = connection.getresponse()
    return reply.status, reply.read()


def call(method, path, token=None, body=None, status=200):
    """Returns the reply's JSON, and fails unless it has this status."""
    got, text = send(method, path, token, body)
    assert got == status, (method, path, got, text[:300])
    return json.loads(text) if text else None


def timed(what, action):
    began = time.monotonic()
    result = action()
    print(f"{what}: {time.monotonic() - began:.3f} s", flush=True)
    return result


def in_parallel(action, arguments):
    """Calls `action` with each tuple of arguments, from 16 clients at once, and returns the results."""
    with processes.Pool(16, connect) as pool:
        results = pool.starmap(action, arguments, chunksize=1)
    connect()  # The server may have closed this process's connection while it was idle.
    return results


class Server:
    """The running program. `root` is its admin's token."""

    def __init__(self, folder):
        self.folder = folder
        self.process = None
        self.root = None

    def start(self):
        settings = dict(os.environ, DATA=self.folder + "/data", ADMIN_NAME="root", ADMIN_PASSWORD=PASSWORD)
        with open(self.folder + "/log", "a") as log:
            self.process = subprocess.Popen([os.environ["PROGRAM"]], env=settings, stdout=subprocess.PIPE, stderr=log)
        assert self.process.stdout.readline(), open(self.folder + "/log").read()[-2000:]
        connect()

    def kill(self):
        if self.process:
            self.process.kill()
            self.process.wait()

    def kill_and_restart(self):
        self.kill()
        timed("starting again", self.start)

    def add_books(self, count, book=BOOK):
        return [call("POST", "/books", self.root, book, 201)["id"] for _ in range(count)]

    def scan(self, votes):
        """Starts a scan, and waits until one has examined this many votes."""
        call("POST", "/moderation/scans", self.root, status=202)
        deadline = time.monotonic() + 300
        while time.monotonic() < deadline:
            _, latest = send("GET", "/moderation/scans/latest", self.root)
            if json.loads(latest).get("votes_examined") == votes:
                return
            time.sleep(0.05)
        raise AssertionError("the scan didn't finish")


def run(main):
    """Calls `main` with a new server and the script's arguments, which are numbers."""
    with tempfile.TemporaryDirectory() as folder:
        server = Server(folder)
        try:
            server.start()
            server.root = call("POST", "/login", body={"name": "root", "password": PASSWORD})["token"]
            main(server, *map(int, sys.argv[1:]))
        finally:
            server.kill()


def add_review(token, book, body=REVIEW):
    return call("POST", f"/books/{book}/reviews", token, body, 201)["id"]


def join_and_review(name, client_address, books, first_review):
    connect(client_address)
    joined = call("POST", "/join", body={"name": name, "password": PASSWORD})
    reviews = [add_review(joined["token"], book, REVIEW if i else first_review) for i, book in enumerate(books)]
    return Member(joined["id"], joined["token"], reviews)


members_added = 0


def add_members(prefix, count, books=(), first_review=REVIEW):
    """Returns new members, who have each reviewed the books. Their names are the prefix and a number."""
    global members_added
    addresses = [f"127.0.0.{2 + (members_added + i) // PER_ADDRESS}" for i in range(count)]
    members_added += count
    work = [(f"{prefix}{i}", address, books, first_review) for i, address in enumerate(addresses)]
    return in_parallel(join_and_review, work)


def reviews_by(members):
    return [review for member in members for review in member.reviews]


def vote(token, reviews, opinion="helpful"):
    """Returns how many votes it cast."""
    for review in reviews:
        call("PUT", f"/reviews/{review}/vote", token, {"opinion": opinion})
    return len(reviews)


def vote_in_parallel(work):
    """Takes a tuple of `vote`'s arguments for each voter, and returns how many votes they cast."""
    return sum(timed("voting", lambda: in_parallel(vote, work)))


def trade(members):
    """Has them vote for all of each other's reviews, and returns how many votes that was."""
    return vote_in_parallel([(voter.token, reviews_by(it for it in members if it != voter)) for voter in members])


def listed(path):
    """Returns the ids of the reviews that a reader sees at this path."""
    return [review["id"] for review in call("GET", path)["reviews"]]
