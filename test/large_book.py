#!/usr/bin/env python3
"""Moves a book with a great many reviews from genre to genre, and reads each front page at once.

It needs what load.py does. Its argument is how many members review the book.
"""
import multiprocessing
import sys
import tempfile

sys.dont_write_bytecode = True
from load import PASSWORD, call, connect, start, timed, vote

PER_ADDRESS = 300  # The server limits how many may sign up from one address.
REVIEW = {"rating": 3, "text": "Fine."}


def join_and_review(numbers, book):
    connect(f"127.0.0.{1 + numbers[0] // PER_ADDRESS}")
    tokens = [call("POST", "/join", body={"name": f"m{i}", "password": PASSWORD})["token"] for i in numbers]
    return [call("POST", f"/books/{book}/reviews", token, REVIEW, 201)["id"] for token in tokens]


def listed(path):
    return [review["id"] for review in call("GET", path)["reviews"]]


def front_page(genre):
    return listed(f"/front-page?genre={genre}&limit=200")


def main(folder, review_count=1_200):
    server = start(folder)
    try:
        root = call("POST", "/login", body={"name": "root", "password": PASSWORD})["token"]
        longest = {"title": "\U0001F4DA" * 300, "author": "\U0001F4DA" * 300, "genre": "g" * 40}
        dune = {"title": "Dune", "author": "Frank Herbert", "genre": "romance"}
        book, other_book = [call("POST", "/books", root, new, 201)["id"] for new in [dune, longest]]
        with multiprocessing.get_context("fork").Pool(4) as pool:
            numbers = range(review_count)
            work = [(numbers[first : first + PER_ADDRESS], book) for first in numbers[::PER_ADDRESS]]
            oldest, *rest = sorted(sum(timed("reviewing", lambda: pool.starmap(join_and_review, work)), []))

        connect()
        vote(root, [oldest])
        other = call("POST", f"/books/{other_book}/reviews", root, REVIEW, 201)["id"]
        best_first = [oldest] + rest[::-1]

        def correct(new):
            reply = timed(f"moving {review_count} reviews", lambda: call("PUT", f"/books/{book}", root, new))
            assert reply == dict(new, id=book)

        def check_moved():
            assert timed("the new front page", lambda: front_page(longest["genre"])) == [oldest, other] + best_first[1:199]
            assert timed("the old front page", lambda: front_page("romance")) == []
            assert listed(f"/books/{book}/reviews?offset={review_count - 200}&limit=200") == best_first[-200:]

        correct(longest)
        check_moved()

        server.kill()
        server.wait()
        server = timed("starting again", lambda: start(folder))
        check_moved()

        correct(dune)
        assert front_page("romance") == best_first[:200] and front_page(longest["genre"]) == [other]
    finally:
        server.kill()


with tempfile.TemporaryDirectory() as temporary:
    main(temporary, *map(int, sys.argv[1:]))
