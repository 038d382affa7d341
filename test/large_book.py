#!/usr/bin/env python3
"""Moves a book with a great many reviews from genre to genre, and reads each front page at once.

Its argument is how many members review the book.
"""
import sys

sys.dont_write_bytecode = True
from harness import LONGEST_BOOK, add_members, add_review, call, listed, reviews_by, run, timed, vote

DUNE = {"title": "Dune", "author": "Frank Herbert", "genre": "romance"}


def front_page(genre):
    return listed(f"/front-page?genre={genre}&limit=200")


def main(server, review_count=1_200):
    root, new_genre = server.root, LONGEST_BOOK["genre"]
    [book], [other_book] = server.add_books(1, DUNE), server.add_books(1, LONGEST_BOOK)
    oldest, *rest = sorted(reviews_by(timed("reviewing", lambda: add_members("m", review_count, [book]))))
    vote(root, [oldest])
    other = add_review(root, other_book)
    best_first = [oldest] + rest[::-1]

    def correct(new):
        reply = timed(f"moving {review_count} reviews", lambda: call("PUT", f"/books/{book}", root, new))
        assert reply == dict(new, id=book)

    def check_moved():
        assert timed("the new front page", lambda: front_page(new_genre)) == [oldest, other] + best_first[1:199]
        assert timed("the old front page", lambda: front_page("romance")) == []
        assert listed(f"/books/{book}/reviews?offset={review_count - 200}&limit=200") == best_first[-200:]

    correct(LONGEST_BOOK)
    check_moved()

    server.kill_and_restart()
    check_moved()

    correct(DUNE)
    assert front_page("romance") == best_first[:200] and front_page(new_genre) == [other]


run(main)
