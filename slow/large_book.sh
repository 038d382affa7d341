#!/bin/sh
# Runs test/large_book.py with 20,000 reviews, which takes over a minute. It needs PROGRAM and PORT.
set -e
exec "$(dirname "$0")/../test/large_book.py" 20000
