#!/bin/sh
# Runs test/largest_opening.py with 995,000 votes, which takes minutes. It needs PROGRAM and PORT.
set -e
exec "$(dirname "$0")/../test/largest_opening.py" 25
