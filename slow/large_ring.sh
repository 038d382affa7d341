#!/bin/sh
# Runs test/large_ring.py with 990,000 votes, which takes minutes. It needs PROGRAM and PORT.
set -e
exec "$(dirname "$0")/../test/large_ring.py" 500
