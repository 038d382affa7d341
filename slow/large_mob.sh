#!/bin/sh
# Runs test/large_mob.py with 7,000 targets, which takes over a minute. It needs PROGRAM and PORT.
set -e
exec "$(dirname "$0")/../test/large_mob.py" 7000
