#!/bin/sh
# Runs test/load.py with a million votes, which takes minutes. It needs PROGRAM and PORT.
set -e
exec "$(dirname "$0")/../test/load.py" 400 19
