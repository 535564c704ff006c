#!/bin/sh
# Holds the demo's worker against Python's standard runner.
set -e
. "$(dirname "$0")/helpers.sh"

needs python3
python3 -B "$(dirname "$0")/against_unittest.py"
