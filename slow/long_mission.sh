#!/bin/sh
# test/largest.py with a long mission's firings, and as many tank estimates as the quota allows. It
# takes a few minutes, and needs the same PROGRAM, PORT and empty DATABASE_URL.
set -e
FIRINGS=200000 ESTIMATES=20000 "$(dirname "$0")/../test/largest.py"
