#!/bin/sh
# Takes about a minute. Run it in an empty folder, with the built server's path in PROGRAM and a
# free port in PORT.
set -e
exec "$(dirname "$0")/../test/largest.py" --fill-quota
