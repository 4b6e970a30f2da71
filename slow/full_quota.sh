#!/bin/sh
# Takes some minutes. Run it in an empty folder, with the built server's path in PROGRAM and a
# free port in PORT.
set -e
exec "$(dirname "$0")/../test/largest.py" --fill-quota
