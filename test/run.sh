#!/bin/sh
# Runs the built program, $PROGRAM, on this machine's own /proc.
set -eu

"$PROGRAM" > out
grep -q "^$$ " out
"$PROGRAM" --help | grep -q usage
