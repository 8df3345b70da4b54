#!/bin/sh
# Runs the built program, $PROGRAM, on this machine's own /proc.
set -eu

orphan=$(setsid sh -c 'sleep 5 > /dev/null 2>&1 & echo $!')
"$PROGRAM" --only "$orphan" > out
kill "$orphan"
grep -q "$orphan \"sleep\"  orphan" out
if grep "read the" out; then exit 1; fi
"$PROGRAM" --help | grep -q usage
