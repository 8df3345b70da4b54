#!/bin/sh
# Runs the built program, $PROGRAM, on this machine's own /proc.
set -eu

orphan=$(setsid sh -c 'sleep 5 > /dev/null 2>&1 & echo $!')
"$PROGRAM" "$orphan" > out
kill "$orphan"
grep -q "$orphan \"sleep\"  orphan" out
"$PROGRAM" --help | grep -q usage
