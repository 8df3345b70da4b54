#!/usr/bin/env python3
"""Runs the built program with the streams that a made-up /proc can't show."""
import os
import subprocess

from helpers import SLEEP, WHENCE, start, whence

# A report that can't be written is a failure.
orphan = start(SLEEP)
with open("/dev/full", "w") as full:
    for mode in [[], ["--launches"], ["--ids", str(orphan.pid)]]:
        command = WHENCE + mode + [str(orphan.pid)]
        run = subprocess.run(command, stdout=full, stderr=subprocess.PIPE, timeout=60)
        assert run.returncode == 101, (mode, run)

# An ordinary pipe is a clue, but anyone can open a named one.
os.mkfifo("named")
for pipe, is_clue in [(os.pipe()[1], True), (os.open("named", os.O_RDWR), False)]:
    drawn, _ = whence([start(SLEEP, stdout=pipe), start(SLEEP, stdout=pipe)])
    assert drawn.count("; origin unknown\n") == (0 if is_clue else 2), drawn
    assert ("same pipe" in drawn) == is_clue, drawn
