#!/usr/bin/env python3
"""Checks that a real process keeps its pipes and variables once its main thread has exited."""
import subprocess

from helpers import SLEEP, start, start_outlived, whence

writer = start_outlived(threads=1, environment={"PORT": "1"}, stdout=subprocess.PIPE)
reader = start(SLEEP, {"PORT": "1"}, stdin=writer.stdout)
processes = [writer, reader, start(SLEEP)]

drawn, _ = whence(processes)
assert f"in the pipeline of process {writer.pid} (2 of 3 sessions)\n" in drawn, drawn
assert "same $PORT (2 of 3 sessions)\n" in drawn and "Couldn't" not in drawn, drawn
assert whence(processes, "--ids", reader.pid) == (f"{writer.pid}\n{reader.pid}\n", "")
