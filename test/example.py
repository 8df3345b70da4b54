#!/usr/bin/env python3
"""Runs the example in README.md as it's shown, and compares what it prints."""
import os
import re
import signal
import subprocess
import textwrap

from helpers import README, has_status, wait_for_status, wait_until

section = README.split("### An example\n")[1].split("\n## ")[0]
blocks = [textwrap.dedent(block) for block in re.findall(r"(?m)^    .*\n(?:\n?    .*\n)*", section)]
leave_orphans, draw, drawn, list_launches, listed, ask_for_ids, ids, stop = blocks


def run(commands, pids=()):
    command = ["/bin/sh", "-ec", commands, "sh", *map(str, pids)]
    return subprocess.check_output(command, text=True, timeout=60)


def as_in_readme(text, pids):
    """Gives what was printed the IDs and the time that README.md shows."""
    real = [os.getsid(pids[0]), pids[0], pids[1], os.getsid(pids[2]), pids[2]]
    shown = {str(pid): str(11364 + at) for at, pid in enumerate(real)}
    any_id = r'(?m)(?<=session )\d+|(?<=group, )\d+|\d+(?= ")|^\d+$'
    text = re.sub(any_id, lambda found: shown[found[0]], text)
    return re.sub(r"[\d-]+ [\d:]+ UTC", "2027-01-08 17:00:07 UTC", text)


def is_running(pid):
    try:
        return not has_status(pid, "State:\tZ")
    except (FileNotFoundError, ProcessLookupError):
        return False


os.mkdir("out")
os.symlink(os.environ["PROGRAM"], "out/whence")
pids = [int(word) for word in run(leave_orphans + 'echo "$@"').split()]
try:
    for pid in pids:
        wait_for_status(pid, "Name:\tsleep")

    printed = [as_in_readme(run(step, pids), pids) for step in [draw, list_launches, ask_for_ids]]
    assert printed[2] == ids, printed[2]

    # As README.md says, a login adds a launcher. A script can't leave the login that it's in.
    if run("cat /proc/self/sessionid 2> /dev/null || true") in ["", "4294967295"]:
        assert printed[0].startswith(drawn + "\n├──     observed"), printed[0]
        assert printed[1] == listed, printed[1]
    else:
        assert printed[0].startswith("(vanished launcher 1)"), printed[0]
        assert printed[1].replace("; link cut: 30 points", "") == listed, printed[1]

    run(stop, pids)
    wait_until(lambda: not any(map(is_running, pids[:2])), "the launch to stop")
    assert is_running(pids[2])
finally:
    for pid in filter(is_running, pids):
        os.kill(pid, signal.SIGKILL)
