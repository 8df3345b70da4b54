#!/usr/bin/env python3
"""Lists and stops real launches with the built program."""
import os
import signal
import subprocess

from helpers import SLEEP, WHENCE, start, whence


def kill(ids):
    subprocess.run(["/bin/sh", "-c", "kill $1", "sh", ids], check=True)


def start_shell(script):
    """Starts an orphaned shell, whose "$@" is the command that runs whence."""
    command = ["/bin/sh", "-c", script, "sh"] + WHENCE
    return start(command, stdout=subprocess.PIPE, stderr=subprocess.PIPE)


def expect_refusal(shell, ancestor):
    refusal = f"whence: you're running under process {ancestor.pid}\n"
    assert shell.communicate(timeout=60) == (b"exit 1\n", refusal.encode())


running = [
    start(SLEEP, dict.fromkeys(variables, "1"))
    for variables in ["ABC", "ABC", "UVW", "UVWXYZ", "XYZ", "", "", ""]]
web, worker, left, torn, right, supervisor, daemon, stranger = running

listed, _ = whence(running, "--launches")
assert listed.count(": 2 processes; weakest link: ") == 3, listed
assert listed.count("; TIE: also in launch ") == 2, listed
assert whence(running, "--ids", left.pid) == (
    f"{left.pid}\n", f"whence: left out {torn.pid} (tie)\n")

# Listing stopped nothing, and the IDs stop just their own launch.
assert all(process.poll() is None for process in running)
ids, _ = whence(running, "--ids", web.pid)
assert ids == f"{web.pid}\n{worker.pid}\n", ids
kill(ids)
assert web.wait(30) == worker.wait(30) == -signal.SIGTERM
del running[:2]
assert all(process.poll() is None for process in running)

# A daemon that has no clue is only stopped with its supervisor once the link is stated.
assert whence(running, "--ids", supervisor.pid) == (f"{supervisor.pid}\n", "")
ids, _ = whence(running, "--ids", supervisor.pid, "--link", f"{supervisor.pid}:{daemon.pid}")
assert ids == f"{supervisor.pid}\n{daemon.pid}\n", ids
kill(ids)
assert supervisor.wait(30) == daemon.wait(30) == -signal.SIGTERM
assert all(process.poll() is None for process in [left, torn, right, stranger])

# An orphan starts a shell, which asks for the orphan's launch.
above = start_shell("""sh -c '"$@" --ids $PPID; echo "exit $?"' sh "$@"; exit""")
expect_refusal(above, ancestor=above)

# An orphaned shell says that a wrapper's child started it, and asks for the wrapper's launch.
wrapper = start(["/bin/sh", "-c", "sleep 90 & echo $!; wait"], stdout=subprocess.PIPE)
child = int(wrapper.stdout.readline())
try:
    shell = start_shell(f'"$@" --link {child}:$$ --ids {wrapper.pid}; echo "exit $?"')
    expect_refusal(shell, ancestor=wrapper)
finally:
    os.kill(child, signal.SIGKILL)
