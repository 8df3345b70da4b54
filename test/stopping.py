#!/usr/bin/env python3
"""Lists and stops real launches with the built program, $PROGRAM."""
import os
import signal
import subprocess

# With this script named as a reaper, its children count as orphans.
WHENCE = [os.environ["PROGRAM"], "--only", "--reaper", str(os.getpid())]
started = []


def start(command, variables="", **streams):
    environment = {name: "1" for name in variables}
    streams = dict.fromkeys(["stdin", "stdout", "stderr"], subprocess.DEVNULL) | streams
    started.append(subprocess.Popen(command, env=environment, start_new_session=True, **streams))
    return started[-1]


def whence(*options):
    command = WHENCE + list(options) + [str(process.pid) for process in started]
    run = subprocess.run(command, capture_output=True, text=True, timeout=60, check=True)
    return run.stdout, run.stderr


try:
    web, worker, left, torn, right, supervisor, daemon, stranger = [
        start(["/bin/sleep", "90"], variables)
        for variables in ["ABC", "ABC", "UVW", "UVWXYZ", "XYZ", "", "", ""]]

    listed, _ = whence("--launches")
    assert listed.count(": 2 processes; weakest link: ") == 3, listed
    assert listed.count("; TIE: also in launch ") == 2, listed
    assert whence("--ids", str(left.pid)) == (f"{left.pid}\n", f"whence: left out {torn.pid} (tie)\n")

    # Listing stopped nothing, and the IDs stop just their own launch.
    assert all(process.poll() is None for process in started)
    ids, _ = whence("--ids", str(web.pid))
    assert ids == f"{web.pid}\n{worker.pid}\n", ids
    subprocess.run(["/bin/sh", "-c", "kill $1", "sh", ids], check=True)
    assert web.wait(30) == worker.wait(30) == -signal.SIGTERM
    assert all(process.poll() is None for process in started[2:])

    # A daemon that has no clue is only stopped with its supervisor once the link is stated.
    del started[:2]
    assert whence("--ids", str(supervisor.pid)) == (f"{supervisor.pid}\n", "")
    ids, _ = whence("--ids", str(supervisor.pid), "--link", f"{supervisor.pid}:{daemon.pid}")
    assert ids == f"{supervisor.pid}\n{daemon.pid}\n", ids
    subprocess.run(["/bin/sh", "-c", "kill $1", "sh", ids], check=True)
    assert supervisor.wait(30) == daemon.wait(30) == -signal.SIGTERM
    assert all(process.poll() is None for process in [left, torn, right, stranger])

    # An orphan starts a shell, which asks for the orphan's launch.
    script = """sh -c '"$@" --ids $PPID; echo "exit $?"' sh "$@"; exit"""
    above = start(
        ["/bin/sh", "-c", script, "sh"] + WHENCE, stdout=subprocess.PIPE, stderr=subprocess.PIPE)
    refusal = f"whence: you're running under process {above.pid}\n"
    assert above.communicate(timeout=60) == (b"exit 1\n", refusal.encode())

    # An orphaned shell says that a wrapper's child started it, and asks for the wrapper's launch.
    wrapper = start(["/bin/sh", "-c", "sleep 90 & echo $!; wait"], stdout=subprocess.PIPE)
    child = int(wrapper.stdout.readline())
    try:
        script = f'"$@" --link {child}:$$ --ids {wrapper.pid}; echo "exit $?"'
        shell = start(
            ["/bin/sh", "-c", script, "sh"] + WHENCE, stdout=subprocess.PIPE, stderr=subprocess.PIPE)
        refusal = f"whence: you're running under process {wrapper.pid}\n"
        assert shell.communicate(timeout=60) == (b"exit 1\n", refusal.encode())
    finally:
        os.kill(child, signal.SIGKILL)
finally:
    for process in started:
        process.kill()
        process.wait()
