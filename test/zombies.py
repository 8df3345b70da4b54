#!/usr/bin/env python3
"""Runs the built program, $PROGRAM, on a real zombie, and on a process that only looks like one."""
import os
import subprocess
import sys
import time

OUTLIVED = """
import ctypes, threading, time
threading.Thread(target=time.sleep, args=[90]).start()
ctypes.CDLL(None).pthread_exit(None)
"""

# With this script named as a reaper, its children count as orphans.
WHENCE = [os.environ["PROGRAM"], "--only", "--reaper", str(os.getpid())]
started = []


def start(command, environment={}, **streams):
    streams = dict.fromkeys(["stdin", "stdout", "stderr"], subprocess.DEVNULL) | streams
    started.append(subprocess.Popen(command, env=environment, start_new_session=True, **streams))
    return started[-1]


def after_main_thread_exits(code, environment={}, **streams):
    """Runs some Python, and returns its process, which hasn't been collected."""
    process = start([sys.executable, "-c", code], environment, **streams)
    deadline = time.monotonic() + 30
    while "\nState:\tZ" not in open(f"/proc/{process.pid}/status").read():
        assert time.monotonic() < deadline, "its main thread didn't exit"
        time.sleep(0.01)
    return process


def whence(*arguments):
    command = WHENCE + [str(argument) for argument in arguments]
    run = subprocess.run(command, capture_output=True, text=True, timeout=60, check=True)
    return run.stdout, run.stderr


try:
    zombie = after_main_thread_exits("pass")
    drawn, _ = whence(zombie.pid)
    assert '"  orphan, zombie, started ' in drawn.splitlines()[0], drawn

    writer = after_main_thread_exits(OUTLIVED, {"PORT": "1"}, stdout=subprocess.PIPE)
    drawn, _ = whence(writer.pid)
    assert '"  orphan, started ' in drawn.splitlines()[0], drawn

    reader = start(["/bin/sleep", "90"], {"PORT": "1"}, stdin=writer.stdout)
    pids = [writer.pid, reader.pid, start(["/bin/sleep", "90"]).pid]
    drawn, _ = whence(*pids)
    assert f"in the pipeline of process {writer.pid} (2 of 3 sessions)\n" in drawn, drawn
    assert "same $PORT (2 of 3 sessions)\n" in drawn and "Couldn't" not in drawn, drawn
    assert whence("--ids", reader.pid, *pids) == (f"{writer.pid}\n{reader.pid}\n", "")
finally:
    for process in started:
        process.kill()
        process.wait()
