"""Starts real processes for the scripts in this folder, and runs the built program, $PROGRAM."""
import atexit
import os
import pathlib
import subprocess
import sys
import time

README = (pathlib.Path(__file__).resolve().parent.parent / "README.md").read_text("utf-8")
SLEEP = ["/bin/sleep", "90"]

# With the script named as a reaper, its children count as orphans. With --only, nothing else that's
# running can change an answer.
WHENCE = [os.environ["PROGRAM"], "--only", "--reaper", str(os.getpid())]

_OUTLIVED = """
import ctypes, sys, threading, time
for _ in range(int(sys.argv[1])):
    threading.Thread(target=time.sleep, args=[90]).start()
ctypes.CDLL(None).pthread_exit(None)
"""
_started = []


def start(command, environment={}, **streams):
    """Starts a process in a session of its own, with just these variables and streams."""
    streams = dict.fromkeys(["stdin", "stdout", "stderr"], subprocess.DEVNULL) | streams
    _started.append(subprocess.Popen(command, env=environment, start_new_session=True, **streams))
    return _started[-1]


def start_outlived(threads, environment={}, **streams):
    """Returns a process whose main thread has exited, while this many others still run."""
    process = start([sys.executable, "-c", _OUTLIVED, str(threads)], environment, **streams)
    wait_for_main_thread(process)
    return process


def wait_for_main_thread(process):
    """Waits until its main thread has exited, without collecting the process."""
    wait_for_status(process.pid, "State:\tZ")


def wait_for_status(pid, line_start):
    wait_until(lambda: has_status(pid, line_start), f"process {pid} to show {line_start!r}")


def has_status(pid, line_start):
    with open(f"/proc/{pid}/status") as status:
        return any(line.startswith(line_start) for line in status)


def wait_until(is_done, what):
    deadline = time.monotonic() + 30
    while not is_done():
        assert time.monotonic() < deadline, f"gave up waiting for {what}"
        time.sleep(0.01)


@atexit.register
def stop_all():
    """Kills and collects all that was started. This also runs when the script ends or fails."""
    for process in _started:
        process.kill()
    for process in _started:
        process.wait()
    _started.clear()


def whence(processes, *options):
    """Runs the program on these processes. Returns its standard output and standard error."""
    command = WHENCE + [str(word) for word in [*options, *(process.pid for process in processes)]]
    run = subprocess.run(command, capture_output=True, text=True, timeout=60)
    assert run.returncode == 0, (run.returncode, run.stderr)
    return run.stdout, run.stderr
