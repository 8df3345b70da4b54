#!/usr/bin/env python3
"""Runs the built program, $PROGRAM, on a real zombie, and on a process that only looks like one."""
import os
import subprocess
import sys
import time

OUTLIVED = """
import ctypes, threading, time
threading.Thread(target=time.sleep, args=[60]).start()
ctypes.CDLL(None).pthread_exit(None)
"""


def line_after_main_thread_exits(code):
    """Runs some Python, and returns the line that's drawn for it before it's collected."""
    process = subprocess.Popen([sys.executable, "-c", code], start_new_session=True)
    try:
        deadline = time.monotonic() + 30
        while "\nState:\tZ" not in open(f"/proc/{process.pid}/status").read():
            assert time.monotonic() < deadline, "its main thread didn't exit"
            time.sleep(0.01)

        # With this script named as a reaper, its child counts as an orphan.
        command = [os.environ["PROGRAM"], "--only", "--reaper", str(os.getpid()), str(process.pid)]
        return subprocess.check_output(command, text=True, timeout=60).splitlines()[0]
    finally:
        process.kill()
        process.wait()


assert '"  orphan, started ' in line_after_main_thread_exits(OUTLIVED)
assert '"  orphan, zombie, started ' in line_after_main_thread_exits("pass")
