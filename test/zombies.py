#!/usr/bin/env python3
"""Runs the built program on a real zombie, and on a process that only looks like one."""
from helpers import start, start_outlived, wait_for_main_thread, whence

zombie = start(["/bin/true"])
wait_for_main_thread(zombie)
drawn, _ = whence([zombie])
assert '"  orphan, zombie, started ' in drawn.splitlines()[0], drawn

drawn, _ = whence([start_outlived(threads=1)])
assert '"  orphan, started ' in drawn.splitlines()[0], drawn
