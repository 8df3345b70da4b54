#!/usr/bin/env python3
"""Runs README.md's commands for a variable's name on real processes."""
import os
import pathlib
import subprocess

README = (pathlib.Path(__file__).resolve().parent.parent / "README.md").read_text("utf-8")
LOCALES = ["C", "C.UTF-8"]
started = []


def start(command, environment):
    started.append(subprocess.Popen(command, env=environment))
    return started[-1]


def look_up(file, process, place, locale):
    """Runs the command that reads this file, which README.md gives for $11365:4."""
    [command] = [line for line in README.splitlines() if f"/proc/11365/{file} " in line]
    command = command.replace("'4s/", f"'{place}s/").replace("11365", str(process.pid))
    environment = {"PATH": os.environ["PATH"], "LC_ALL": locale}
    run = subprocess.run(command, shell=True, env=environment, capture_output=True, timeout=60)
    return run.stdout + run.stderr


try:
    sleeper = start(["/bin/sleep", "90"], {b"PASS": b"caf\xe9-hunter2"})
    for locale in LOCALES:
        printed = look_up("environ", sleeper, 1, locale)
        assert printed == b"PASS\n", (locale, printed)
finally:
    for process in started:
        process.kill()
        process.wait()
