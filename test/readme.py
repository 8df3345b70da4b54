#!/usr/bin/env python3
"""Runs README.md's commands for a variable's name on real processes."""
import os
import random
import subprocess

from helpers import README, SLEEP, start, start_outlived

LOCALES = ["C", "C.UTF-8"]


def look_up(file, process, place, locale):
    """Runs the command that reads this file, which README.md gives for $11365:4."""
    [command] = [line for line in README.splitlines() if f"/proc/11365/{file} " in line]
    command = command.replace("'4s/", f"'{place}s/").replace("11365", str(process.pid))
    environment = {"PATH": os.environ["PATH"], "LC_ALL": locale}
    run = subprocess.run(command, shell=True, env=environment, capture_output=True, timeout=60)
    return run.stdout + run.stderr


def check(file, process, environment):
    for place, name in enumerate(environment, start=1):
        for locale in LOCALES:
            printed = look_up(file, process, place, locale)
            assert printed == name + b"\n", (environment[name], locale, printed)


# Each byte is tried amid text, and then in runs that may or may not be UTF-8.
rng = random.Random(1)
values = [b"caf\xe9-hunter2"] + [b"a%cb=hunter2" % byte for byte in range(1, 256)]
values += [bytes(rng.choices(b"a= \n\\\x80\xa9\xc3\xe2\xf0\xff", k=n % 12)) for n in range(100)]
names = [b"PASS"] + [b"V%d" % n for n in range(1, len(values))]
everything = dict(zip(names, values))

check("environ", start(SLEEP, everything), everything)
check("task/*/environ", start_outlived(threads=2, environment=everything), everything)
