#!/usr/bin/env python3
"""Runs the built program on far more real processes than the dozens it's meant for."""
from helpers import SLEEP, start, stop_all, whence


def report(environments, is_chain=False):
    """Starts a process in its own session for each environment. Returns what's drawn, and with
    --at-least 1, the launches and the IDs for the first process. In a chain, each process is
    stated to be the origin of the next."""
    sleepers = [start(SLEEP, environment) for environment in environments]
    links = [f"--link={a.pid}:{b.pid}" for a, b in zip(sleepers, sleepers[1:]) if is_chain]
    modes = [[], ["--at-least=1", "--launches"], ["--at-least=1", f"--ids={sleepers[0].pid}"]]
    answers = [whence(sleepers, *links, *mode)[0] for mode in modes]
    stop_all()
    return answers


nested, launches, ids = report({"TEAM": str(n // 100), "JOB": str(n // 5)} for n in range(2000))
assert nested.count('"sleep"') == 2000
assert nested.count("(vanished launcher") == 20 + 400
assert launches.count(": 100 processes; ") == 20 and len(ids.split()) == 100

# Each process differs by one flag from eight others, so it has eight equally supported origins.
sweep, launches, ids = report(
    {f"FLAG{bit}": str(n >> bit & 1) for bit in range(8)} for n in range(256))
assert sweep.count("TIE: one of 8 ") == 256 * 8
assert launches.count("TIE: also in launches ") == 256 * 8 and len(ids.split()) == 1

# In each three, the first shares a variable with the second, which shares two with the third.
outbid, launches, ids = report(
    {name: str(n) for name in names} for n in range(600) for names in ["P", "PXY", "XY"])
assert outbid.count("(vanished launcher") == 600
assert outbid.count("; origin unknown; closest match: session ") == 600
assert launches.count("; closest match: session ") == 600 and len(ids.split()) == 1

# A fourth shares a variable with the first, which gets a weaker link than its match.
weakly, launches, ids = report(
    {name: str(n) for name in names} for n in range(500) for names in ["PQR", "PQXYZ", "XYZ", "R"])
assert weakly.count("(vanished launcher") == 1000
assert weakly.count(" UTC; closest match: session ") == 500
assert "; closest match" not in launches and len(ids.split()) == 2

chain, launches, ids = report([{}] * 2000, is_chain=True)
assert chain.count("] stated: you gave this link\n") == 1999
assert launches.startswith("launch 1: 2000 processes; weakest link: stated\n")
assert len(ids.split()) == 2000
