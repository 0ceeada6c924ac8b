#!/usr/bin/env python3
"""Runs test/pace.py at full length, which takes about five minutes. With `table`, it measures
README.md's table of paces instead, which takes about ten.

    stet build && PROGRAM=tmp/main PORT=5683 slow/paces.py"""
import pathlib
import sys

sys.path.append(str(pathlib.Path(__file__).parent.parent / "test"))
from pace import CHANGING_BACK, check, drawn, longest_delay

ALWAYS_NEW = [("", lambda n: b"%d" % n), ("", lambda n: b"job %d" % n)]

if sys.argv[1:] == ["table"]:
    for hosts, pace in [(1, 1000), (49, 1), (49, 100), (49, 300), (49, 1000)]:
        for query, value_at in ALWAYS_NEW + CHANGING_BACK:
            delay = longest_delay(lambda _: query, value_at, 20, hosts, pace)
            print(f"{hosts},000 at {pace}/s, {value_at(1)} [{query}]: {delay:.3f} s", flush=True)
else:
    for query, value_at in CHANGING_BACK:
        check(query or "No conditions", longest_delay(lambda _: query, value_at, 40, settle=180))
    for seed in range(1, 9):
        check(f"Drawn with seed {seed}", longest_delay(*drawn(seed), seconds=10))
