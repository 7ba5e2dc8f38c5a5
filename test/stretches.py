#!/usr/bin/env python3
"""Checks the stretches that a run on real threads reports, against its --out file.

They're worked out from the times that the run really had, so this needs no allowance for a slow
machine.
"""
import re
from collections import Counter

from helpers import run_with_times

WORKERS = 4


def stretch_ends(rows, ends):
    changes = Counter(ends.get(row.waited_for, 0) for row in rows)
    changes.subtract(ends.values())
    times, active, stretches = sorted(changes), 0, []
    for start, end in zip(times, times[1:]):
        active += changes[start]
        if active >= WORKERS:
            continue
        if stretches:
            first, last, gaps = stretches[-1]
            if 100 * (gaps + start - last) <= last - first:
                stretches[-1] = (first, end, gaps + start - last)
                continue
        stretches.append((start, end, 0))
    return [end for _, end, _ in stretches]


# On a thread, even a step that costs nothing takes a moment.
for cost in ["0s", "10us", "20ms"]:
    graph = "docs 400ms\ngen 500ms\n"
    graph += "".join(f"s{step} {cost} after docs\n" for step in range(3))
    graph += "".join(f"c{step} 50ms after gen\n" for step in range(4))
    ran, rows = run_with_times("--workers", str(WORKERS), steps=graph)
    ends = {row.step: row.end_us for row in rows}
    enders = re.findall(r"idle, until (?:(\S+) released|the run ended)", ran.stdout)
    reported = [ends[step] if step else max(ends.values()) for step in enders]
    assert reported == stretch_ends(rows, ends), ran.stdout
