#!/usr/bin/env python3
"""Checks the stretches that a run on real threads reports, against its --out file.

They're worked out from the times that the run really had, so this needs no allowance for a slow
machine.
"""
import os
import re
import subprocess
from collections import Counter

WORKERS = 4


def run(graph):
    options = ["--workers", str(WORKERS), "--out", "times"]
    report = subprocess.check_output([os.environ["PROGRAM"], *options], input=graph, text=True)
    with open("times") as file:
        rows = [line.rstrip("\n").split("\t") for line in file][1:]
    return report, {row[0]: int(row[5]) for row in rows}, {row[0]: row[6] for row in rows}


def stretch_ends(ends, waited_for):
    changes = Counter(ends.get(other, 0) for other in waited_for.values())
    changes.subtract(ends.values())
    times, active, stretches = sorted(changes), 0, []
    for start, end in zip(times, times[1:]):
        active += changes[start]
        if active >= WORKERS:
            continue
        if stretches:
            first, last, gaps = stretches[-1]
            if 100 * (gaps + start - last) <= last - first:
                stretches[-1] = (first, end, gaps + start - last)
                continue
        stretches.append((start, end, 0))
    return [end for _, end, _ in stretches]


# On a thread, even a step that costs nothing takes a moment.
for cost in ["0s", "10us", "20ms"]:
    graph = "docs 400ms\ngen 500ms\n"
    graph += "".join(f"s{step} {cost} after docs\n" for step in range(3))
    graph += "".join(f"c{step} 50ms after gen\n" for step in range(4))
    report, ends, waited_for = run(graph)
    enders = re.findall(r"idle, until (?:(\S+) released|the run ended)", report)
    reported = [ends[step] if step else max(ends.values()) for step in enders]
    assert reported == stretch_ends(ends, waited_for), report
