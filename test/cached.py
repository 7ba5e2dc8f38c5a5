#!/usr/bin/env python3
"""Runs graphs with cached steps, on real threads and simulated, and checks the --out file.

A cached step costs an hour in these files, so a thread that ran one would time out.
"""
import random
from collections import Counter

from helpers import run_with_times


def random_graph(count, reach, cached_share):
    """Returns each step's mark and prerequisites. The last few steps may fail."""
    rng = random.Random(reach)
    steps = []
    for number in range(count):
        mark = "cached" if rng.random() < cached_share else ""
        if number > count * 0.9 and rng.randrange(100) == 0:
            mark = "fails"
        earlier = range(max(number - reach, 0), number)
        steps.append((mark, rng.sample(earlier, min(rng.randrange(4), len(earlier)))))
    return steps


def write_backward(steps):
    """Each step comes before its prerequisites, and every third one is in a pool."""
    with open("graph", "w") as file:
        file.write("pool p 2\n")
        for number, (mark, needs) in reversed(list(enumerate(steps))):
            cost = "1h" if mark == "cached" else "1us"
            names = "".join(f" s{need}" for need in needs)
            pool = " in p" * (number % 3 == 0)
            file.write(f"s{number} {cost} {mark}{pool}{names and ' after'}{names}\n")


def run_and_check(steps, *options):
    ran, rows = run_with_times("graph", *options, check=False)
    rows.reverse()
    assert len(rows) == len(steps)

    ends = {}
    for number, ((mark, needs), row) in enumerate(zip(steps, rows)):
        if any(need not in ends for need in needs):
            assert row.outcome == "skipped", row
            continue
        ready = max((ends[need] for need in needs), default=0)
        if mark == "cached":
            assert row.outcome == "cached" and row.worker is None, row
            assert row.start_us == row.end_us == ready, row
        else:
            assert row.outcome == ("failed" if mark else "succeeded"), row
            assert row.worker and ready <= row.start_us, row
        if mark != "fails":
            ends[number] = row.end_us

    counts = Counter(row.outcome for row in rows)
    outcomes = ["succeeded", "cached", "failed", "skipped"]
    summary = ", ".join(f"{counts[outcome]:,} {outcome}" for outcome in outcomes)
    assert ran.stdout.splitlines()[0].endswith(f": {summary}"), ran.stdout
    assert ran.returncode == (counts["failed"] > 0), options
    return ran.stdout, counts


# A narrow graph keeps the workers falling asleep and waking each other.
write_backward(steps := random_graph(20_000, 6, 0.5))
for workers in ["1", "2", "8", "256"]:
    run_and_check(steps, "--workers", workers)
    report, counts = run_and_check(steps, "--workers", workers, "--fuse", "0s")
    assert f"({counts['succeeded'] + counts['failed']:,} handovers)" in report, report

write_backward(steps := random_graph(1_000_000, 1_000_000, 0.8))
run_and_check(steps, "--workers", "4")

# A chain of a million cached steps mustn't exhaust a stack, with fusing or without.
write_backward(steps := [
    ("cached" if 1 < number < 1_000_000 else "", [number - 1] * (number > 0))
    for number in range(1_000_001)
])
assert "(2 handovers)" in run_and_check(steps, "--workers", "4")[0]
assert "(3 handovers)" in run_and_check(steps, "--simulate", "--fuse", "0s")[0]
