#!/usr/bin/env python3
"""Runs graphs with pools, on real threads and simulated, and checks them from the --out file.

All is worked out from the times that the run really had, so this needs no allowance for a slow
machine.
"""
import bisect
import random
import re
from collections import defaultdict, namedtuple

from helpers import run_with_times

Step = namedtuple("Step", "cost fails pool needs")


def write_graph(count, slots, unpooled_share):
    rng = random.Random(len(slots))
    steps = []
    with open("graph", "w") as file:
        for number in range(count):
            pool = None if rng.random() < unpooled_share else rng.randrange(len(slots))
            needs = sorted({rng.randrange(number) for _ in range(rng.randrange(3) if number else 0)})
            steps.append(step := Step(rng.randrange(4), number % 1000 == 999, pool, needs))
            file.write(f"s{number} {step.cost}us{' fails' * step.fails}")
            file.write("" if pool is None else f" in p{pool}")
            file.write(" after" * bool(needs) + "".join(f" s{need}" for need in needs) + "\n")
        file.writelines(f"pool p{pool} {size}\n" for pool, size in enumerate(slots))
    return steps


def check_pool(members, slots, starts, ends, ready, waited_for):
    """Checks the pool's limit, and corrects `waited_for` for the steps that waited for a slot."""
    lasting = [step for step in members if starts[step] < ends[step]]
    begun = sorted(starts[step] for step in lasting)
    ended = sorted(ends[step] for step in lasting)

    def running_at(now):
        return bisect.bisect_right(begun, now) - bisect.bisect_right(ended, now)

    assert all(running_at(now) <= slots for now in begun), "a pool had too many steps"
    made_room = {ends[step]: step for step in reversed(lasting) if running_at(ends[step] - 1) == slots}
    moments = sorted(made_room)
    for step in members:
        at = bisect.bisect_right(moments, starts[step])
        if at and moments[at - 1] > ready[step]:
            waited_for[step] = made_room[moments[at - 1]]


def run_and_check(steps, slots, *options):
    ran, rows = run_with_times("graph", *options, check=False)
    assert ran.returncode == 1, options
    assert len(rows) == len(steps)

    starts, ends, ready, waited_for, members = {}, {}, {}, {}, defaultdict(list)
    for number, (step, row) in enumerate(zip(steps, rows)):
        if any(rows[need].outcome != "succeeded" for need in step.needs):
            assert row.outcome == "skipped", row
            continue
        assert row.outcome == ("failed" if step.fails else "succeeded"), row
        starts[number], ends[number] = row.start_us, row.end_us
        waited_for[number] = max(step.needs, key=ends.get, default=None)
        ready[number] = ends.get(waited_for[number], 0)
        assert ready[number] <= starts[number], row
        members[step.pool].append(number)

    for pool, size in enumerate(slots):
        check_pool(members[pool], size, starts, ends, ready, waited_for)
    for number, other in waited_for.items():
        row = rows[number]
        assert row.waited_for == (None if other is None else f"s{other}"), (row, other)

    shares = re.findall(r"^ +\S+ +([\d.]+)%  \w", ran.stdout, re.MULTILINE)
    assert len(shares) == 5 and abs(sum(map(float, shares)) - 100) < 0.3, ran.stdout


# Few slots keep the workers falling asleep and waking each other.
slots = [1, 2, 3]
steps = write_graph(20_000, slots, 0.25)
for workers in ["1", "2", "8", "256"]:
    run_and_check(steps, slots, "--workers", workers)
    run_and_check(steps, slots, "--workers", workers, "--fuse", "0s")

run_and_check(write_graph(1_000_000, [2], 0), [2], "--workers", "4")
slots = [1] * 10_000
run_and_check(write_graph(1_000_000, slots, 0), slots, "--workers", "256", "--simulate")
