#!/usr/bin/env python3
"""Checks that each of several real threads took the best ready step, from the --out file alone.

The file doesn't say when a worker held the lock. But without fusing, it chose each step between the
end of its previous one and that step's start, and had counted off the previous one by then. So this
needs no allowance for a slow machine.
"""
import heapq
import random
from collections import namedtuple

from helpers import run_with_times

Span = namedtuple("Span", "start end worker step")
NEVER = float("inf")


def write_graph(count, reach):
    """Writes a graph in no order, and returns each step's prerequisites and remaining chain."""
    rng = random.Random(reach)
    order = rng.sample(range(count), count)
    costs = [rng.randint(1, 4) for _ in order]
    needs = [set() for _ in order]
    for at in range(1, count):
        for _ in range(rng.randrange(4)):
            needs[order[at]].add(order[rng.randrange(max(at - reach, 0), at)])

    chains = costs[:]
    for step in reversed(order):
        for need in needs[step]:
            chains[need] = max(chains[need], costs[need] + chains[step])

    with open("graph", "w") as file:
        for step, cost in enumerate(costs):
            names = "".join(f" s{need}" for need in needs[step])
            file.write(f"s{step} {cost}us{names and ' after'}{names}\n")
    return needs, chains


def run_for_spans(workers, chains):
    _, rows = run_with_times("graph", "--workers", str(workers), "--fuse", "0s")
    assert [row.chain_us for row in rows] == chains, "a remaining chain is wrong"
    return [Span(row.start_us, row.end_us, row.worker, step) for step, row in enumerate(rows)]


def check_choices(spans, needs, chains):
    chosen_from = [0] * len(spans)
    counted_off_by = [NEVER] * len(spans)
    latest = {}
    for span in sorted(spans):
        if previous := latest.get(span.worker):
            assert previous.end <= span.start, f"{previous} overlaps {span}"
            chosen_from[span.step] = previous.end
            counted_off_by[previous.step] = span.start
        latest[span.worker] = span

    queued_by = [max((counted_off_by[need] for need in own), default=-1) for own in needs]
    unqueued = sorted(range(len(spans)), key=lambda step: -queued_by[step])

    # A step that was surely queued before another was chosen, and surely chosen after that one
    # started, has to rank below it.
    waiting = []
    for span in sorted(spans, key=lambda span: chosen_from[span.step]):
        now = chosen_from[span.step]
        while unqueued and queued_by[unqueued[-1]] < now:
            step = unqueued.pop()
            heapq.heappush(waiting, (-chains[step], step))

        unsure = []
        while waiting and waiting[0] < (-chains[span.step], span.step):
            _, better = entry = heapq.heappop(waiting)
            assert chosen_from[better] <= span.start, f"{span} was chosen over {spans[better]}"
            if chosen_from[better] > now:
                unsure.append(entry)
        for entry in unsure:
            heapq.heappush(waiting, entry)


# The first graph is wide, and needs a second word in the top level of the ready queue.
for count, reach in [(300_000, 300_000), (20_000, 10)]:
    needs, chains = write_graph(count, reach)
    for workers in [2, 4, 16]:
        check_choices(run_for_spans(workers, chains), needs, chains)
