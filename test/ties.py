#!/usr/bin/env python3
"""Checks the blame for a tie on real threads, and where a million steps are released at once.

Each large run takes about a second. Following each tied step by itself would take far longer than
the timeout in some.
"""
import re

from helpers import run

MILLION = 1_000_000


def expect_blame(lines, expected, options=("--simulate", "--workers", "256")):
    report = run(*options, steps="\n".join(lines), timeout=60).stdout
    assert re.search(r"idle, until (.*)\. They", report)[1] == expected, report


def names(prefix, count):
    return " ".join(f"{prefix}{number}" for number in range(count))


def fan(count, needs):
    return [f"fan{number} 1s after {needs}" for number in range(count)]


def held(count):
    """Steps that cost nothing, and all end at 1s. Only a pool lets more than 255 steps tie."""
    return ["pool p 1", "big 1s in p", "last 1h after big"] + [
        f"r{number} 0s in p" for number in range(count)
    ]


hits = [f"hit{number} 1s cached after gen" for number in range(10)]
uses = ["use1 200ms after hit1 hit2", "use2 200ms after hit2"]
expect_blame([*hits, "gen 50ms", *uses], "gen released 2 steps", ["--workers", "2"])

rivals = [f"r{number} 1s" for number in range(255)]
expect_blame(
    [*rivals, f"gate 0s after {names('r', 255)}", *fan(MILLION, "gate r7"), "more 1us after r200"],
    "r200 released 1,000,002 steps",
)

# Each step needs the two before it, so there are more paths than could ever be counted. It's
# written backward, and mustn't exhaust a stack.
ladder = [f"s0 0s after {names('r', 255)}", "s1 0s after s0 r0"]
ladder += [f"s{step} 0s cached after s{step - 1} s{step - 2}" for step in range(2, MILLION)]
expect_blame([*rivals, *ladder, *fan(256, f"s{MILLION - 1}")][::-1], "r254 released 258 steps")

half = MILLION // 2
expect_blame(
    [*held(half), f"gate 0s after {names('r', half)}", *fan(half, "gate"), "more 0s after r4321"],
    "r4321 released 500,002 steps",
)
expect_blame(
    held(half) + [f"s{step} 1s after r{step} r{(step + 1) % half}" for step in range(half)],
    "r0 released 2 steps",
)

# Each tied step joins a ladder at another rung, so no two release the same steps.
ladder = ["s0 0s after r0", "s1 0s after r1 s0"]
ladder += [f"s{step} 0s after r{step} s{step - 1} s{step - 2}" for step in range(2, half)]
expect_blame([*held(half), *ladder, *fan(256, f"s{half - 1}")][::-1], "r0 released 500,256 steps")
