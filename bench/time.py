"""Times a build of critpath on four million steps in three shapes, and in three ways.

    python3 bench/time.py PROGRAM [ROUNDS]

It prints each whole command's median time and peak memory. The files take 740 MB, and are kept in
tmp/ for the next run.
"""
import os
import random
import statistics
import subprocess
import sys
import time

STEPS = 4_000_000


def repository(rng):
    def package(number):
        return f"//src/team{number % 50}/pkg{number}"

    for number in range(STEPS // 100):
        here = package(number)
        count = rng.randint(1, 4) if number else 0
        needs = "".join(f" {package(rng.randrange(number))}:lib" for _ in range(count))
        objects = [f"{here}:file{file}.o" for file in range(97)]
        yield f"{here}:gen {rng.randint(1, 4)}us{needs and ' after'}{needs}\n"
        for name in objects:
            yield f"{name} {rng.randint(1, 4)}us after {here}:gen\n"
        yield f"{here}:lib {rng.randint(5, 40)}us after {' '.join(objects)}\n"
        yield f"{here}:test {rng.randint(5, 100)}us after {here}:lib\n"


def tangle(rng, reach):
    yield "s0 1us\n"
    for step in range(1, STEPS):
        needs = " ".join(f"s{rng.randrange(max(step - reach, 0), step)}" for _ in range(3))
        yield f"s{step} {rng.randint(1, 4)}us after {needs}\n"


SHAPES = {
    "repository": repository,
    "wide": lambda rng: tangle(rng, STEPS),
    "narrow": lambda rng: tangle(rng, 30),
}

WAYS = {
    "threads": ["--workers", "4"],
    "--fuse 0s": ["--workers", "4", "--fuse", "0s"],
    "--simulate": ["--simulate", "--workers", "64", "--out", "tmp/times.tsv"],
}


def measure(command):
    start = time.monotonic()
    _, status, usage = os.wait4(subprocess.Popen(command, stdout=subprocess.DEVNULL).pid, 0)
    assert status == 0, command
    return time.monotonic() - start, usage.ru_maxrss * 1024 / 1e6


def main(program, rounds="3"):
    os.makedirs("tmp", exist_ok=True)
    print(" " * 10 + "".join(f"{way:>19}" for way in WAYS))
    for shape, lines in SHAPES.items():
        path = f"tmp/{shape}.steps"
        if not os.path.exists(path):
            with open(f"{path}.new", "w") as file:
                file.writelines(lines(random.Random(1)))
            os.rename(f"{path}.new", path)

        row = f"{shape:10}"
        for options in WAYS.values():
            times, peaks = zip(*(measure([program, path, *options]) for _ in range(int(rounds))))
            row += f"{statistics.median(times):8.2f} s{max(peaks):6.0f} MB"
        print(row, flush=True)


main(*sys.argv[1:])
