"""What the Python scripts share. Each runs in an empty folder, with the program in PROGRAM."""
import os
import subprocess
from collections import namedtuple

# A line of the --out file. A column that's empty is None.
Row = namedtuple("Row", "step outcome chain_us worker start_us end_us waited_for")


def run(*arguments, steps=None, check=True, timeout=120):
    """Runs the program, with any `steps` as its input. With `check`, it has to exit with 0."""
    command = [os.environ["PROGRAM"], *arguments]
    return subprocess.run(
        command, input=steps, stdout=subprocess.PIPE, text=True, check=check, timeout=timeout
    )


def read_row(line):
    step, outcome, chain_us, worker, start_us, end_us, waited_for = line.rstrip("\n").split("\t")
    start, end = (int(start_us), int(end_us)) if start_us or end_us else (None, None)
    return Row(step, outcome, int(chain_us), worker or None, start, end, waited_for or None)


def run_with_times(*arguments, **options):
    """As `run`, but also returns the rows of --out, which are in the order of the steps' lines."""
    ran = run(*arguments, "--out", "times", **options)
    with open("times") as file:
        assert tuple(next(file).split()) == Row._fields
        return ran, [read_row(line) for line in file]
