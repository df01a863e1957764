"""What work.py and memory.py share: counting the cost of calls, and holding figures to limits."""
import json
import subprocess
import sys
from typing import NamedTuple


class Run(NamedTuple):
    result: int
    work: int
    peak_bytes: int


class Check(NamedTuple):
    """A figure that has to be at most `limit`. One that isn't above `floor` was measured wrongly."""

    what: str
    value: float
    limit: float
    floor: float = 0


def evaluate(module, calls):
    """Runs each call of a module's functions by itself, and returns a Run for each."""
    command = ["stet", "eval", module, "--cost", "--json", "--for", "5m", *calls]
    done = subprocess.run(command, stdout=subprocess.PIPE, text=True)
    if done.returncode != 0:
        sys.exit(f"couldn't run {module}: {done.stdout}")

    runs = []
    for _, line in zip(calls, json.loads(done.stdout)["lines"], strict=True):
        [case] = line["cases"]
        [result] = case["results"]
        runs.append(Run(int(result), case["work"], case["peak_bytes"]))
    return runs


def is_within(check):
    is_ok = check.floor < check.value <= check.limit
    figures = f"{round(check.value, 1):,}, and the limit is {check.limit:,}"
    print(f"{'ok' if is_ok else 'FAILED'}: {check.what} {figures}")
    return is_ok


def exit_by(checks):
    """Prints every check, given as a Check or its fields, and exits with 1 if any of them fails."""
    sys.exit(0 if all([is_within(Check(*check)) for check in checks]) else 1)
