#!/usr/bin/env python3
"""Checks the memory that panels and answers take."""
import os
import subprocess
import sys
import tempfile

from measuring import Check, evaluate, exit_by

MB = 1_000_000


def peak(program, job):
    """Returns the most resident memory that one of programs/peak.stet's jobs takes."""
    child = subprocess.Popen([program, job], stdout=subprocess.DEVNULL)
    _, status, usage = os.wait4(child.pid, 0)
    if status != 0:
        sys.exit(f"{job} failed")

    return usage.ru_maxrss * (1 if sys.platform == "darwin" else 1024)


def full_size_checks():
    with tempfile.TemporaryDirectory() as folder:
        program = f"{folder}/peak"
        subprocess.run(["stet", "build", "test/programs/peak.stet", "-o", program], check=True)
        for job, limit in [
            ("mosaics from one row", 130 * MB),
            ("matches from one row", 130 * MB),
            ("mosaics from ten founders", 200 * MB),
        ]:
            yield f"the bytes for {job} are", peak(program, job), limit

        # That's within a quarter of 1 byte for each of 20 million symbols.
        added = peak(program, "short rows in a panel") - peak(program, "short rows")
        yield Check("the bytes that a panel of short rows adds are", added, 25 * MB, floor=15 * MB)


def drawn_checks():
    """Each of memory_samples.stet's calls returns the bytes that it's allowed."""
    calls = [f"{call}({seed})" for call in ["hold_answers", "build_panel"] for seed in range(200)]
    for call, run in zip(calls, evaluate("test/memory_samples.stet", calls)):
        yield f"the bytes for {call} are", run.peak_bytes, run.result


def main():
    exit_by([*full_size_checks(), *drawn_checks()])


main()
