#!/usr/bin/env python3
"""Checks the memory that panels and answers take."""
import json
import os
import subprocess
import sys
import tempfile

MB = 1_000_000


def is_within(what, value, limit):
    is_ok = 0 <= value <= limit
    print(f"{'ok' if is_ok else 'FAILED'}: {what}: {value:,} bytes, and the limit is {limit:,}")
    return is_ok


def peak(program, job):
    """Returns the most resident memory that one of programs/peak.stet's jobs takes."""
    child = subprocess.Popen([program, job], stdout=subprocess.DEVNULL)
    _, status, usage = os.wait4(child.pid, 0)
    if status != 0:
        sys.exit(f"{job} failed")

    return usage.ru_maxrss * (1 if sys.platform == "darwin" else 1024)


def full_size_checks():
    with tempfile.TemporaryDirectory() as folder:
        program = f"{folder}/peak"
        subprocess.run(["stet", "build", "test/programs/peak.stet", "-o", program], check=True)
        for job, limit in [
            ("mosaics from one row", 130 * MB),
            ("matches from one row", 130 * MB),
            ("mosaics from ten founders", 200 * MB),
        ]:
            yield job, peak(program, job), limit

        # That's within a quarter of 1 byte for each of 20 million symbols.
        added = peak(program, "short rows in a panel") - peak(program, "short rows")
        yield "a panel of short rows, off its figure by", abs(added - 20 * MB), 5 * MB


def weigh(lines):
    """Runs calls of memory_samples.stet, and yields each with its peak of heap and the number it returns."""
    command = ["stet", "eval", "test/memory_samples.stet", "--cost", "--json", "--for", "5m", *lines]
    run = subprocess.run(command, stdout=subprocess.PIPE, text=True)
    if run.returncode != 0:
        sys.exit(f"couldn't run memory_samples.stet: {run.stdout}")

    for line, report in zip(lines, json.loads(run.stdout)["lines"], strict=True):
        [case] = report["cases"]
        yield line, case["peak_bytes"], int(case["results"][0])


def main():
    drawn = [f"{call}({seed})" for call in ["hold_answers", "build_panel"] for seed in range(200)]
    checks = [*full_size_checks(), *weigh(drawn)]
    sys.exit(0 if all([is_within(*check) for check in checks]) else 1)


main()
