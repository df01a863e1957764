#!/usr/bin/env python3
"""Checks how the package's work and memory grow with the size of a panel.

The claims count searches, and can't see a loop that was added beside them. `stet eval --cost`
counts all of a call's work, and gives the same count on every run, however busy the machine is.
"""
import sys
from typing import NamedTuple

from measuring import evaluate, exit_by


class Cost(NamedTuple):
    build: int
    without: int
    matches: int
    explain: int
    fill: int
    peak_bytes: int


def measure(sample, match_count, piece_count):
    """Measures one of work_samples.stet's samples, which has to give the answers it's made for."""
    counts = {"build": 0, "without": 0, "matches": match_count, "explain": piece_count, "fill": 0}
    calls = [f"{sample}.do(:{job})" for job in counts]
    runs = evaluate("test/work_samples.stet", calls)
    for call, run, expected in zip(calls, runs, counts.values()):
        if run.result != expected:
            sys.exit(f"{call} gave {run.result}, and not {expected}")

    # Every call builds the sample, so a job's work is what it adds to that.
    baseline, *jobs = runs
    return Cost(baseline.work, *(job.work - baseline.work for job in jobs), baseline.peak_bytes)


def relatives(rows, blocks):
    return measure(f"relatives({rows}, {blocks})", blocks - 1, blocks // 2 + 1)


def dropouts(rows):
    return measure(f"dropouts({rows})", 1, 1)


def crowd(rows, is_listed):
    return measure(f"crowd({rows}, {1 if is_listed else 100})", int(is_listed), 2)


def speckled(size):
    return measure(f"speckled({size})", size // 2, size)


def stored_speckled(size, copies):
    return measure(f"speckled({size}).with_copies({copies})", size // 2, size)


def stored_relatives(rows):
    return measure(f"relatives({rows}, 8).with_copies(1)", 7, 5)


def parents(kept, rows, has_unknown):
    return measure(f"parents({kept}, {rows}, {str(has_unknown).lower()})", 32 if kept else 0, 64)


def holed_staircase(rows):
    return measure(f"holed_staircase({rows})", rows // 2 + 1, 2)


def holed_speckles(count):
    return measure(f"holed_speckles({count})", count, 2 * count)


def main():
    small, tall, wide = relatives(64, 8), relatives(64 * 128, 8), relatives(64, 8 * 16)
    short, long = dropouts(64), dropouts(64 * 16)
    few, many = crowd(256, is_listed=True), crowd(256 * 16, is_listed=True)
    unnamed = crowd(256 * 16, is_listed=False).matches / crowd(256, is_listed=False).matches
    brief, lengthy = speckled(256), speckled(256 * 16)
    checks = [
        # A search compares 14 rows in place of 7. A scan would read 128 times as many.
        ("128 times the rows multiply longest_matches by", tall.matches / small.matches, 3),
        ("128 times the rows multiply explain by", tall.explain / small.explain, 3),
        # There are 13 to 18 times as many answers, and each should cost what it did.
        ("16 times the positions multiply longest_matches by", wide.matches / small.matches, 24),
        ("16 times the positions multiply explain by", wide.explain / small.explain, 20),
        # Comparisons are 16 times as long, and two logarithms grow from 7 to 11, which makes 40.
        # Following one row at a time would make over 256.
        ("16 times the dropouts multiply longest_matches by", long.matches / short.matches, 48),
        ("16 times the dropouts multiply explain by", long.explain / short.explain, 28),
        # The rows that are named have to be sorted, so a logarithm grows from 9 to 13.
        ("16 times the named rows multiply longest_matches by", many.matches / few.matches, 24),
        ("16 times the named rows multiply explain by", many.explain / few.explain, 24),
        # A match that's under min_size has to be found, but its rows don't.
        ("16 times the unnamed rows multiply longest_matches by", unnamed, 2),
        # An answer should cost the same however many came before it.
        ("16 times the answers multiply longest_matches by", lengthy.matches / brief.matches, 18),
        ("16 times the answers multiply explain by", lengthy.explain / brief.explain, 18),
        # Building sorts the rows once at each position.
        ("128 times the rows multiply building by", tall.build / small.build, 256),
        ("16 times the positions multiply building by", wide.build / small.build, 20),
        # That's 1 for the symbol and 4 for the index, with a little for each row and position.
        ("the bytes for each stored symbol are", long.peak_bytes / 1024**2, 5.2),
    ]

    # Comparing the query with its own stored copy would read the whole row for each answer, and
    # stepping over the same rows at each probe would add a logarithm.
    for what, less, more, limit in [
        ("128 times the rows", stored_relatives(64), stored_relatives(64 * 128), 3),
        ("16 times the answers", stored_speckled(256, 1), stored_speckled(256 * 16, 1), 18),
        ("16 times as many of them", stored_speckled(16, 256), stored_speckled(16, 256 * 16), 17),
    ]:
        for job in ["matches", "explain"]:
            growth = getattr(more, job) / getattr(less, job)
            checks.append((f"with rows left out, {what} multiply {job} by", growth, limit))

    # With a few rows kept, the others should cost a query no more than a binary search does. That
    # doesn't count the work of `without`, which is in step with the rows.
    for has_unknown in [False, True]:
        for kept in [0, 1, 2, 7]:
            less, more = parents(kept, 64, has_unknown), parents(kept, 64 * 128, has_unknown)
            for job in ["matches", "explain", "fill"]:
                what = f"with {kept} kept{' and unknowns' * has_unknown}, 128 times the rows"
                growth = (getattr(more, job) - more.without) / (getattr(less, job) - less.without)
                checks.append((f"{what} multiply {job} by", growth, 3))

    # With an unknown symbol, every job's work is in step with the number of stored symbols.
    low, high = holed_staircase(128), holed_staircase(128 * 4)
    sparse, dense = holed_speckles(256), holed_speckles(256 * 16)
    for shape, less, more in [("overlapping", low, high), ("short", sparse, dense)]:
        for job in ["build", "matches", "explain", "fill"]:
            what = f"with unknowns and {shape} matches, 16 times the symbols multiply {job} by"
            checks.append((what, getattr(more, job) / getattr(less, job), 20))

    # That's 1 for the symbol and 1 for whether it's in a short gap.
    per_symbol = high.peak_bytes / (512 * 1024)
    checks.append(("with unknowns, the bytes for each stored symbol are", per_symbol, 2.2))

    exit_by(checks)


main()
