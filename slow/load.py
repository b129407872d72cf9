#!/usr/bin/env python3
"""Times builds on a checker's set of twelve A0 pairs.

    python3 slow/load.py FOLDER PROGRAM...

It draws the sheets into FOLDER if they aren't there, which takes 2.5 GB. Each build then compares
the pairs one after another, several times over, and all builds must print the same lists.
"""
import concurrent.futures
import os
import shutil
import statistics
import subprocess
import sys
import time

sys.path.append(os.path.join(os.path.dirname(__file__), "..", "test"))
import details

PAIRS = range(12)
ROUNDS = 5


def scale_of(pair):
    return 2 if pair >= 10 else 1


def names_of(pair):
    return [f"{sys.argv[1]}/{pair}-{age}.pbm" for age in ("old", "new")]


def draw(pair):
    if not os.path.exists(names_of(pair)[1]):
        details.write_pair(names_of(pair), pair, scale=scale_of(pair), specks=300 * (pair % 2))


def compare(program, pair):
    """Returns the seconds, the peak memory in MB and the list."""
    options = ["-o", f"{sys.argv[1]}/reports/{pair}", "-t", str(2 * scale_of(pair))]
    start = time.perf_counter()
    with subprocess.Popen([program, *names_of(pair), *options], stdout=subprocess.PIPE) as child:
        listing = child.stdout.read()
        _, status, usage = os.wait4(child.pid, 0)
    assert os.waitstatus_to_exitcode(status) == 1, (program, pair)
    return time.perf_counter() - start, usage.ru_maxrss / 1024, listing


def run_round(program):
    shutil.rmtree(f"{sys.argv[1]}/reports", ignore_errors=True)
    os.sync()
    return [compare(program, pair) for pair in PAIRS]


def main():
    os.makedirs(sys.argv[1], exist_ok=True)
    with concurrent.futures.ProcessPoolExecutor() as pool:
        list(pool.map(draw, PAIRS))

    programs = sys.argv[2:]
    rounds = [[run_round(program) for program in programs] for _ in range(ROUNDS)]
    for program, runs in zip(programs, zip(*rounds)):
        seconds = [statistics.median(run[pair][0] for run in runs) for pair in PAIRS]
        peaks = [max(run[pair][1] for run in runs) for pair in PAIRS]
        print(f"{program}: {sum(seconds):.3f} s, {peaks[0]:.0f} MB at 600 dpi, {max(peaks):.0f} MB")
        print("  ms for each pair:", *(f"{1000 * each:.0f}" for each in seconds))
        assert all(run[pair][2] == rounds[0][0][pair][2] for run in runs for pair in PAIRS)


if __name__ == "__main__":
    main()
