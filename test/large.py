#!/usr/bin/env python3
# Runs large mirrors of the shapes that are hardest for the search. SIZE sets the number of folders.
import os, random, shutil
from large_mirrors import make_links, timed_survey

SIZE = int(os.environ.get("SIZE", 10_000))
rng = random.Random(1)


# Each shape gives its links as (path, target from the top, requests), and the number to exclude.
def packages():
    links = [(f"{n % 100}/{n}/top", ".", 1) for n in range(SIZE)]
    return links, SIZE


def ring():
    return [(f"{n}/next", f"{(n + 1) % SIZE}", 1 + rng.randrange(99)) for n in range(SIZE)], 1


def hub():
    return [("a/all", "b", 0)] + [(f"b/{n}/home", "a", 0) for n in range(SIZE)], 1


def snapshots():
    count = SIZE // 5
    links = [(f"{n + 1}/previous", f"{n}", 1_000_000) for n in range(count)]
    return links + [(f"{n}/latest", f"{count}", 1) for n in range(count)], count


def tangle():
    links = [
        (f"{n}/{name}", f"{rng.randrange(SIZE)}", rng.randrange(50))
        for n in range(SIZE)
        for name in "xy"
    ]
    return links, None


# Every loop is long, and no one folder is on them all, so the shortest is hard to find.
def braid():
    count = SIZE // 2
    links = [(f"{n}/{step}on", f"{(n + step) % count}", 0) for n in range(count) for step in [1, 2]]
    return links, None


for shape in [packages, ring, hub, snapshots, tangle, braid]:
    links, expected = shape()
    make_links("m", [(path, target) for path, target, _ in links])
    with open("counts", "w") as counts:
        counts.writelines(f"{requests} /{path}/file\n" for path, _, requests in links)

    run = timed_survey("m", "--counts", "counts")
    print(f"{shape.__name__}: {len(run.excluded)} of {len(links)} links, {run.seconds:.1f} s")
    assert (run.exit_code, run.stderr) == (1, ""), run.stderr
    assert expected in (None, len(run.excluded))
    shutil.rmtree("m")
