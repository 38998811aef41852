#!/usr/bin/env python3
# Runs large mirrors of the shapes that are hardest for the search. SIZE sets the number of folders.
import os, random, shutil, subprocess, time

SIZE = int(os.environ.get("SIZE", 10_000))
rng = random.Random(1)


# Each shape gives its links as (path, target from the top, requests), and the number to exclude.
def packages():
    links = [(f"{n % 100}/{n}/top", ".", 1) for n in range(SIZE)]
    return links, SIZE


def ring():
    return [(f"{n}/next", f"{(n + 1) % SIZE}", 1 + rng.randrange(99)) for n in range(SIZE)], 1


def hub():
    return [("a/all", "b", 0)] + [(f"b/{n}/home", "a", 0) for n in range(SIZE)], 1


def snapshots():
    count = SIZE // 5
    links = [(f"{n + 1}/previous", f"{n}", 1_000_000) for n in range(count)]
    return links + [(f"{n}/latest", f"{count}", 1) for n in range(count)], count


def tangle():
    links = [
        (f"{n}/{name}", f"{rng.randrange(SIZE)}", rng.randrange(50))
        for n in range(SIZE)
        for name in "xy"
    ]
    return links, None


# Every loop is long, and no one folder is on them all, so the shortest is hard to find.
def braid():
    count = SIZE // 2
    links = [(f"{n}/{step}on", f"{(n + step) % count}", 0) for n in range(count) for step in [1, 2]]
    return links, None


for shape in [packages, ring, hub, snapshots, tangle, braid]:
    links, expected = shape()
    with open("counts", "w") as counts:
        for path, target, requests in links:
            folder = os.path.dirname(f"m/{path}")
            os.makedirs(folder, exist_ok=True)
            os.makedirs(f"m/{target}", exist_ok=True)
            os.symlink("../" * path.count("/") + target, f"m/{path}")
            counts.write(f"{requests} /{path}/file\n")

    start = time.monotonic()
    command = [os.environ["PROGRAM"], "m", "--counts", "counts"]
    run = subprocess.run(command, capture_output=True, text=True, timeout=300)
    excluded = run.stdout.count("\n  Exclude /")
    print(f"{shape.__name__}: {excluded} of {len(links)} links, {time.monotonic() - start:.1f} s")
    assert (run.returncode, run.stderr) == (1, ""), run.stderr
    assert expected in (None, excluded)
    shutil.rmtree("m")
