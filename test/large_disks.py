#!/usr/bin/env python3
# Times --follow on a web root of SIZE links to another disk, against the same folders inside it.
import os, random, shutil, subprocess, time

SIZE = int(os.environ.get("SIZE", 5_000))
rng = random.Random(1)

# Each shape gives the links in folder n, as (name, target from the folders' parent), and the number to exclude.
SHAPES = {
    "plain": (lambda n: [], 0),
    "itself": (lambda n: [("self", f"{n}")], SIZE),
    "parent": (lambda n: [("parent", ".")], SIZE),
    "home": (lambda n: [("home", os.path.abspath("m"))], SIZE),
    "ring": (lambda n: [("next", f"{(n + 1) % SIZE}"), ("home", os.path.abspath("m"))], SIZE + 1),
    "tangle": (lambda n: [(name, f"{rng.randrange(SIZE)}/pool") for name in ["x", "pool/y"]], None),
}


def timed(expected, *arguments):
    start = time.monotonic()
    run = subprocess.run([os.environ["PROGRAM"], *arguments], capture_output=True, text=True, timeout=300)
    assert (run.returncode, run.stderr) == (expected != 0, ""), run.stderr
    assert expected in (None, run.stdout.count("\n  Exclude /"))
    return time.monotonic() - start, run.stdout


for shape, (links_in, expected) in SHAPES.items():
    os.mkdir("m")
    for n in range(SIZE):
        os.makedirs(f"disk/{n}/pool")
        os.symlink(f"../disk/{n}", f"m/{n}")
        for name, target in links_in(n):
            os.symlink(os.path.join("../" * (name.count("/") + 1), target), f"disk/{n}/{name}")
    outside, report = timed(expected, "m", "--follow")
    assert report.startswith(f"Surveyed {2 * SIZE + 1:,} folders")
    assert report.partition("Followed out of the mirror:\n")[2].count("\n") == SIZE

    shutil.rmtree("m")
    os.rename("disk", "m")
    inside, _ = timed(expected, "m")
    shutil.rmtree("m")
    print(f"{shape}: {outside:.2f} s outside, {inside:.2f} s inside")

    # This allows for a busy machine, but not for work that grows with the square of the links.
    assert outside < 3 * inside + 2
