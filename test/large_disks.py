#!/usr/bin/env python3
# Times --follow on a web root of SIZE links to another disk, against the same folders inside it.
import os, random, shutil
from large_mirrors import make_links, timed_survey

SIZE = int(os.environ.get("SIZE", 5_000))
rng = random.Random(1)

# Each shape gives the links in folder n, as (name, target from the folders' parent), and the number to exclude.
SHAPES = {
    "plain": (lambda n: [], 0),
    "itself": (lambda n: [("self", f"{n}")], SIZE),
    "parent": (lambda n: [("parent", ".")], SIZE),
    "home": (lambda n: [("home", os.path.abspath("m"))], SIZE),
    "ring": (lambda n: [("next", f"{(n + 1) % SIZE}"), ("home", os.path.abspath("m"))], SIZE + 1),
    "tangle": (lambda n: [(name, f"{rng.randrange(SIZE)}/pool") for name in ["x", "pool/y"]], None),
}


def checked_survey(expected, *arguments):
    run = timed_survey(*arguments)
    assert (run.exit_code, run.stderr) == (expected != 0, ""), run.stderr
    assert expected in (None, len(run.excluded))
    return run


for shape, (links_in, expected) in SHAPES.items():
    for n in range(SIZE):
        os.makedirs(f"disk/{n}/pool")
    make_links(".", [(f"m/{n}", f"disk/{n}") for n in range(SIZE)])
    make_links("disk", [(f"{n}/{name}", target) for n in range(SIZE) for name, target in links_in(n)])
    outside = checked_survey(expected, "m", "--follow")
    assert outside.stdout.startswith(f"Surveyed {2 * SIZE + 1:,} folders")
    assert outside.stdout.partition("Followed out of the mirror:\n")[2].count("\n") == SIZE

    shutil.rmtree("m")
    os.rename("disk", "m")
    inside = checked_survey(expected, "m")
    shutil.rmtree("m")
    print(f"{shape}: {outside.seconds:.2f} s outside, {inside.seconds:.2f} s inside")

    # This allows for a busy machine, but not for work that grows with the square of the links.
    assert outside.seconds < 3 * inside.seconds + 2
