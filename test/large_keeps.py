#!/usr/bin/env python3
# Times --keep on mirrors of SIZE folders with up to KEEPS addresses, against the same mirrors without.
import os, random, shutil
from large_mirrors import make_links, timed_survey

SIZE = int(os.environ.get("SIZE", 5_000))
KEEPS = int(os.environ.get("KEEPS", SIZE))
rng = random.Random(1)


# Each shape gives its links as (path, target), the links to keep, and the exit code with those kept.
def pairs():
    links = [(f"m/{n}/twin", f"m/{n ^ 1}") for n in range(SIZE)]
    return links, [f"/{n}/twin/" for n in range(1, SIZE, 2)][:KEEPS], 1


def ring():
    links = [(f"m/{n}/next", f"m/{(n + 1) % SIZE}") for n in range(SIZE)]
    return links, [f"/{n}/next/" for n in range(1, SIZE)][-KEEPS:], 1


def whole_ring():
    links = [(f"m/{n}/next", f"m/{(n + 1) % KEEPS}") for n in range(SIZE)]
    return links, [f"/{n}/next/" for n in range(KEEPS)], 2


def snapshots():
    links = [(f"m/{n + 1}/previous", f"m/{n}") for n in range(SIZE)]
    links += [(f"m/{n}/latest", f"m/{SIZE}") for n in range(SIZE)]
    return links, [f"/{n}/latest/" for n in range(KEEPS)], 1


def disks():
    links = [(f"m/{n}", f"disk/{n}") for n in range(SIZE)]
    links += [(f"disk/{n}/next", f"disk/{(n + 1) % SIZE}") for n in range(SIZE)]
    links += [(f"disk/{n}/pool/x", f"disk/{rng.randrange(SIZE)}/pool") for n in range(SIZE)]
    return links, [f"/{n}/next/" for n in range(1, SIZE)][-KEEPS:], 1


def seconds_keeping(keeps, exit_code):
    run = timed_survey("m", "--follow", *(f"--keep={path}" for path in keeps))
    assert run.exit_code == exit_code and (run.stdout if exit_code == 2 else run.stderr) == "", run.stderr
    assert not set(run.excluded) & set(keeps)
    return run.seconds


for shape in [pairs, ring, whole_ring, snapshots, disks]:
    links, keeps, exit_code = shape()
    make_links(".", links)
    plain, keeping = seconds_keeping([], 1), seconds_keeping(keeps, exit_code)
    print(f"{shape.__name__}: {keeping:.2f} s with {len(keeps)} kept, {plain:.2f} s with none")
    assert keeping < 3 * plain + 5
    for folder in os.listdir():
        shutil.rmtree(folder)
