#!/usr/bin/env python3
# Times --keep on mirrors of SIZE folders with up to KEEPS addresses, against the same mirrors without.
import os, random, shutil, subprocess, time

SIZE = int(os.environ.get("SIZE", 5_000))
KEEPS = int(os.environ.get("KEEPS", SIZE))
rng = random.Random(1)


# Each shape gives its links as (path, target), the links to keep, and the exit code with those kept.
def pairs():
    links = [(f"m/{n}/twin", f"m/{n ^ 1}") for n in range(SIZE)]
    return links, [f"/{n}/twin/" for n in range(1, SIZE, 2)][:KEEPS], 1


def ring():
    links = [(f"m/{n}/next", f"m/{(n + 1) % SIZE}") for n in range(SIZE)]
    return links, [f"/{n}/next/" for n in range(1, SIZE)][-KEEPS:], 1


def whole_ring():
    links = [(f"m/{n}/next", f"m/{(n + 1) % KEEPS}") for n in range(SIZE)]
    return links, [f"/{n}/next/" for n in range(KEEPS)], 2


def snapshots():
    links = [(f"m/{n + 1}/previous", f"m/{n}") for n in range(SIZE)]
    links += [(f"m/{n}/latest", f"m/{SIZE}") for n in range(SIZE)]
    return links, [f"/{n}/latest/" for n in range(KEEPS)], 1


def disks():
    links = [(f"m/{n}", f"disk/{n}") for n in range(SIZE)]
    links += [(f"disk/{n}/next", f"disk/{(n + 1) % SIZE}") for n in range(SIZE)]
    links += [(f"disk/{n}/pool/x", f"disk/{rng.randrange(SIZE)}/pool") for n in range(SIZE)]
    return links, [f"/{n}/next/" for n in range(1, SIZE)][-KEEPS:], 1


def timed(keeps, exit_code):
    command = [os.environ["PROGRAM"], "m", "--follow", *(f"--keep={path}" for path in keeps)]
    start = time.monotonic()
    run = subprocess.run(command, capture_output=True, text=True, timeout=300)
    seconds = time.monotonic() - start
    assert run.returncode == exit_code and (run.stdout if exit_code == 2 else run.stderr) == "", run.stderr
    excluded = {line.split()[1] for line in run.stdout.splitlines() if line.startswith("  Exclude /")}
    assert not excluded & set(keeps)
    return seconds


for shape in [pairs, ring, whole_ring, snapshots, disks]:
    links, keeps, exit_code = shape()
    for path, target in links:
        os.makedirs(os.path.dirname(path), exist_ok=True)
        os.makedirs(target, exist_ok=True)
        os.symlink("../" * path.count("/") + target, path)
    plain, keeping = timed([], 1), timed(keeps, exit_code)
    print(f"{shape.__name__}: {keeping:.2f} s with {len(keeps)} kept, {plain:.2f} s with none")
    assert keeping < 3 * plain + 5
    for folder in os.listdir():
        shutil.rmtree(folder)
