#!/usr/bin/env python3
# Links at Linux's limit of 4,095 bytes for a path. A loop is found, or the survey is incomplete.
import os, subprocess

HERE = os.getcwdb()


# Makes folders below the working one until `name` there has a path of this size, and goes there.
def descend(name, size):
    while (left := size - len(os.getcwdb() + b"/" + name)) > 0:
        # A byte that isn't UTF-8 takes four in the program's text, but Linux counts it as one.
        folder = b"\xff" * (200 if left > 250 else left - 1)
        os.mkdir(folder)
        os.chdir(folder)


def start_mirror():
    os.chdir(HERE)
    subprocess.run(["rm", "-rf", "m"], check=True)
    os.mkdir("m")
    os.chdir("m")


def survey(*options):
    run = subprocess.run([os.environ["PROGRAM"], "m", *options], cwd=HERE, capture_output=True, timeout=60)
    assert (b"INCOMPLETE" in run.stdout) == (b"not surveyed" in run.stderr) == (run.returncode == 3)
    return run


# A link to itself leads nowhere, but Linux's error is of the same kind as for a path that's too long.
for size, target, expected in [(4095, ".", 1), (4096, ".", 3), (4095, "up", 0), (4096, "up", 3)]:
    start_mirror()
    descend(b"up", size)
    os.symlink(target, "up")
    assert survey().returncode == expected, (size, target)

# A link that's far past the limit is named, and a loop elsewhere doesn't make the survey complete.
start_mirror()
for name in ["d" * 200] * 25:
    os.mkdir(name)
    os.chdir(name)
os.symlink("..", "up")
run = survey()
assert run.returncode == 3 and b"INCOMPLETE: 1 place" in run.stdout, run
assert b'not surveyed: "m/ddd' in run.stderr, run
os.symlink(".", HERE + b"/m/self")
run = survey()
assert run.returncode == 3 and b"INCOMPLETE: 1 place" in run.stdout, run
assert b"Exclude /self/ -> /" in run.stdout, run

# This link's own path fits, and that of the folder behind it doesn't.
start_mirror()
descend(b"in", 4095)
os.mkdir("d" * 200)
os.symlink("d" * 200, "in")
assert survey().returncode == 3

# A kept address may pass through that folder, and back to a link that would have been excluded.
os.symlink(HERE + b"/m/b", "in/back")
os.symlink(os.getcwdb() + b"/in", HERE + b"/m/long")
for folder, other in ["ab", "ba"]:
    os.mkdir(f"{HERE.decode()}/m/{folder}")
    os.symlink(f"../{other}", f"{HERE.decode()}/m/{folder}/to-{other}")
for keep, excluded in [("/", b"/b/to-a/"), ("/long/back/to-a/", b"/a/to-b/")]:
    run = survey("--keep", keep)
    assert run.returncode == 3 and b"Exclude " + excluded in run.stdout, run.stdout

# Folders are found at any depth, on the way down and back up, with few files open.
start_mirror()
for name in ["d"] * 2000 + ["d" * 255] * 100:
    for each in ["a", "a/a", name, "z", "z/z"]:
        os.mkdir(each)
    os.chdir(name)
run = subprocess.run('ulimit -n 40; "$PROGRAM" m', shell=True, cwd=HERE, capture_output=True, timeout=60)
assert run.stdout == b"Surveyed 10,501 folders and 0 folder links.\nThey make no loop.\n", run

os.chdir(HERE)
subprocess.run(["rm", "-rf", "m"], check=True)
