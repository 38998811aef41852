#!/usr/bin/env python3
# Changes a real mirror while it's surveyed. SIZE sets the number of folders in each of 300.
import os, shutil, subprocess, time

SIZE = int(os.environ.get("SIZE", 50))


# Each change comes with the part of an undisturbed run that goes before it.
def survey_during(*changes):
    start = time.monotonic()
    run = subprocess.Popen([os.environ["PROGRAM"], "m"], stdout=subprocess.PIPE, text=True)
    for part, change in changes:
        time.sleep(max(0, start + part * usual_time - time.monotonic()))
        change()
    report, _ = run.communicate(timeout=60)
    return run.returncode, "/self/self/..." in report


for n in range(300 * SIZE):
    os.makedirs(f"m/a/{n % 300}/{n}")
os.mkdir("m/y")
os.mkdir("m/z")
os.symlink(".", "m/z/self")

start = time.monotonic()
assert survey_during() == (1, True)
usual_time = time.monotonic() - start

renames = (0.25, lambda: os.rename("m/z", "m/z1")), (0.75, lambda: os.rename("m/z1", "m/z2"))
assert survey_during(*renames) in [(1, True), (3, True), (3, False)]

for part in 0.25, 0.75:
    os.makedirs("m/y/inner")
    assert survey_during((part, lambda: shutil.rmtree("m/y"))) == (1, True)
