# What the scripts that time large mirrors share. It has no #! line, so it isn't run as a test.
import collections, os, subprocess, time

# `excluded` has the address of each link that the report excludes.
Survey = collections.namedtuple("Survey", "seconds exit_code stdout stderr excluded")


# Each link is a path and a target, both from `top`. The folders at both ends are made too. A link is
# stored as a relative one, so that `top` can be moved, unless its target is absolute.
def make_links(top, links):
    for path, target in links:
        os.makedirs(os.path.join(top, os.path.dirname(path)), exist_ok=True)
        os.makedirs(os.path.join(top, target), exist_ok=True)
        os.symlink(os.path.join("../" * path.count("/"), target), os.path.join(top, path))


def timed_survey(*arguments):
    start = time.monotonic()
    run = subprocess.run([os.environ["PROGRAM"], *arguments], capture_output=True, text=True, timeout=300)
    seconds = time.monotonic() - start
    excluded = [line.split()[1] for line in run.stdout.splitlines() if line.startswith("  Exclude /")]
    return Survey(seconds, run.returncode, run.stdout, run.stderr, excluded)
