#!/usr/bin/env python3
# Checks the report on random trees with awkward names and links. The graph that it's checked
# against is built another way: from device and inode numbers.
import os, random, re, subprocess
from urllib.parse import quote, unquote_to_bytes

NAMES = [b"a", b"b", b"c", b"a b", b"\xff", b"x\ny", b"%41", b"*", b"..\\", b"...", b"\xc3\xa9", b"?#"]


def identity(path):
    stat = os.stat(path)
    return stat.st_dev, stat.st_ino


def has_loop(edges):
    while edges:
        sources = {start for start, _ in edges}
        remaining = [(start, end) for start, end in edges if end in sources]
        if len(remaining) == len(edges):
            return True
        edges = remaining
    return False


def make_tree(rng, root):
    folders, links = [root], []
    os.mkdir(root)
    for is_link in [False] * rng.randrange(12) + [True] * rng.randrange(30):
        # Links to the top and from it are rarer, so that most loops take several links.
        parent = rng.choice(folders[1:] or folders) if is_link else rng.choice([root, *folders])
        path = parent + b"/" + rng.choice(NAMES)
        if os.path.lexists(path):
            continue
        if is_link:
            target = rng.choice(folders[1:] * 3 + links + [path, root + b"/missing"])
            if rng.random() < 0.7:
                target = os.path.relpath(target, parent)
            os.symlink(target + rng.choice([b""] * 6 + [b"/", b"/.", b"/.."]), path)
            links.append(path)
        else:
            os.mkdir(path)
            folders.append(path)
    return folders, [link for link in links if os.path.isdir(link)]


def check(seed):
    rng = random.Random(seed)
    root = os.path.abspath(b"%d" % seed)
    folders, links = make_tree(rng, root)
    # From a folder above the mirror, a visitor comes back down to its top.
    above = {identity(root + b"/.." * n) for n in range(1, root.count(b"/") + 1)}
    edge_of = {}
    for path in folders[1:] + links:
        end = identity(root) if identity(path) in above else identity(path)
        edge_of[path] = identity(os.path.dirname(path)), end
    requests = {link: rng.randrange(4) for link in links}
    counts = "".join(f"{n} {quote(link[len(root):])}/file\n" for link, n in requests.items())

    command = [os.environ["PROGRAM"], root, "--counts", "-"]
    run = subprocess.run(command, input=counts, capture_output=True, text=True, timeout=60)
    assert (run.returncode, run.stderr) == (int(has_loop(list(edge_of.values()))), ""), (seed, run)

    excluded = set()
    for address, count in re.findall(r"Exclude (\S+)/ -> .*\n +It affects (\w+)", run.stdout):
        link = root + unquote_to_bytes(address)
        assert os.path.islink(link) and count == str(requests[link] or "no"), (seed, link)
        excluded.add(link)

    kept = [edge for path, edge in edge_of.items() if path not in excluded]
    assert not has_loop(kept), seed
    assert all(has_loop(kept + [edge_of[link]]) for link in excluded), seed

    for path, lap in re.findall(r"Endless path: (\S+)\.\.\.\n +It repeats: +(\S+)", run.stdout):
        start = os.path.realpath(root + unquote_to_bytes(path), strict=True)
        assert identity(start + b"/" + unquote_to_bytes(lap)) == identity(start), (seed, path)
    return run.returncode


with_loops = sum(check(seed) for seed in range(300))
assert 100 < with_loops < 290, with_loops
