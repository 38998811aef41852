#!/usr/bin/env python3
# Checks --follow and --keep on random webs of disks, against a slow model that's written from the rules alone.
import collections, itertools, os, random, re, subprocess
from os.path import dirname, realpath
from urllib.parse import quote, unquote_to_bytes

# In byte order, "a" is before "a-b" but "a/" is after it, and escaping or decoding moves the last two.
NAMES = [b"a", b"a-b", b"b", b"z", b"x\ny", b"\x80", b"\xc3\xa9"]


def make_disks(rng, here):
    folders = [here + b"/" + name for name in [b"m", b"m2", *rng.sample(NAMES, rng.randrange(1, 4))]]
    for _ in range(rng.randrange(3, 9)):
        folders.append(rng.choice(folders) + b"/" + rng.choice(NAMES))
    for folder in folders:
        os.makedirs(folder, exist_ok=True)
    links = []
    for number in range(rng.randrange(2, 18)):
        parent = folders[0] if number == 0 else rng.choice(folders)
        path = parent + b"/" + rng.choice(NAMES)
        target = rng.choice(folders * 3 + links + [here, here + b"/missing", dirname(parent)])
        if not os.path.lexists(path):
            os.symlink(rng.choice([target, os.path.relpath(target, parent)]), path)
            links.append(path)
    if rng.random() < 0.3:
        # A way up to a folder through another disk, which may be the only way there.
        inner = rng.choice([folder for folder in folders if dirname(folder) != here])
        os.mkdir(here + b"/via")
        os.symlink(inner, folders[0] + b"/in")
        os.symlink(here + b"/via", inner + b"/via")
        os.symlink(dirname(inner), here + b"/via/up")


def holds(folder, path):
    return (path + b"/").startswith(folder + b"/")


def printed(path):
    return re.sub("[\n\udc80]", "\ufffd", path.decode(errors="surrogateescape"))


def address(names):
    return "".join("/" + quote(name) for name in names) + "/"


# `names` are what a visitor adds to an address, and `above` is what the report calls the target.
Edge = collections.namedtuple("Edge", "start end names is_link above")


class Model:
    def __init__(self, root):
        self.root, self.folders, entries, waiting = root, set(), [], [root]
        while waiting:
            if (folder := waiting.pop()) in self.folders:
                continue
            self.folders.add(folder)
            for name in os.listdir(folder):
                if os.path.isdir(path := folder + b"/" + name):
                    entries.append((path, folder, name, target := realpath(path)))
                    if not holds(target, folder) and not holds(target, root):
                        waiting.append(target)

        self.edges = {}
        for path, folder, name, target in sorted(entries):
            if target in self.folders:
                self.edges[path] = Edge(folder, target, [name], os.path.islink(path), None)
                continue
            if holds(target, root):
                end, above = root, "a folder above the mirror"
            else:
                end = min((each for each in self.folders if holds(each, folder)), key=len)
                above = "a folder above it"
            self.edges[path] = Edge(folder, end, [name, *end[len(target) + 1 :].split(b"/")], True, above)
        self.links = [path for path, edge in self.edges.items() if edge.is_link]
        self.tops = sorted(folder for folder in self.folders - {root} if dirname(folder) not in self.folders)

    def has_loop(self, excluded):
        edges = [edge for path, edge in self.edges.items() if path not in excluded]
        while edges:
            starts = {edge.start for edge in edges}
            remaining = [edge for edge in edges if edge.end in starts]
            if len(remaining) == len(edges):
                return True
            edges = remaining
        return False

    def is_on_a_loop(self, link, excluded):
        edges = [edge for path, edge in self.edges.items() if path not in excluded]
        reached = {self.edges[link].end}
        while more := {edge.end for edge in edges if edge.start in reached} - reached:
            reached |= more
        return self.edges[link].start in reached

    # Every way to each folder, as its number of links, its number of names and its names.
    def ways(self, excluded):
        ways, waiting = collections.defaultdict(list), [(self.root, 0, [])]
        while waiting:
            folder, link_count, names = waiting.pop()
            ways[folder].append((link_count, len(names), names))
            for path, edge in self.edges.items():
                if edge.start == folder and path not in excluded:
                    waiting.append((edge.end, link_count + edge.is_link, names + edge.names))
        return ways

    # Every set of links whose exclusion ends every loop.
    def choices(self):
        doomed = {link for link in self.links if holds(self.edges[link].end, link)}
        others = [link for link in self.links if link not in doomed]
        subsets = (itertools.combinations(others, size) for size in range(len(others) + 1))
        return [each for each in map(doomed.union, itertools.chain(*subsets)) if not self.has_loop(each)]

    def wander(self, rng):
        folder, names, links = self.root, [], set()
        for _ in range(rng.randrange(7)):
            if exits := [path for path, edge in self.edges.items() if edge.start == folder]:
                edge = self.edges[path := rng.choice(exits)]
                folder, names, links = edge.end, names + edge.names, links | {path}
        return address(names) + "file", links & set(self.links), rng.choice([1, 2, 50])


EXCLUSION = re.compile(r"  Exclude (\S+) -> (.*)\n(?:    Stored at (.*)\n)?    It affects (\S+) ")


def check_refusal(model, choices, *runs):
    lost = [model.folders - set(model.ways(choice)) for choice in choices]
    paths = set.intersection(*lost) or set(model.tops)
    lines = [f"linktraps: can't end every loop and still reach {printed(path)}\n" for path in paths]
    for run in runs:
        assert (run.returncode, run.stdout) == (2, "") and run.stderr in lines, run


# Returns the excluded links.
def check_report(model, report, requests):
    on_disk = lambda shown: model.root + unquote_to_bytes(shown)[:-1]
    exclusions = {}
    for shown, *rest in EXCLUSION.findall(report):
        folder, name = os.path.split(on_disk(shown))
        exclusions[realpath(folder) + b"/" + name] = (shown, *rest)
    assert len(exclusions) == report.count("\n  Exclude ") and not model.has_loop(exclusions)

    best = {folder: min(ways)[2] for folder, ways in model.ways(exclusions).items()}
    assert set(best) == model.folders, "a folder has lost its last way in"
    for link, lines in exclusions.items():
        edge, count = model.edges[link], sum(count for _, links, count in requests if link in links)
        assert edge.is_link and lines == (
            address(best[edge.start] + edge.names[:1]),
            edge.above or address(best[edge.end]),
            "" if holds(model.root, link) else printed(link),
            f"{count:,}" if count else "no",
        ), (link, lines)
    for path, lap in re.findall(r"Endless path: (\S+)\.\.\.\n  It repeats:   (\S+)\n", report):
        start = path.removesuffix(lap + lap)
        assert start == address(best[realpath(on_disk(start))]), path
        assert os.path.samefile(on_disk(start), on_disk(start + lap)), path

    counted = re.match(r"Surveyed (\d+) folders? and (\d+) folder links?\.\n(They|Found)", report)
    assert counted.groups()[:2] == (str(len(model.folders)), str(len(model.links)))
    affected = sum(count for _, links, count in requests if links & set(exclusions))
    assert f"\nRequests affected: {affected:,} of " in report
    followed = "".join(f"  {address(best[top])} -> {printed(top)}\n" for top in model.tops)
    assert report.partition("\n\nFollowed out of the mirror:\n")[2] == followed
    assert ("Followed" in report) == bool(followed) and "Not surveyed" not in report
    return set(exclusions)


def check_rules(model, text, excluded):
    ways = model.ways(excluded)
    edges = [model.edges[link] for link in excluded]
    rules = [f"Disallow: {address(way[2] + edge.names[:1])}" for edge in edges for way in ways[edge.start]]
    agent, *lines = text.splitlines()
    assert agent == "User-agent: *" and sorted(lines) == (sorted(rules) or ["Disallow:"]), text


def survey(model, requests, keeps):
    counts = "".join(f"{count} {path}\n" for path, _, count in requests)
    command = [os.environ["PROGRAM"], model.root, "--follow", "--counts", "-"]
    command += [word for path, _ in keeps for word in ["--keep", path]]
    return [
        subprocess.run(command + more, input=counts, capture_output=True, encoding="utf-8", timeout=60)
        for more in [[], ["--robots"]]
    ]


def harm(choice, requests):
    return sum(count * len(links & choice) for _, links, count in requests), len(choice)


# `warnings` are those about kept addresses. Returns the excluded links.
def check_answer(model, allowed, requests, report, rules, warnings=""):
    loops = model.has_loop(set())
    warns = loops and bool(requests) and not any(links for _, links, _ in requests)
    for run in report, rules:
        assert run.returncode == loops and run.stderr.startswith(warnings), run
        rest = run.stderr.removeprefix(warnings)
        assert rest.count("\n") == rest.count("--base") == warns, run
    excluded = check_report(model, report.stdout, requests)
    check_rules(model, rules.stdout, excluded)
    assert all(model.has_loop(excluded - {link}) for link in excluded), "a link is excluded for nothing"
    doomed = set.intersection(*allowed)
    if sum(model.is_on_a_loop(link, doomed) for link in set.union(*allowed) - doomed) <= 12:
        least = min(harm(choice, requests) for choice in allowed)
        assert harm(excluded, requests) == least, "another choice does less harm"
    return excluded


# Each of `keeps` is an address and the links that it passes through.
def check_keeps(model, allowed, requests, keeps, usually_excluded):
    sparing = lambda keeps: [choice for choice in allowed if not any(choice & links for _, links in keeps)]
    idle = [path for path, links in keeps if not links]
    warnings = "".join(f"linktraps: warning: {path} passes through no folder link\n" for path in idle)
    report, rules = survey(model, requests, keeps)
    backward = survey(model, requests, keeps[::-1])
    assert [run.stdout for run in backward] == [report.stdout, rules.stdout], "the order mattered"

    seen["a refusal to keep"] += not sparing(keeps)
    if not sparing(keeps):
        named = next(keep for at, keep in enumerate(keeps) if not sparing(keeps[: at + 1]))
        start = f"{warnings}linktraps: can't keep {named[0]}: {'with the' if sparing([named]) else 'no choice'}"
        for run in report, rules:
            assert (run.returncode, run.stdout) == (2, "") and run.stderr.startswith(start), run
        return

    excluded = check_answer(model, sparing(keeps), requests, report, rules, warnings)
    hidden = tuple(re.findall(r"Disallow: (\S+)", rules.stdout))
    for path, links in keeps:
        assert not links & excluded and not path.startswith(hidden), "a kept address is hidden"
    seen["a kept link that would have gone"] += any(links & usually_excluded for _, links in keeps)


def check(seed):
    rng, here = random.Random(seed), realpath(b"%d" % seed)
    make_disks(rng, here)
    model = Model(here + b"/m")
    requests = [model.wander(rng) for _ in range(rng.randrange(12))]
    report, rules = survey(model, requests, [])

    choices = model.choices()
    allowed = [choice for choice in choices if set(model.ways(choice)) == model.folders]
    seen["a refusal"] += not allowed
    if not allowed:
        return check_refusal(model, choices, report, rules)

    excluded = check_answer(model, allowed, requests, report, rules)

    # Most random addresses go around a loop, so these are mostly ones that another choice spares.
    spared_by = rng.choice([choice for choice in allowed if excluded - choice] or allowed)
    walks = [model.wander(rng)[:2] for _ in range(20)]
    keeps = [(path, links) for path, links in walks if not links & spared_by or rng.random() < 0.05]
    check_keeps(model, allowed, requests, keeps, excluded)

    least = min(harm(choice, requests) for choice in choices)
    seen["a way in that costs something to keep"] += harm(excluded, requests) > least
    seen["an excluded link to an outside top"] += any(model.edges[link].end in model.tops for link in excluded)
    seen["a folder above it"] += "a folder above it" in report.stdout
    seen["a folder above the mirror"] += "a folder above the mirror" in report.stdout
    seen["no loop"] += bool(model.tops) and not model.has_loop(set())


seen = collections.Counter()
for seed in range(int(os.environ.get("SEEDS", 800))):
    try:
        check(seed)
    except Exception:
        print(f"seed {seed} failed")
        raise

# The disks have to be varied enough to show something.
assert min(seen.values()) > 10, seen
