#!/usr/bin/env python3
# Checks the report and robots.txt on random trees with awkward names and links. The graph that it's checked
# against is built another way: from device and inode numbers.
import collections, itertools, os, random, re, subprocess
from urllib.parse import quote, unquote_to_bytes

NAMES = [b"a", b"a,b", b"c++", b"a b", b"\xff", b"x\ny", b"%41", b"*", b"..\\", b"...", b"\xc3\xa9", b"?#"]
BASES = [b"", b"/pub", b"/a", b"/a b/\xff", b"/gtk+"]


# An address as the report spells it.
def spell(path):
    return quote(path, safe="/!&'()+,=:@")


def identity(path):
    stat = os.stat(path)
    return stat.st_dev, stat.st_ino


def has_loop(edges):
    while edges:
        sources = {start for start, _ in edges}
        remaining = [(start, end) for start, end in edges if end in sources]
        if len(remaining) == len(edges):
            return True
        edges = remaining
    return False


def make_tree(rng, root, max_folders=12, max_links=30):
    folders, links = [root], []
    os.mkdir(root)
    for is_link in [False] * rng.randrange(max_folders) + [True] * rng.randrange(max_links):
        # Links to the top and from it are rarer, so that most loops take several links.
        parent = rng.choice(folders[1:] or folders) if is_link else rng.choice([root, *folders])
        path = parent + b"/" + rng.choice(NAMES)
        if os.path.lexists(path):
            continue
        if is_link:
            target = rng.choice(folders[1:] * 3 + links + [path, root + b"/missing"])
            if rng.random() < 0.7:
                target = os.path.relpath(target, parent)
            os.symlink(target + rng.choice([b""] * 6 + [b"/", b"/.", b"/.."]), path)
            links.append(path)
        else:
            os.mkdir(path)
            folders.append(path)
    return folders, [link for link in links if os.path.isdir(link)]


# Several small trees side by side, with one-way links between them, so that there are many regions.
def make_islands(rng, root):
    folders, links = [root], []
    os.mkdir(root)
    for name in rng.sample(NAMES, rng.randrange(3, 9)):
        island, island_links = make_tree(rng, root + b"/" + name, max_folders=5, max_links=7)
        if folders[1:] and rng.random() < 0.5:
            links.append(rng.choice(island) + b"/bridge")
            os.symlink(rng.choice(folders[1:]), links[-1])
        folders += island
        links += island_links
    if rng.random() < 0.3:
        links.append(rng.choice(folders) + b"/above")
        os.symlink(root + b"/.." * rng.randrange(1, 3), links[-1])
    return folders, links


# A tree with another beside it, whose name begins with the mirror's. Links go both ways, to folders,
# files, other links and nothing, so some lead out, some come back in and some lead nowhere.
def make_two_disks(rng, root):
    folders, links = make_tree(rng, root, max_folders=6, max_links=5)
    others, _ = make_tree(rng, root + b"-disk", max_folders=3, max_links=1)
    open(others[0] + b"/file", "w").close()
    targets = others + [others[0] + b"/file", others[0] + b"/missing"]
    for number in range(rng.randrange(5)):
        targets.append(rng.choice(others) + b"/home%d" % number)
        os.symlink(rng.choice(folders + links + [root + b"/.."]), targets[-1])
    for number in range(rng.randrange(1, 5)):
        links.append(rng.choice(folders) + b"/%s%d" % (rng.choice(NAMES), number))
        os.symlink(rng.choice(targets), links[-1])
        targets.append(links[-1])
    return folders, [link for link in links if os.path.isdir(link)]


class Mirror:
    def __init__(self, root, folders, links, base):
        self.root, self.folders, self.base = root, folders, base
        # From a folder above the mirror, a visitor comes back down to its top.
        self.above = {identity(root + b"/.." * n) for n in range(1, root.count(b"/") + 1)}
        known = self.above | {identity(folder) for folder in folders}
        self.links = [link for link in links if identity(link) in known]
        self.outside = sorted(set(links) - set(self.links), key=lambda link: link.split(b"/"))
        self.edge_of = {}
        for path in folders[1:] + self.links:
            end = identity(root) if identity(path) in self.above else identity(path)
            self.edge_of[path] = identity(os.path.dirname(path)), end

    def has_loop(self):
        return has_loop(list(self.edge_of.values()))

    def address_of(self, path):
        return spell(self.base + path[len(self.root) :] + b"/")

    # The place on the disk that a printed address of a folder names.
    def path_at(self, address):
        path = unquote_to_bytes(address)
        assert path.startswith(self.base + b"/") and path.endswith(b"/"), address
        return self.root + path[len(self.base) : -1]

    # Each region is the set of the folders that a folder on a loop leads to and back from.
    def regions(self):
        leads = {identity(folder): set() for folder in self.folders}
        for start, end in self.edge_of.values():
            leads[start].add(end)
        for via in leads:
            for ends in leads.values():
                if via in ends:
                    ends |= leads[via]
        regions = {frozenset(end for end in leads[start] if start in leads[end]) for start in leads}
        return regions - {frozenset()}

    def links_in(self, region):
        return {link for link in self.links if region.issuperset(self.edge_of[link])}


# A path below the base, and the links that Linux follows for it.
Request = collections.namedtuple("Request", "path links count")


# Wanders over the real disk, so it may reach a link by any address, and go around a loop.
def wander(rng, mirror):
    folder, path, links = mirror.root, b"", set()
    for _ in range(rng.randrange(9)):
        if identity(folder) in mirror.above:
            names = [os.path.relpath(mirror.root, folder).split(b"/")[0]]
        else:
            names = [name for name in sorted(os.listdir(folder)) if os.path.isdir(folder + b"/" + name)]
        if not names:
            break
        name = rng.choice(names)
        step = os.path.join(folder, name)
        if step in mirror.outside:
            return Request(path + b"/" + name + b"/file", links, rng.choice([0, 1, 1500]))
        if os.path.islink(step):
            links.add(step)
        folder, path = os.path.realpath(step), path + b"/" + name
    # What comes after a missing name crosses nothing, even if it's spelled like a link.
    ending = rng.choice([b"/", b"/file", b"/gone/" + rng.choice(NAMES), b"" if path else b"/"])
    return Request(path + ending, links, rng.choice([0, 1, 1, 2, 3, 1500]))


def as_logged(rng, path):
    spellings = [
        quote(path),
        quote(path) + "?C=N;O=/../D",
        "https://mirror.example" + quote(path),
        quote(path).replace("/", "//"),
        quote(path).replace("/", "/./x/../"),
        "/" + "".join(f"%{byte:02x}" for byte in path[1:]),
    ]
    return rng.choice(spellings)


# Returns the requests for the mirror, the number of other requests, and the lines for them all.
def make_counts(rng, mirror):
    requests = [wander(rng, mirror) for _ in range(rng.randrange(60))]
    for link in mirror.links:
        requests.append(Request(link[len(mirror.root) :] + b"/file", {link}, rng.randrange(4)))
    lines = [f"{count:7} {as_logged(rng, mirror.base + path)}\n" for path, _, count in requests]

    strays = ["-", "/%zz", "/.."]
    if mirror.base:
        strays += [quote(mirror.base + b"x" + request.path) for request in requests[:3]]
    strays = rng.sample(strays, rng.randrange(3))
    lines += [f"7 {stray}\n" for stray in strays]
    rng.shuffle(lines)
    return requests, 7 * len(strays), "".join(lines)


WARNING = (
    "linktraps: warning: no request passes through a folder link,"
    " so the counts didn't affect the choice: check --base\n"
)


def survey(mirror, counts, *options, warns):
    command = [os.environ["PROGRAM"], mirror.root, "--counts", "-", *options]
    if mirror.base:
        command += ["--base", spell(mirror.base)]
    run = subprocess.run(command, input=counts, capture_output=True, text=True, timeout=60)
    code = 3 if mirror.outside else int(mirror.has_loop())
    addresses = map(mirror.address_of, mirror.outside)
    stderr = "".join(f"linktraps: not surveyed: {each} leads out of the mirror\n" for each in addresses)
    assert (run.returncode, run.stderr) == (code, stderr + (WARNING if warns else "")), run
    if not mirror.outside:
        again = subprocess.run(command + ["--follow"], input=counts, capture_output=True, text=True, timeout=60)
        assert (again.returncode, again.stdout, again.stderr) == (code, run.stdout, run.stderr), again
    return run.stdout


def deserves_warning(mirror, requests, elsewhere):
    total = sum(request.count for request in requests) + elsewhere
    return total > 0 and mirror.has_loop() and not any(links and count for _, links, count in requests)


# The log is for another base, below the given one or beside it, but a few lines may match by chance.
def check_wrong_base(rng, mirror, requests):
    logged_base = mirror.base + rng.choice([b"/forgotten", b"x"]) if mirror.base else b"/forgotten"
    missed = rng.sample(requests, min(len(requests), rng.choice([0, 1, 9, 9])))
    matched = rng.sample(requests, min(len(requests), rng.choice([0, 1, 2])))
    lines = [f"{count} {as_logged(rng, logged_base + path)}\n" for path, _, count in missed]
    lines += [f"{count} {as_logged(rng, mirror.base + path)}\n" for path, _, count in matched]
    rng.shuffle(lines)

    warns = deserves_warning(mirror, matched, sum(request.count for request in missed))
    survey(mirror, "".join(lines), warns=warns)
    rules = survey(mirror, "".join(lines), "--robots", warns=warns)
    if warns:
        assert rules == survey(mirror, "", "--robots", warns=False), "the counts did affect the choice"

    seen["a warning"] += warns
    seen["a warning though a line names a link"] += warns and any(r.links for r in matched)
    seen["a stray match"] += mirror.has_loop() and any(r.links and r.count for r in matched)


def with_noun(count, one, many):
    return f"{count:,} {one if count == 1 else many}"


SECTION = re.compile(r"(Region .*)\n  Endless path: (\S+)\.\.\.\n  It repeats:   (\S+)\n((?:  .*\n)+)")
EXCLUSION = re.compile(r"  Exclude (\S+) -> (.*)\n((?:    .*\n)+)")


# Each region has one section, with an endless path in it and its own exclusions. Returns the lines
# that are below each excluded link.
def check_regions(mirror, sections):
    unshown, lines_below = mirror.regions(), {}
    for number, section in enumerate(sections, 1):
        heading, path, lap, exclusions = SECTION.fullmatch(section).groups()
        assert path.endswith("/" + lap + lap), path
        start = identity(mirror.path_at(path.removesuffix(lap + lap)))
        assert identity(mirror.path_at(path.removesuffix(lap))) == start, path
        assert identity(mirror.path_at(path)) == start, path

        [region] = [region for region in unshown if start in region]
        unshown.remove(region)
        links = mirror.links_in(region)
        sizes = with_noun(len(region), "folder", "folders"), with_noun(len(links), "link", "links")
        assert heading == f"Region {number}: {sizes[0]} and {sizes[1]}", heading

        assert EXCLUSION.sub("", exclusions) == "", exclusions
        for address, target, lines in EXCLUSION.findall(exclusions):
            link = mirror.path_at(address)
            assert link in links and link not in lines_below, address
            if identity(link) in mirror.above:
                assert target == "a folder above the mirror", target
            else:
                assert mirror.path_at(target) == os.path.realpath(link), target
            lines_below[link] = lines.splitlines()
    assert not unshown, "a region isn't shown"
    return lines_below


def check_outside(mirror, section):
    heading, *lines = section.splitlines()
    assert heading == "Not surveyed, because they lead out of the mirror:", section
    assert [line.split()[0] for line in lines] == list(map(mirror.address_of, mirror.outside)), section


def check_exclusions(mirror, excluded):
    kept = [edge for path, edge in mirror.edge_of.items() if path not in excluded]
    assert all(os.path.islink(link) for link in excluded)
    assert not has_loop(kept)
    assert all(has_loop(kept + [mirror.edge_of[link]]) for link in excluded)


# Crawls the real disk, and matches rules byte for byte, since RFC 9309 doesn't let a crawler decode
# punctuation. The address that it starts from was typed by a person, and the rest come from the
# server's listings, so the two may be spelled in different ways. It may start in any folder that it
# can reach, or above the mirror.
def check_robots(mirror, text, excluded):
    caveat = "# Links that lead out of the mirror weren't surveyed.\n" if mirror.outside else ""
    assert text.startswith(caveat), text
    agent, *lines = text.removeprefix(caveat).splitlines()
    assert agent == "User-agent: *" and text.endswith("\n"), text
    if not excluded:
        assert lines == ["Disallow:"], text
        return

    assert all(line.startswith("Disallow: /") for line in lines), text
    rules, refused = tuple(line.removeprefix("Disallow: ") for line in lines), set()
    for typed, listed in itertools.product([spell, quote], repeat=2):
        # Each folder has its address as it's typed, and those by which crawls from further up come.
        cuts = [at for at, byte in enumerate(mirror.base) if byte == ord("/")]
        from_above = {typed(mirror.base[:at]) + listed(mirror.base[at:]) + "/" for at in cuts}
        waiting, reached = [(mirror.root, typed(mirror.base) + "/", from_above)], set()
        while waiting:
            folder, start, from_above = waiting.pop()
            reached.add(folder)
            addresses = from_above | {start}
            assert not any(address.startswith(rules) for address in addresses), "a folder is hidden"
            for name in os.listdir(folder):
                path = folder + b"/" + name
                ending = "/" if os.path.isdir(path) else ""
                asked = {address + listed(name) + ending for address in addresses}
                assert all(each.startswith(rules) == (path in excluded) for each in asked), asked
                if path in excluded:
                    refused |= asked
                elif os.path.isdir(path) and path not in mirror.outside:
                    waiting.append((os.path.realpath(path), start + typed(name) + "/", asked))
        assert reached == set(mirror.folders)
    assert sorted(rules) == sorted(refused), "a rule is repeated, or is for nothing"


def expected_summary(mirror, region_count, excluded):
    folders = with_noun(len(mirror.folders), "folder", "folders")
    links = with_noun(len(mirror.links), "folder link", "folder links")
    lines = [f"Surveyed {folders} and {links}."]
    if mirror.outside:
        lead = with_noun(len(mirror.outside), "link leads", "links lead")
        lines.append(f"INCOMPLETE: {lead} out of the mirror, so there may be loops that aren't shown.")
    if region_count == 0:
        return lines if mirror.outside else lines + ["They make no loop."]
    return lines + [
        f"Found {with_noun(region_count, 'region', 'regions')} where a crawler can go around forever.",
        f"Exclude {with_noun(len(excluded), 'link', 'links')} to end every loop that was found.",
    ]


def expected_totals(mirror, requests, elsewhere, excluded):
    affected = sum(request.count for request in requests if request.links & excluded)
    total = sum(request.count for request in requests) + elsewhere
    lines = [f"Requests affected: {affected:,} of {total:,}."]
    if elsewhere:
        lines.append(f"Requests that aren't for an address under {spell(mirror.base)}/: {elsewhere}.")
    return lines


def expected_usage(mirror, requests, link, top):
    counts = collections.Counter()
    for request in requests:
        if link in request.links and request.count:
            counts[spell(mirror.base + request.path)] += request.count
    if not counts:
        return ["    It affects no requests."]

    total = with_noun(sum(counts.values()), "request", "requests")
    rows = sorted(counts.items(), key=lambda row: (-row[1], row[0]))
    width = len(f"{rows[0][1]:,}")
    heading = f"    It affects {total} for {with_noun(len(rows), 'address', 'addresses')}."
    return [heading] + [f"      {count:{width},}  {address}" for address, count in rows[:top]]


# Returns the number of regions.
def check(seed, make):
    rng = random.Random(seed)
    root = os.path.abspath(b"%d" % seed)
    mirror = Mirror(root, *make(rng, root), base=rng.choice(BASES))
    requests, elsewhere, counts = make_counts(rng, mirror)
    top, options = rng.choice([(5, []), (0, ["--top", "0"]), (99, ["--top", "99"])])
    warns = deserves_warning(mirror, requests, elsewhere)

    summary, *sections = re.split(r"(?<=\n)\n", survey(mirror, counts, *options, warns=warns))
    if mirror.outside:
        check_outside(mirror, sections.pop())
    lines_below = check_regions(mirror, sections)
    excluded = set(lines_below)
    check_exclusions(mirror, excluded)
    assert summary.splitlines() == [
        *expected_summary(mirror, len(sections), excluded),
        *expected_totals(mirror, requests, elsewhere, excluded),
    ], summary
    for link, lines in lines_below.items():
        assert lines == expected_usage(mirror, requests, link, top), (link, lines)
    check_robots(mirror, survey(mirror, counts, "--robots", warns=warns), excluded)
    check_wrong_base(rng, mirror, requests)

    seen["a request through two exclusions"] += any(len(r.links & excluded) > 1 for r in requests)
    seen["an exclusion with many addresses"] += any(len(lines) > 6 for lines in lines_below.values())
    seen["a link above the mirror"] += any(identity(link) in mirror.above for link in excluded)
    seen["a link that leads out, and a loop"] += bool(mirror.outside and sections)
    seen["a link that leads out, and no loop"] += bool(mirror.outside and not sections)
    seen["a link that passes outside and comes back"] += any(b"-disk" in os.readlink(link) for link in mirror.links)
    return len(sections)


region_counts, seen = [], collections.Counter()
for seed, make in enumerate([make_tree] * 300 + [make_islands] * 150 + [make_two_disks] * 150):
    try:
        region_counts.append(check(seed, make))
    except Exception:
        print(f"seed {seed} failed")
        raise

# The trees have to be varied enough to show something.
assert 100 < sum(count > 0 for count in region_counts[:300]) < 290, region_counts
assert sum(count >= 3 for count in region_counts) > 50 and max(region_counts) > 6, region_counts
assert min(seen.values()) > 20, seen
