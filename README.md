# linktraps

`linktraps` is for people who run a software mirror. Symbolic links to folders that each look harmless
can together make a loop, and a visitor who downloads the mirror recursively then never finishes.
`linktraps` finds each region where that can happen, and shows an endless path through it. It then
picks a few little-used links to *exclude*, which means to hide from crawlers, so that every loop ends
and every file can still be reached. It runs on Linux, and it only reads the mirror.

## Try it

Build the program in this folder, and put it on your PATH:

```sh
stet build -o tmp/linktraps
export PATH="$PWD/tmp:$PATH"
```

These commands make a small mirror with one loop in a new folder, write down how often two addresses
were requested, and survey the mirror:

```sh
cd "$(mktemp -d)"
mkdir -p mirror/docs mirror/releases/v2
ln -s releases/v2 mirror/latest
ln -s ../releases mirror/docs/download
ln -s ../../docs mirror/releases/v2/manual
printf '%s\n' '9000 /docs/download/v2/app.tar' '12 /latest/manual/faq.html' > counts.txt
linktraps mirror --counts counts.txt
```
```text
Surveyed 4 folders and 3 folder links.
Found 1 region where a crawler can go around forever.
Exclude 1 link to end every loop that was found.
Requests affected: 12 of 9,012.

Region 1: 3 folders and 2 links
  Endless path: /docs/download/v2/manual/download/v2/manual/...
  It repeats:   download/v2/manual/
  Exclude /releases/v2/manual/ -> /docs/
    It affects 12 requests for 1 address.
      12  /latest/manual/faq.html
```

The links `download` and `manual` make the loop, and `manual` is excluded because fewer requests pass
through it. Hide an excluded link, and don't delete it, since other links may lead through it. A link
can have several addresses, so `--robots` prints rules for robots.txt that hide each of them:

```sh
linktraps mirror --counts counts.txt --robots
```
```text
User-agent: *
Disallow: /releases/v2/manual/
Disallow: /docs/download/v2/manual/
Disallow: /latest/manual/
```

On your own mirror, run it as the web server's user, so that it sees what visitors see. The counts are
optional. You can make them from a usual access log with
`awk '{print $7}' access.log | sort | uniq -c > counts.txt`.

## Options and exit codes

| Option | What it does |
|-|-|
| `--counts FILE` | It reads lines of a count and an address from FILE, or from standard input if FILE is `-`. If you give it many times, the files are added up. |
| `--base ADDRESS` | It says where the mirror is served, such as `/pub/`. The default is `/`. |
| `--top N` | It sets how many addresses are shown for each exclusion. The default is 5. |
| `--robots` | It prints rules for robots.txt in place of the report. |
| `--follow` | It also surveys the folders outside the mirror that its links lead to. |
| `--keep ADDRESS` | It excludes no link that this address passes through. You may give it many times. |

| Exit code | What it means |
|-|-|
| 0 | The whole mirror was read, and it has no loop. |
| 1 | The whole mirror was read, and it has a loop. |
| 2 | There was an error, which standard error explains. |
| 3 | The survey is incomplete, whether or not it found loops. |

A survey is incomplete if part of the mirror couldn't be read, if its links kept changing, if listed
folders kept turning out to be gone, or if a link leads out of it and there's no `--follow`. Such a
link is named, but it isn't followed or excluded. A link to a file, a broken link, a link to a folder
above the mirror and a link that finally resolves inside the mirror don't count as leading out.

If the counts have requests and a link is excluded, but no request passes through any surveyed folder
link, the last line on standard error warns you to check `--base`.

## Keeping an address open

Suppose that your install guide sends people to /latest/manual/, though few go there. With the mirror
above, this command keeps `latest` and `manual`, and excludes /docs/download/ in their place:

```sh
linktraps mirror --counts counts.txt --keep /latest/manual/
```

The address is read like one in the counts, so it includes `--base`, and it may name a folder or a file.
Every surveyed folder link that it passes through is kept, and the exclusions are chosen among the
others. That holds wherever the address goes on the way, as through a folder that can't be listed, or
out of the mirror and back without `--follow`. Links below the address aren't kept. A kept address
isn't a request, so it adds to no count, and it doesn't silence the warning about `--base`.

An address that passes through no surveyed folder link changes nothing, and gets a warning in case
it's a typing slip. One that's malformed or outside `--base` is an error: nothing is printed on
standard output, the exit code is 2, and the message begins `linktraps: can't keep ADDRESS`. The same
happens if the kept links leave no way to end every loop and reach every folder. That's so with
`--keep /latest/manual/download/`, which keeps the whole loop.

## Links onto other disks

With `--follow`, a link that leads out is a folder link like any other. Its target is surveyed with
all that's below it, and the links there are followed in turn. In this example, your working folder
takes the place of /srv:

```sh
mkdir -p www data/debian
ln -s ../data/debian www/debian
ln -s .. data/debian/parent
linktraps www --follow
```
```text
Surveyed 2 folders and 2 folder links.
Found 1 region where a crawler can go around forever.
Exclude 1 link to end every loop that was found.

Region 1: 1 folder and 1 link
  Endless path: /debian/parent/debian/parent/debian/...
  It repeats:   parent/debian/
  Exclude /debian/parent/ -> a folder above it
    Stored at /srv/data/debian/parent

Followed out of the mirror:
  /debian/ -> /srv/data/debian
```

The last way in to a folder is never excluded, however little it's used, and each folder is shown by
an address that crosses no excluded link. A link to a folder above itself or above the mirror adds
nothing to the survey, and is always excluded. The last list shows what the server exposes, apart from
what's behind those links. An unreadable place outside is named by its real path, and gives exit 3.

## Limits that every user should know

- Survey between syncs if you can. One move during a survey can't hide a loop, but several can, and
  then there's no warning.
- Little-used wins over few. Any number of unused links is excluded sooner than one link that has a
  single request.
- The choice is the best there is where a region has up to 12 links to choose among. Links that have to
  stay or have to go aren't among the 12. A larger region gets a heuristic, which may miss the best.
  In a trial on small random mirrors, 4% missed it, and the worst affected three times as many requests.
- A link to its own folder or to one above it is always excluded, however popular it is. So with the
  usual `ubuntu -> .`, an address through that link can't be kept, and is always hidden from crawlers.
- A real folder counts as reachable even if the server doesn't list it. nginx and Apache usually leave
  out names like `.disk`, so if `docs/iso -> ../.disk/iso` is excluded, a crawler loses those files.
- A typing slip in `--keep` gets no warning if it comes after the first link. With the mirror above,
  `--keep /latest/manaul/` says nothing, and /latest/manual/ is hidden.
- One stray match silences the warning about `--base`, so its absence doesn't show that `--base` is
  right.
- `--robots` uses no wildcards, since they may hide other files. If its rules would pass the 500 KiB
  that crawlers read, it prints nothing and exits with 2. Sixty daily snapshots, each with a `previous`
  and a `latest` link, can be enough for that. The report still lists the links.

## Rare limits

### Counts, options and names

- Counts whose lines end in CR alone are read as one line, so only the first count is used.
- A second `--base` or `--top` silently replaces the first.
- The counts and the rules in robots.txt stop where the survey does. So an address that goes through a
  folder that can't be listed, or out of the mirror and back without `--follow`, gets no rule, and
  doesn't count for the links after that.
- `--robots` covers two spellings of a name, such as `c++(1)` and `c%2B%2B%281%29`. Go's file server
  has a third, `c++%281%29`. wget still stops there, but a crawler that compares bytes wouldn't.
- `$`, `*` and `;` are escaped in both spellings of a rule, as in `/a%3Bb/self/`. A crawler that
  compares bytes wouldn't stop on a server that lists them plainly.
- `Stored at` shows every byte that isn't UTF-8 as the same mark, `�`, so two links can be shown with
  the same path.
- Linux follows at most 40 links in one path, counting those that a link itself leads through, and
  takes at most 4,095 bytes. A region's endless path repeats a loop with the fewest links, but if even
  that loop is too long, it's shown anyway, and won't open. The path shows two laps, so with 21 to 40
  links in a lap, try just one.

### With `--follow`

- A folder whose parent can't be listed counts as reachable, so a crawler's only way to it may be
  excluded. With `m/o -> ../d`, `m/docs/y -> ../../d/x/y`, a link from `y` back to `docs`, and `d/x` of
  mode 100, /docs/y/ may be excluded, though no crawler can find /o/x/y/. The exit code is then 3.
- There may be no choice that both ends every loop and leaves a way in to every folder. That's so with
  `m/a -> ../d1/x`, `d1/x/b -> ../../d2` and `d2/c -> ../d1`, where the only way to d1 is from below it.
  The program then prints no report, exits with 2, and says `linktraps: can't end every loop and still
  reach PATH`. Give that folder another way in, or remove the links to it.
- A request through a link to an unsurveyed folder above is only followed back down to where the link
  is stored, or to the mirror if that's below it. If it turns off to another surveyed disk, it doesn't
  count for the links there.

### A disk that changes or fails

- Moves hide a loop if two readings of the mirror miss it in the same way. That takes one of these in
  each reading:
  - A folder or a link moves from a folder that's yet to be listed to one that has been.
  - Another folder takes the name of one that moves, as when two change places.
  - A link or a folder is renamed in the instant that its own folder is being listed.
  - A folder is renamed and gets its name back, in the instant that a link below it is looked up.
- A renamed folder can't be told from a deleted one. So deleting a tree that's so large that it
  outlasts three readings can give exit 3.
- If a file system answers EINVAL when a link is looked up, the link is taken to be broken.

### Very large mirrors

- A mirror of 200,000 folders and a million files and links took 4 s and 165 MB. A web root of 5,000
  links to small folders took 0.14 s with `--follow`, against 0.09 s with the folders inside it.
- A region's time can grow with the square of its links. One of 200,000 random links took 30 to 40 s.
- Each address that passes through a link is held in memory. A trapped crawler's log of 3 million
  addresses took 14 s and 1.8 GB.
- With `--follow`, a long chain of outside folders, each reached by a link in the one before, gives very
  long addresses. A chain of 20,000 took 112 s, and its report was 5 GB.
- A hundred kept addresses added no time on 200,000 folders, but the time can grow with the square of
  those in one region. On the hardest shape that was tried, 5,000 added 0.4 s, and 50,000 added 38 s.

## How sure it is

The program is written in Stet, whose compiler proves claims about the code for every input.
`stet prove --thorough` checks the proofs, and `stet test --thorough --scripts` runs the tests.

The proofs start from what was read: the folders and links that the survey found, and the addresses
once they're parsed. They suppose that no folder has two entries with the same name.

### Proved

- **The exit code** (src/main.stet). A survey ends with 0 or 1 only if it noticed no unreadable place
  and no unfollowed link out of the mirror, and then with 1 exactly when the links that it found make a
  loop. Unless there's an error, it ends with 3 exactly when it noticed either.
- **The rules for robots.txt, as they're printed** (src/robots.stet, src/crawler.stet). Each address
  that still leads to an excluded link has a rule, and there's no other rule. So a crawler that obeys
  them never comes back to a folder on its own path, wherever it starts, and they hide no folder or
  file that it reaches without an excluded link. This covers the two spellings under "Rare limits",
  even if the starting address uses one and the server's listings use the other. No name can put a
  wildcard or a new line in a rule, and the text is at most 500 KiB.
- **The report** (src/report.stet). It leaves out no region and no exclusion.
- **The requests for each link** (src/traffic.stet). A request under the base counts once for each
  link that it passes through, and for no other.
- **The kept links** (src/keep.stet, src/survey.stet). They're exactly those that the `--keep`
  addresses pass through within the survey, and those that were found by following the addresses on
  the disk. The order of the addresses doesn't change which of these are kept, and so it doesn't change
  what's excluded.
- **The warning about `--base`** (src/main.stet). It's given exactly when the counts add up to more
  than 0, a link is excluded, no request was counted for any link and there's no error.

### Checked on every run

The searches for regions and exclusions aren't proved, but their answers go through checks that are
(src/promises.stet, src/regions.stet). If a check failed, the program would stop with a panic. So a
report or a robots.txt is printed only if all of these are true:

- No loop remains.
- Every surveyed folder, on any disk, can still be reached from the top. So can the files in it, if the
  server lists them all.
- Only symbolic links are excluded, and none of them is kept.
- Restoring any one of them brings a loop back.
- Every link to an unsurveyed folder above itself or above the mirror is excluded.
- Each loop lies within a region, and each region's example is a real loop through one of its links.

A refusal is checked too (src/stranded.stet). The program says that there's no choice only if none
spares the kept links, ends every loop and reaches every folder. It then prints nothing on standard
output, and exits with 2.

### Only tested

- **Reading the disk.** Tests show that the folders and links match the disk, that every unreadable
  place and every link out is noticed, and that `--follow` reads just the right folders and changes no
  answer when no link leads out. They fail each disk call in turn. Following a kept address on the
  disk, where the survey didn't go, is only tested too.
- **Moves during a survey.** One move of a folder or a link is tried before each disk call in turn, and
  never hides a loop. Many renames of a folder, each to a new name, are tried between random calls.
- **Reading the input.** That covers the counts, `--keep` and `--base`, whether an address is under
  the base, and that the counts reach the report unchanged.
- **The quality of the answer.** Tests show that no check fails, that the excluded links are little
  used, and that the choice among up to 12 links is the best. They also show that two regions are never
  shown as one, and that each example has the fewest links.
- **What the report says.** That covers the summary, both numbers in "Requests affected", the addresses
  that are shown for folders, endless paths and requests, where a link is stored, the list of what was
  followed, and that no other link is listed.
- **The rest of robots.txt.** That covers which punctuation each spelling escapes, the comments above
  the rules, and that rules which fit are never refused.
- **The messages on standard error.** That covers all of their wording, the errors and warnings about
  `--keep`, and which folder or address a refusal names.

On 600 random real trees, test/random_trees.py compares the report with an independent model, and
crawls the tree by its robots.txt. On 800 random webs of real folders, test/random_disks.py compares
`--follow` and `--keep` with a model that tries every choice. test/crawl.py has wget crawl a served
mirror with and without the rules.

Permissions are tested on a simulated disk alone, and so are most moves. Mount points, including bind
mounts, aren't tested at all.

### Checked when it's built

The program has no code that writes a file, starts a program or uses the network. It doesn't run in a
sandbox.

## Finding your way in the code

SPEC.md says what was asked for, and NOTES.md has the rules that must always hold. A run goes through
these steps, whose modules are in src/:

1. `scan` reads the mirror until two readings agree. In each, `inventory` lists the folders and links
   with the help of `walk` and `outside`, `linking` makes the links into a `mirror`'s edges, and `gaps`
   names what was missed.
2. `counts` reads the requests into `traffic`, and `keep` finds the kept links.
3. `survey` has `regions` find the loops and `choose` pick the exclusions. `stranded` first tells
   whether there's a choice, `doomed` finds the links that have to go, and `promises` checks the answer.
4. `report` or `robots` writes the output, and `warnings` writes to standard error.

A module's tests are beside it. Those of the whole command are in src/command/, by option, and the
scripts in test/ run the built program on a real disk.
