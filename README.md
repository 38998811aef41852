# linktraps

Folder links that each look harmless can together send a recursive download around a mirror forever.
`linktraps` finds the regions where that can happen, shows an endless path for each, and picks a few
little-used links to hide from crawlers. It runs on Linux, and only reads.

## Try it

Build it with `stet build -o tmp/linktraps`, and put that program on your PATH.

```sh
mkdir -p mirror/docs mirror/releases/v2
ln -s releases/v2 mirror/latest
ln -s ../releases mirror/docs/download
ln -s ../../docs mirror/releases/v2/manual
printf '%s\n' '9000 /docs/download/v2/app.tar' '12 /latest/manual/faq.html' > counts.txt
linktraps mirror --counts counts.txt
```
```text
Surveyed 4 folders and 3 folder links.
Found 1 region where a crawler can go around forever.
Exclude 1 link to end every loop that was found.
Requests affected: 12 of 9,012.

Region 1: 3 folders and 2 links
  Endless path: /docs/download/v2/manual/download/v2/manual/...
  It repeats:   download/v2/manual/
  Exclude /releases/v2/manual/ -> /docs/
    It affects 12 requests for 1 address.
      12  /latest/manual/faq.html
```

Hide the links, and don't delete them, since other links may lead through them. A link can have
several addresses, and `--robots` hides each one:

```sh
linktraps mirror --counts counts.txt --robots
```
```text
User-agent: *
Disallow: /releases/v2/manual/
Disallow: /docs/download/v2/manual/
Disallow: /latest/manual/
```

| Option | Meaning |
|-|-|
| `--counts FILE` | Lines of a count and an address, or `-` for standard input. It may be given many times, and the files are added up. From a usual access log: `awk '{print $7}' access.log \| sort \| uniq -c` |
| `--base ADDRESS` | Where the mirror is served, such as `/pub/`. The default is `/` |
| `--top N` | How many addresses to show for each exclusion. The default is 5 |
| `--robots` | Print rules for robots.txt in place of the report |
| `--follow` | Also survey the folders outside the mirror that its links lead to |
| `--keep ADDRESS` | Exclude no link that this address passes through. It may be given many times |

It exits with 0 if there's no loop, 1 if there is, 2 on an error, and 3 if the survey is incomplete,
whether or not it found loops. That's when part of the mirror couldn't be read, its links kept
changing, listed folders kept turning out to be gone, or a link leads out of it and there's no
`--follow`. Such a link is named, but not followed or excluded. A link to a file, a broken link, a link
to a folder above the mirror and one that finally resolves inside don't lead out. Run it as the web
server's user, so that it sees what visitors see.

If the counts have requests and a link is excluded, but no request passes through any surveyed folder
link, the last line on standard error warns you to check `--base`.

## Keeping an address open

Suppose that your install guide sends people to /latest/manual/, and few go there. With the mirror
above, this keeps `latest` and `manual`, and excludes /docs/download/ in their place:

```sh
linktraps mirror --counts counts.txt --keep /latest/manual/
```

The address is read like one in the counts, so it includes `--base`, and may name a folder or a file.
Every surveyed folder link that it passes through is kept, and the exclusions are chosen among the
others. That holds wherever it goes on the way, as through a folder that can't be listed, or out of the
mirror and back without `--follow`. Such a survey is still incomplete, and the counts and the rules in
robots.txt stop where it does. Links below the address aren't kept. It isn't a request, so it adds to
no count, and doesn't silence the warning about `--base`.

An address that passes through no surveyed folder link changes nothing, and gets a warning in case
it's a typing slip. One that's malformed or outside `--base` is an error: nothing is printed on
standard output, the exit code is 2, and the message begins `linktraps: can't keep ADDRESS`. The same
happens if the kept links leave no way to end every loop and reach every folder. That's so with
`--keep /latest/manual/download/`, which keeps the whole loop, or with a link to a folder above itself.

## Links onto other disks

With `--follow`, a link that leads out is a folder link like any other. Its target is surveyed with
all that's below it, and the links there are followed in turn. For example, in /srv:

```sh
mkdir -p www data/debian
ln -s ../data/debian www/debian
ln -s .. data/debian/parent
linktraps www --follow
```
```text
Surveyed 2 folders and 2 folder links.
Found 1 region where a crawler can go around forever.
Exclude 1 link to end every loop that was found.

Region 1: 1 folder and 1 link
  Endless path: /debian/parent/debian/parent/debian/...
  It repeats:   parent/debian/
  Exclude /debian/parent/ -> a folder above it
    Stored at /srv/data/debian/parent

Followed out of the mirror:
  /debian/ -> /srv/data/debian
```

The last way in to a folder is never excluded, however little it's used, and each folder is shown by
an address that crosses no excluded link. A link to a folder above itself or above the mirror adds
nothing to the survey, and is always excluded. The last list shows what the server exposes, apart from
what's behind those links. An unreadable place outside is named by its real path, and gives exit 3.

## Limits

- Moves can still hide a loop, with no warning, if two readings of the mirror miss it in the same way.
  So it's best to survey between syncs. One move isn't enough. It takes one of these in each reading:
  - a folder or a link moves from a folder that's yet to be listed to one that has been,
  - another folder takes the name of one that moves, as when two change places,
  - a link or a folder is renamed in the instant that its own folder is being listed, or
  - a folder is renamed and gets its name back, in the instant that a link below it is looked up.
- A renamed folder can't be told from a deleted one. So deleting a tree that's so large that it
  outlasts three readings can give exit 3.
- With `--follow`, there's rarely no choice that both ends every loop and leaves a way in to every
  folder. That's so with `m/a -> ../d1/x`, `d1/x/b -> ../../d2` and `d2/c -> ../d1`, where the only way
  to d1 is from below it. Then it prints nothing, exits with 2, and says `linktraps: can't end every
  loop and still reach PATH`. Give that folder another way in, or remove the links to it.
- A request through a link to an unsurveyed folder above is only followed back down to where the link
  is stored, or to the mirror if that's below it. If it turns off to another surveyed disk, it doesn't
  count for the links there.
- A region's endless path repeats a loop with the fewest links. Linux follows at most 40 links in one
  path, counting those that a link itself leads through, and takes at most 4,095 bytes. If even that
  loop is too long, it's shown anyway, and won't open. The path shows two laps, so with 21 to 40 links
  in a lap, try just one.
- One stray match silences the warning, so its absence doesn't show that `--base` is right.
- Little-used wins over few, so it may exclude many unused links to spare one that has a single
  request.
- A real folder counts as reachable even if the server doesn't list it. nginx and Apache usually leave
  out names like `.disk`, so if `docs/iso -> ../.disk/iso` is excluded, a crawler loses those files.
- `--robots` covers two spellings of a name, such as `c++(1)` and `c%2B%2B%281%29`. Go's file server
  has a third, `c++%281%29`. wget still stops there, but a crawler that compares bytes wouldn't.
- `--robots` uses no wildcards, since they may hide other files. If its rules would pass the 500 KiB
  that crawlers read, it prints nothing and exits with 2. Sixty daily snapshots, each with a `previous`
  and a `latest` link, can be enough for that. The report still lists the links.
- A mirror of 200,000 folders and a million files and links took 4 s and 165 MB. A single region of
  200,000 random links took 30 s, and a region's time can grow with the square of its links.
  A web root of 5,000 links to small folders took 0.14 s with `--follow`, against 0.09 s with the
  folders inside it.
- A hundred kept addresses added no time on 200,000 folders. Time can grow with the square of those in
  one region: on the hardest shape that was tried, 5,000 added 0.4 s, and 50,000 added 38 s.

## How sure it is

The proofs are about the folders and links that the survey found, and suppose that no folder has two
entries with the same name. That these match the disk is only tested. The proofs don't follow an
address where the survey didn't go. So without `--follow`, one that leaves the mirror and comes back
in gets no rule in robots.txt, and doesn't count for the links after that. A kept address is followed
there on the disk, which is only tested.

**Checked on every run, by checks that are proved** (src/promises.stet, src/regions.stet). A report or
robots.txt is printed only if:
- no loop remains,
- every surveyed folder, on any disk, can still be reached from the top, and so can the files in it,
  if the server lists them all,
- only symbolic links are excluded, and none that's kept,
- restoring any one of them brings a loop back,
- every link to an unsurveyed folder above itself or the mirror is excluded, and
- each loop lies within a region, and each region's example is a real loop through one of its links.

A refusal is checked too (src/stranded.stet). It says that there's no choice only if none spares the
kept links, ends every loop and reaches every folder. It then prints nothing on standard output, and
exits with 2.

If a check failed, the program would stop with a panic. That this never happens is only tested. So are
which folder or address a refusal names, that two regions are never shown as one, and that each
example has the fewest links.

**Proved:**
- **The exit code** (src/main.stet). A survey ends with 0 or 1 only if it noticed nothing that it
  couldn't read and no unfollowed link out of the mirror, and then with 1 exactly when it found a
  loop. Unless there's an error, it ends with 3 exactly when it noticed either. That it notices them
  all is only tested, by failing each of its disk calls in turn and on random trees with a second
  disk. So are what the summary and standard error say of them, and that `--follow` reads just the
  right folders.
- **The robots.txt rules** (src/robots.stet, src/crawler.stet), as they're printed. Each address that
  still leads to an excluded link has a rule, and there's no other rule. So a crawler that obeys them
  never comes back to a folder on its own path, wherever it starts, and they hide no folder or file
  that it reaches without an excluded link. No name can put a wildcard or a new line in a rule, and
  the text is at most 500 KiB. This covers only the two spellings under "Limits", even if the starting
  address uses one and the server's listings the other. Which punctuation each spelling escapes, the
  comments above the rules, and that rules which fit are never refused are only tested.
- **The report leaves out no region and no exclusion** (src/report.stet). What their lines say,
  including the address by which a folder or an endless path is shown and where a link is stored, is
  only tested. So are the list of what was followed, and that no other link is listed.
- **The requests for each link** (src/traffic.stet). A request counts once for each link that it
  passes through, and for no other. Which addresses are listed under an exclusion, both numbers in
  "Requests affected", and that the counts reach the report unchanged are only tested.
- **The kept links** (src/keep.stet, src/survey.stet). They're exactly those that the `--keep`
  addresses pass through within the survey, and those that were found by following them on the disk.
  The order of the addresses doesn't change which of these are kept, and so what's excluded. With the
  check above, no report or robots.txt excludes one. Finding them on the disk is only tested, and so
  are the errors and warnings about `--keep`.
- **The warning about `--base`** (src/main.stet). It's given exactly when the counts add up to more
  than 0, a link is excluded, no request was counted for any link and there's no error. Its wording is
  only tested.

**Only tested:**
- Reading the counts, `--keep` and `--base`, and telling whether an address is under the base. The
  proofs start from what was read.
- All that's marked so above. On 600 random real trees, test/random_trees.py compares the report with
  an independent model, and crawls the tree by its robots.txt. One test has wget crawl a served
  mirror with and without the rules. On 800 random webs of real folders, test/random_disks.py compares
  `--follow` and `--keep` with a model that tries every choice.
- That `--follow` changes no answer when no link leads out.
- That one move of a folder or a link during the survey can't hide a loop. That's tried before each
  disk call in turn. Many renames of a folder, each to a new name, are tried between random calls.
  "Limits" says which moves can still hide a loop.
- That the excluded links are little used. For a region with up to 12 links to choose among, the
  choice is the best there is that leaves a way in and spares the kept links. Not among the 12 are a
  kept link, a last way in, a link that has to go, and one whose loops all go with such links. A
  larger region gets a heuristic, which may miss the best.

**Not tested:** mount points. Permissions are tested on a simulated disk alone, and so are most moves.

**Checked when it's built:** the program has no code that writes a file, starts a program or uses the
network. It doesn't run in a sandbox.
