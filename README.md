# linktraps

Folder links that each look harmless can together send a recursive download around a mirror forever.
`linktraps` finds the regions where that can happen, shows an endless path for each, and picks a few
little-used links to hide from crawlers. It runs on Linux, and only reads.

## Try it

Build it with `stet build -o tmp/linktraps`, and put that program on your PATH.

```sh
mkdir -p mirror/docs mirror/releases/v2
ln -s releases/v2 mirror/latest
ln -s ../releases mirror/docs/download
ln -s ../../docs mirror/releases/v2/manual
printf '%s\n' '9000 /docs/download/v2/app.tar' '12 /latest/manual/faq.html' > counts.txt
linktraps mirror --counts counts.txt
```
```text
Surveyed 4 folders and 3 folder links.
Found 1 region where a crawler can go around forever.
Exclude 1 link to end every loop that was found.
Requests affected: 12 of 9,012.

Region 1: 3 folders and 2 links
  Endless path: /docs/download/v2/manual/download/v2/manual/...
  It repeats:   download/v2/manual/
  Exclude /releases/v2/manual/ -> /docs/
    It affects 12 requests for 1 address.
      12  /latest/manual/faq.html
```

Hide the links, and don't delete them, since other links may lead through them. A link can have
several addresses, and `--robots` hides each one:

```sh
linktraps mirror --counts counts.txt --robots
```
```text
User-agent: *
Disallow: /releases/v2/manual/
Disallow: /docs/download/v2/manual/
Disallow: /latest/manual/
```

| Option | Meaning |
|-|-|
| `--counts FILE` | Lines of a count and an address, or `-` for standard input. From a usual access log: `awk '{print $7}' access.log \| sort \| uniq -c` |
| `--base ADDRESS` | Where the mirror is served, such as `/pub/`. The default is `/` |
| `--top N` | How many addresses to show for each exclusion. The default is 5 |
| `--robots` | Print rules for robots.txt in place of the report |

It exits with 0 if there's no loop, 1 if there is, 2 on an error, and 3 if part of the mirror
couldn't be read, whether or not it found loops. Links that lead out of the mirror are listed, and
aren't surveyed. Run it as the web server's user, so that it sees what visitors see.

A mirror of 200,000 folders and a million files and links took 4 s and 75 MB. A single region of
200,000 random links took 30 s.

## How sure it is

**Checked on every run, by a check that's proved.** Before anything is printed, the exclusions are
checked against the surveyed graph. It's proved (src/promises.stet) that they pass only if:
- no loop remains,
- every real folder can still be reached from the top, and so can the files in it,
- only symbolic links are excluded, and
- restoring any one of them brings a loop back.

The program would stop with a panic sooner than print a choice that failed. That it always finds one
that passes is only tested.

**Only tested:**
- That the graph matches the disk, and that the report lists the exclusions that were checked. Both
  are compared with an independent model on random trees.
- The regions, the endless paths and the request counts.
- That the excluded links are little used. For a region with up to 12 links to choose among, the
  choice is the best there is. A larger one gets a heuristic, which may miss the best.
- The robots.txt rules. One test has wget crawl a served mirror with and without them.

**Enforced at run time:** the program can't write a file, start a program or use the network.
