# Reviews

Bugs 1 to 4 below have been mended since, and so have the dropped `--counts`, the kept address that
leaves the mirror, and the missed choice without `--keep`.

## 2027-01-09, at 7849bcb

Two bugs. Neither contradicts a claim.

### What was tried
- 4,000 random real trees with up to 70 links and odd names (invalid bytes, `%41`, `\x41`, `*`, 255
  bytes), with counts, `--follow`, `--keep` and `--robots`. No panic, loop left, lost folder, wrong
  count or hidden kept address. wget obeyed the rules for ten odd names.
- Odd spellings of `--keep`, counts from pipes, with CR LF, cut short or with a 50 MB line, the report
  piped back in, and a full or closed output.
- A mirror named through a link, a part of one surveyed alone, a tree 3,000 deep, and links to
  devices, pipes and /proc.
- Files, folders and links being made, replaced and renamed during about 7,000 surveys.
- Five shapes with 60,000 to 400,000 links. Most runs took under 15 s. The slow ones are listed below.
- Not tried: real permissions, since the review ran as root, and bind mounts.

### Bug 1: a folder that's renamed twice hides its loop, and the exit code is 0
```sh
mkdir -p m/a/{1..300}/{1..333} m/z
ln -s . m/z/self
time linktraps m    # exits with 1, here in 1.5 s
linktraps m & sleep 0.4; mv m/z m/z1; sleep 0.7; mv m/z1 m/z2; wait $!
```
The renames come about a quarter and three quarters of the way through the run, as they might from a
sync that stages a folder under two names.

**The right answer** is exit 1 with the loop, or exit 3. The loop is there at every moment. By rule 7
of NOTES.md, 0 means that the whole mirror was read, and README.md said that a folder which moves
can't hide a loop, though that was tried only for one move.

**The program** left the folder out, printed `They make no loop.` and exited with 0, with no warning,
in five runs of five. With a folder of a small mirror renamed every 3 ms, 18 of 641 runs exited with 0.

### Bug 2: `--keep` misses the best choice among five links
```bash
mkdir -p m/docs m/releases/v{1..9}
ln -s releases/v2 m/latest
ln -s ../releases m/docs/download
for v in m/releases/v*; do ln -s ../../docs $v/manual; done
for l in 1:2:800 1:4:100 2:4:600 4:1:700 4:2:700; do
  IFS=: read a b n <<< $l; ln -s ../v$b m/releases/v$a/v$b; echo "$n /releases/v$a/v$b/f"
done > counts
linktraps m --counts counts --keep /latest/manual/
```
**The right answer** excludes /docs/download/, /releases/v1/v4/ and /releases/v2/v4/, with
`Requests affected: 700 of 2,900.` Keeping v2's `manual` means that `download` has to go. The other
eight `manual` links are then on no loop, so by rule 4 they have to stay. NOTES.md says that a link
which "has to stay, because of the kept ones" isn't one of the 12. That leaves five links to choose
among, and the ticket asks for the best there is.

**The program** excluded /releases/v4/v1/ in place of /releases/v1/v4/, and said
`Requests affected: 1,300 of 2,900.` It gives the right answer if v9, which has no requests, is
removed, or if `--keep /releases/v9/manual/` is added.

### For the owner to decide
Each was seen, and may be as you want it. README.md or NOTES.md names all but the first two.
- **A second `--counts` silently replaces the first.** With a file for each of two logs, a link with
  9,000 requests in the first was excluded with `It affects no requests.` `--base` is the same.
- **A typing slip in `--keep` gets no warning if a link comes before it.** On README.md's mirror,
  `--keep /latest/manaul/` says nothing, and /latest/manual/ is hidden.
- **Without `--follow`, a kept address isn't followed out of the mirror and back in.** Add
  `mirror/iso -> ../disk2` and `disk2/stable -> ../mirror/releases/v2` to README.md's example.
  `--keep /iso/stable/manual/` then excludes `manual`, which it passes through, and warns that it passes
  through no folder link. If another link comes before the one that leads out, there's no such warning.
  The exit code is 3. The ticket says "with or without `--follow`".
- **A link to its own folder can't be kept.** With the usual `ubuntu -> .`, keeping an address through
  it gets a refusal, so that address is always hidden from crawlers.
- **`--robots` gives no rules** for sixty snapshots with `previous` and `latest` links, though only two
  links are excluded.
- **Files in an unlisted folder can be lost to crawlers.** With `docs/iso -> ../.disk/iso` and a link
  back, `docs/iso` was excluded.
- **`$`, `*` and `;` are escaped in both spellings** of a rule, as in `/a%3Bb/self/`. A crawler that
  compares bytes wouldn't stop on a server that lists them plainly.
- **Time and size can grow with the square.** One region of 200,000 links took 40 s. With `--follow`, a
  chain of 20,000 outside folders, each reached by a link in the one before, took 112 s, and its report
  was 5 GB of long addresses.

## 2027-01-09, second review, at 47fedc3

The code is as above, and this looked where that review didn't. Two more bugs. Both end with exit 3,
so neither is silent, and neither contradicts a claim.

### What was tried
- Real permissions, as root without its power to override them: folders of mode 0, 100 and 400 in the
  mirror, above it and on followed disks.
- 22 kinds of error, injected by strace into each of four system calls, and as few as 8 open files.
  All gave 2, 3 or the full answer, except that EINVAL from a link's `stat` is taken for a broken link.
- 46,000 random real trees with up to 35 links and `--follow`, against an exact search, with and
  without `--keep`. No panic or wrong refusal. With up to 12 links left, counting those on no loop,
  the choice was always the best. With more, 4% missed it, at worst by three times the requests.
- The same trees against the build before the ticket. Without `--keep`, every answer was the same.
- Seven shapes of real mirrors (snapshots, hubs, tags, many disks) with up to 120,000 links: 8 s at
  worst. A trapped crawler's log of 3 million addresses took 14 s and 1.8 GB.
- A mirror named by `link/..`, or by a link that's switched during the survey (1,500 runs), chains of
  39 to 41 links, names that end in ` (deleted)`, and closed standard input and error.
- Not tried: bind mounts, since this machine's rules allow no mounts.

### Bug 3: a kept link is excluded if the address goes through a folder that can't be listed
```sh
mkdir -p m/releases/v2 m/docs m/faq
ln -s releases/v2 m/latest
ln -s ../../docs m/releases/v2/manual
ln -s ../faq m/docs/help
ln -s ../docs m/faq/docs
chmod 111 m/releases    # visitors can pass through it, but not list it
echo '5 /faq/docs/f' > counts
linktraps m --counts counts --keep /latest/manual/help/
```
Run it as an ordinary user, or as root after
`setpriv --bounding-set=-dac_override,-dac_read_search --inh-caps=-all`.

**The right answer** excludes /faq/docs/, as it does when `releases` can be listed, or else refuses.
The address works for that user, and passes through /docs/help/, which was surveyed. The ticket and
rule 12 say that no report or robots.txt excludes such a link, and make no exception for exit 3.

**The program** printed `Exclude /docs/help/ -> /faq/`, with or without `--follow`, and with `--robots`
it gave `Disallow: /docs/help/`. It named `m/releases` as unreadable, but also said two untrue things:
that the address `passes through no folder link`, and `"m/latest": it has changed since it was read`.
Nothing had changed. Any link to a folder below such a one gets that message, even without `--keep`.

### Bug 4: replacing a file loses a loop, in a mirror over 64 folders deep
```bash
deep=m/pub/old/$(seq -s/ 70)
for i in {1..300}; do mkdir -p $deep/$i; (cd $deep/$i; mkdir {1..333}); done
mkdir m/pub/z; ln -s . m/pub/z/self
linktraps m    # exits with 1, here in 1.2 s
for i in {1..60}; do date > m/pub/.new; mv m/pub/.new m/pub/TIME; sleep 0.25; done &
linktraps m
```
A mirror can be that deep if it was itself copied by a crawler that went around a loop.

**The right answer** is exit 1 with the loop, both times. Only a file changes, and NOTES.md says that
changes to files don't count.

**The program** said `not surveyed: "m/pub": it's busy`, found `0 folder links`, and exited with 3, in
six runs of six. With `--robots` it gave no rule. It answers rightly with 50 in place of 70. One
chain of empty folders, 65 deep among shallow ones, gave exit 3 as well.

### For the owner to decide
Each was seen, and may be as you want it.
- **Bug 2's miss also happens without `--keep`.** In its script, put `ln -s .. m/docs/home` in place of
  `download`, and drop `--keep`. `home` has to go, and the nine `manual` links are then on no loop, but
  1,300 requests are affected where 700 would do. NOTES.md doesn't say if such links count toward the 12.
- **`--follow` can exclude the only way that a crawler has to a folder,** if its parent can't be
  listed. With `m/o -> ../d`, `m/docs/y -> ../../d/x/y`, a link back to `docs`, and `d/x` of mode 100,
  it excluded /docs/y/. Rule 2 counts `y` as reachable, though here the survey knows that `x` is closed.
- **Counts whose lines end in CR alone are read as one line.** Only the first count is used.
- **`Stored at` shows each byte that isn't UTF-8 as `�`,** so two links can be given the same path.
