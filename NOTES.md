# Notes

## Open questions about the spec
None.

## Rules that must always hold
1. With the exclusions applied, a crawler can't go around forever.
2. Every real file of my mirror can still be reached. A real folder counts as reachable even if the
   server doesn't list it, as with `.disk`. With `--follow`, that goes for every surveyed folder on
   any disk: the last way in is never excluded, however little it's used.
3. Only symbolic links are excluded.
4. No link is excluded for nothing: restoring any one brings a loop back.
5. Every region with a loop is shown, with an endless path that really works, within Linux's limits.
   No loop of the region has fewer links.
6. The requests shown for an exclusion are exactly those that pass through that link.
7. The survey changes nothing. Exit codes 0 and 1 mean that the whole mirror was read, and that no
   link leads out of it. Otherwise it's never called free of loops, and the exit code is 3, even if
   loops were found. With `--follow`, links may lead out, and 0 and 1 mean that every folder which a
   crawler can still reach was read.
8. A crawler that obeys the `--robots` rules is kept from the excluded links, by every address in
   the two spellings that they cover, and from nothing else. The rules use no wildcards, and are
   printed whole or not at all.
9. The warning to check `--base` is given exactly when the counts add up to more than 0, a link is
   excluded, no request passes through any surveyed folder link, excluded or not, and the run doesn't
   end with 2. It's the last line on standard error, and changes no answer.
10. A survey is refused, with 2 and nothing on standard output, exactly when no choice among the
    links that aren't kept both ends every loop and leaves a way in to every folder. That can only
    happen with `--follow` or `--keep`.
11. When no link leads out, `--follow` makes no difference to any answer.
12. No report or robots.txt that's printed excludes a link that a kept address passes through, even
    when the survey is incomplete.
13. The order of the `--keep` options never changes which links are excluded.
14. Several files of counts give the same answer as one file of all their lines, in any order.
15. Where a region has up to 12 links to choose among, the choice is the best there is. Those are its
    links other than the kept ones, those that every choice excludes, each folder's last way in, and
    those that are on no loop once the ones that have to go are gone.

## Other rules that a user would notice
- Little-used wins over few. Any number of unused links is excluded sooner than one that has a
  request, and the number of links only settles ties.
- The choice aims for the least sum of the excluded links' requests, in which a request through two
  of them counts twice. The summary's "Requests affected" counts it once.
- A link to its own folder or to one above it is always excluded, however popular. Keeping it gets
  a refusal.
- Without counts, the aim is the fewest links. The same mirror and counts give the same choice.
- A link leads where Linux finally resolves it. Links to files, broken links and links that only
  point at each other are ignored. A path is called endless though Linux gives up after 40 links.
- The endless path is the loop that's found through the region's first link, unless another has fewer
  links. Real subfolders don't count, and a link that leads through other links counts as one.
- A link to a folder above the mirror leads back in, so it counts as a loop. The other folders that
  are up there aren't surveyed.
- An error gives 2 even if the survey is incomplete too, as when the `--robots` rules don't fit.
- The summary and standard error give the unreadable places first, and then the links that lead out.
  Each kind has its own INCOMPLETE line and count.
- The mirror is read twice, and up to four times, until two readings in a row have the same folder
  links and the same unreadable places. If none do, the last is reported, as incomplete. Changes to
  files, and to folders that no link involves, don't make readings differ.
- A reading that finds a listed folder gone is set aside, and isn't one of the four. The third such
  reading is reported, as incomplete, and standard error says that the mirror has changed.
- Mount points are entered. Folders are told apart by real path, so a bind mount is its own folder.
- A link that can't be resolved for lack of permission, or whose own path is over 4,095 bytes, makes
  the survey incomplete. So does a link to a folder whose real path is that long. Each such place is
  named on standard error.
- A link to a folder that's below an unreadable place in the mirror is an unreadable place too, and
  is named with that place's reason. Only what has changed is said to have changed.
- Addresses are printed percent-encoded. In the counts, the host and query are dropped, escapes are
  decoded, `.` and `..` are resolved, and equal addresses are added up. The escapes include an access
  log's `\xC3`, `\"` and `\\`, so a name's own backslash is best written `%5C`.
- A request counts once for each link that it crosses, even if it went around a loop or its file is
  gone. Without `--follow`, it isn't followed past a link that leads out.
- In the counts, blank lines and lines that begin with `#` are skipped. A line that doesn't begin
  with a count is an error, and so is a total over 2^63 - 1. An address that's malformed or outside
  `--base` is tallied in the summary, and doesn't affect the choice.
- A file of counts that's named twice counts twice, but standard input is read once. A last line needs
  no line end. With several files, the message for a bad line names its file and its number there.
- A line with a count of 0 isn't a request, so it doesn't silence the warning. The warning follows
  the output, so a run that a signal kills first, as a closed pipe may, doesn't give it.
- `--robots` gives a name with punctuation in two spellings, such as `c++` and `c%2B%2B`. A crawl may
  start in any folder, so an address may change from one spelling to the other once, at any name. It
  fails, and prints no rules, if they'd pass the 500 KiB that RFC 9309 has crawlers read.

### With `--follow`
- The target of a link that leads out is surveyed with all that's below it, and its links are
  followed in turn. A real folder counts once, however many targets hold it.
- A link to a folder above itself or above the mirror adds nothing to the survey, and is always
  excluded. If its target is unsurveyed and not above the mirror, it leads back down to the topmost
  surveyed folder that holds it, and the report calls the target `a folder above it`.
- A request through a link to an unsurveyed folder above is followed only back down to the folder
  that the link leads back to. With `debian/parent -> ..`, `/debian/parent/ubuntu/self/` counts for
  `parent` and not for `self`. It's among the "Requests affected", since `parent` is always excluded.
- The aim of the choice is the same, among the choices that leave a way in.
- A refusal names an outside folder whose parent isn't surveyed. It looks for one that no choice can
  reach, by a heuristic. If each can be reached, but not all at once, it names one that's lost to the
  others. Unreadable places are named before it, since another way in may be behind them.
- The outside folders are part of each reading. An unreadable place there is named by its real path.
  A target that can't be opened counts as a folder, and as one such place. If no two readings agree,
  it's the mirror that's named, wherever the change was.
- A folder is shown by an address that crosses no excluded link: the one with the fewest links, then
  the fewest names, then the first in byte order, name by name, before escaping. A link is shown by
  its folder's address and its own name, and if it's stored outside, by `Stored at` its real path.
- The report ends with each surveyed outside folder whose parent isn't surveyed, in byte order of
  their real paths.

### With `--keep`
- Only the links on the address itself are kept. A link below it may still be excluded.
- The addresses are read before the mirror is, and the first that's malformed or outside `--base` is
  the one that's named.
- A refusal names the first address that leaves no choice, together with those before it, and says
  whether it would do so alone. If there's no choice even without `--keep`, it names a folder.
- Each `--keep` that passes through no surveyed folder link gets its own warning, in the order given,
  before the places that weren't surveyed. So does one whose only links weren't surveyed, because
  they lead out or below an unreadable place. The warnings are given even if the survey is refused.
- Where the survey is incomplete, each kept address is also followed on the disk, as part of each
  reading, for as long as Linux can open it.
