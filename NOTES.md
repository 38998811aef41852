# Notes

## Open questions about the spec
None.

## Rules that must always hold
1. With the exclusions applied, a crawler can't go around forever.
2. Every real file of my mirror can still be reached. A real folder counts as reachable even if the
   server doesn't list it, as with `.disk`. With `--follow`, that goes for every surveyed folder on
   any disk: the last way in is never excluded, however little it's used.
3. Only symbolic links are excluded.
4. No link is excluded for nothing: restoring any one brings a loop back.
5. Every region with a loop is shown, with an endless path that really works, within Linux's limits.
   No loop of the region has fewer links.
6. The requests shown for an exclusion are exactly those that pass through that link. Several files of
   counts give the same answer as one file of all their lines, in any order.
7. The survey changes nothing. Exit codes 0 and 1 mean that the whole mirror was read, and that no
   link leads out of it. Otherwise it's never called free of loops, and the exit code is 3, even if
   loops were found, or 2 if there's an error too. With `--follow`, links may lead out, and 0 and 1
   mean that every folder which a crawler can still reach was read. Where none leads out, `--follow`
   makes no difference to any answer.
8. A crawler that obeys the `--robots` rules is kept from the excluded links, by every address in
   the two spellings that they cover, and from nothing else. A crawl may start in any folder, so an
   address may change from one spelling to the other once, at any name. The rules use no wildcards,
   and are printed whole or not at all.
9. The warning to check `--base` is given exactly when the counts add up to more than 0, a link is
   excluded, no request passes through any surveyed folder link, excluded or not, and the run doesn't
   end with 2. A line with a count of 0 isn't a request. The warning is the last line on standard
   error, and changes no answer. It follows the output, so a run that a signal kills first, as a
   closed pipe may, doesn't give it.
10. A survey is refused, with 2 and nothing on standard output, exactly when no choice among the
    links that aren't kept both ends every loop and leaves a way in to every folder. That can only
    happen with `--follow` or `--keep`. The refusal names the cause:
    - If there's no choice even without `--keep`, it names an outside folder whose parent isn't
      surveyed. It looks for one that no choice can reach, by a heuristic. If each can be reached, but
      not all at once, it names one that's lost to the others.
    - Otherwise it names the first address that leaves no choice, together with those before it, and
      says whether it would do so alone.
11. No report or robots.txt that's printed excludes a link that a kept address passes through, even
    when the survey is incomplete. The order of the `--keep` options never changes which links are
    excluded.
12. Where a region has up to 12 links to choose among, the choice is the best there is among those
    that leave a way in and spare the kept links. The best has the least sum of the excluded links'
    requests, in which a request through two of them counts twice, and then the fewest links. The
    links to choose among are the region's other than the kept ones, those that every choice excludes,
    each folder's last way in, and those that are on no loop once the ones that have to go are gone.
    A larger region has the same aim.

## Other rules that a user would notice

### Reading the mirror
- A link leads where Linux finally resolves it. Links to files, broken links and links that only
  point at each other are ignored.
- A link to a folder above the mirror leads back in, so it counts as a loop. The other folders that
  are up there aren't surveyed. With `--follow`, a link to any other unsurveyed folder above itself
  leads back down to the topmost surveyed folder that holds it.
- Mount points are entered. Folders are told apart by real path, so a bind mount is its own folder,
  and a folder counts once, however many followed targets hold it.
- The mirror is read twice, and up to four times, until two readings in a row have the same folder
  links and the same unreadable places. If none do, the last is reported, as incomplete. Changes to
  files, and to folders that no link involves, don't make readings differ.
- A reading that finds a listed folder gone is set aside, and isn't one of the four. The third such
  reading is reported, as incomplete.
- The followed folders are part of each reading. So is following each kept address on the disk, which
  is done where the survey is incomplete, for as long as Linux can open the address. When the
  readings fail, standard error says that the mirror has changed, wherever the change was.
- A link is an unreadable place if it can't be resolved for lack of permission, or if its own path or
  its target's real path is over 4,095 bytes. So is a link to a folder that's below an unreadable place
  in the mirror, and it's named with that place's reason. Only what has changed is said to have changed.
- A followed target that can't be opened counts as a folder, and as one unreadable place.

### Reading the counts and the kept addresses
- In the counts, blank lines and lines that begin with `#` are skipped, and a last line needs no line
  end. A line that doesn't begin with a count is an error, and so is a total over 2^63 - 1. With several
  files, the message names the bad line's file and its number there.
- A file of counts that's named twice counts twice, but standard input is read once.
- An address's host and query are dropped, its escapes are decoded, `.` and `..` are resolved, and equal
  addresses are added up. The escapes include an access log's `\xC3`, `\"` and `\\`, so a name's own
  backslash is best written `%5C`.
- An address in the counts that's malformed or outside `--base` is tallied in the summary, and doesn't
  affect the choice. The kept addresses are read before the mirror is, and the first such one among
  them is the one that the error names.
- A request counts once for each link that it crosses, even if it went around a loop or its file is
  gone. The summary's "Requests affected" counts it once, however many excluded links it crosses.

### The output
- The same mirror and counts give the same choice.
- The endless path is the loop that's found through the region's first link, unless another has fewer
  links. Real subfolders don't count, and a link that leads through other links counts as one.
- Addresses are printed percent-encoded. Of a folder's addresses that cross no excluded link, the one
  that's shown has the fewest links, then the fewest names, and then is the first in byte order, name
  by name, before escaping. A link is shown by its folder's address and its own name, and if it's
  stored outside, by `Stored at` its real path.
- With `--follow`, the report ends with each surveyed outside folder whose parent isn't surveyed, in
  byte order of their real paths.
- The summary and standard error give the unreadable places first, and then the links that lead out.
  Standard error names each, and in the summary each kind has its own INCOMPLETE line and count.
- Each `--keep` that passes through no surveyed folder link gets its own warning, in the order given,
  before the places that weren't surveyed. So does one whose only links weren't surveyed, because
  they lead out or below an unreadable place.
- Those warnings and the unreadable places come before a refusal too, since another way in may be
  behind such a place.
