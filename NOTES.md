# Notes

## Open questions about the spec
None.

## Rules that must always hold
1. With the exclusions applied, a crawler can't go around forever.
2. Every real file of my mirror can still be reached. A real folder counts as reachable even if the
   server doesn't list it, as with `.disk`.
3. Only symbolic links are excluded.
4. No link is excluded for nothing: restoring any one brings a loop back.
5. Every region with a loop is shown, with an endless path that really works.
6. The requests shown for an exclusion are exactly those that pass through that link.
7. The survey changes nothing. Exit codes 0 and 1 mean that the whole mirror was read, and that no
   link leads out of it. Otherwise it's never called free of loops, and the exit code is 3, even if
   loops were found.
8. A crawler that obeys the `--robots` rules is kept from the excluded links, by every address in
   the two spellings that they cover, and from nothing else. The rules use no wildcards, and are
   printed whole or not at all.
9. The warning to check `--base` is given exactly when the counts add up to more than 0, a link is
   excluded, no request passes through any surveyed folder link, excluded or not, and the run doesn't
   end with 2. It's the last line on standard error, and changes no answer.

## Other rules that a user would notice
- Little-used wins over few. Any number of unused links is excluded sooner than one that has a
  request, and the number of links only settles ties.
- The choice aims for the least sum of the excluded links' requests, in which a request through two
  of them counts twice. The summary's "Requests affected" counts it once.
- A link to its own folder or to one above it is always excluded, however popular.
- Without counts, the aim is the fewest links. The same mirror and counts give the same choice.
- A link leads where Linux finally resolves it. Links to files, broken links and links that only
  point at each other are ignored. A path is called endless though Linux gives up after 40 links.
- A link to a folder above the mirror leads back in, so it counts as a loop. The other folders that
  are up there aren't surveyed.
- An error gives 2 even if the survey is incomplete too, as when the `--robots` rules don't fit.
- The summary and standard error give the unreadable places first, and then the links that lead out.
  Each kind has its own INCOMPLETE line and count.
- The mirror is read twice, and up to four times, until two readings in a row have the same folder
  links and the same unreadable places. If none do, the last is reported, as incomplete. Changes to
  files, and to folders that no link involves, don't count.
- Mount points are entered. Folders are told apart by real path, so a bind mount is its own folder.
- A link that can't be resolved for lack of permission, or whose own path is over 4,095 bytes, makes
  the survey incomplete. So does a link to a folder whose real path is that long. Each such place is
  named on standard error.
- Addresses are printed percent-encoded. In the counts, the host and query are dropped, escapes are
  decoded, `.` and `..` are resolved, and equal addresses are added up. The escapes include an access
  log's `\xC3`, `\"` and `\\`, so a name's own backslash is best written `%5C`.
- A request counts once for each link that it crosses, even if it went around a loop or its file is
  gone. It isn't followed past a link that leads out.
- In the counts, blank lines and lines that begin with `#` are skipped. A line that doesn't begin
  with a count is an error, and so is a total over 2^63 - 1. An address that's malformed or outside
  `--base` is tallied in the summary, and doesn't affect the choice.
- A line with a count of 0 isn't a request, so it doesn't silence the warning. The warning follows
  the output, so a run that a signal kills first, as a closed pipe may, doesn't give it.
- `--robots` gives a name with punctuation in two spellings, such as `c++` and `c%2B%2B`. A crawl may
  start in any folder, so an address may change from one spelling to the other once, at any name. It
  fails, and prints no rules, if they'd pass the 500 KiB that RFC 9309 has crawlers read.
