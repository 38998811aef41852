# Notes

## Open questions about the spec
- **Does the surveyed graph go beyond the mirror's folder?** We say no. If it did, a folder outside
  might be reachable only through a loop, and then no choice could both end the loop and keep its
  files. Links that lead out are listed as not surveyed, so a loop that runs through a link outside
  the mirror isn't found. A link to a folder *above* the mirror is the exception: it certainly leads
  back in, so it counts as a loop.
- **What wins, "few" or "little-used"?** We say little-used. Any number of unused links is excluded
  sooner than one that has a request, and the number of links only settles ties.

## Rules that must always hold
1. With the exclusions applied, a crawler can't go around forever.
2. Every real file of my mirror can still be reached.
3. Only symbolic links are excluded.
4. No link is excluded for nothing: restoring any one brings a loop back.
5. Every region with a loop is shown, with an endless path that really works.
6. The requests shown for an exclusion are exactly those that pass through that link.
7. The survey changes nothing, and never calls a mirror free of loops if it couldn't read all of it.
