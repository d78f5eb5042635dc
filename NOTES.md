# Notes

## Open questions
- **Is an album known by its title alone?** A log has no album artist, so a compilation can't be
  told from two albums that share a title, such as "Greatest Hits". The title alone is used, since
  a false alarm costs less than a missed breach. The report points out where this may have happened.
- **Does a blank album mean "no album" or "not known"?** It's taken as no album, as for a single or
  a live session. The report says how many such entries each log has.
- **Does "A feat. B" count toward A?** Not today: the whole cell is one name, since a "&" or a comma
  is as often part of a band's name.
- **May two logs disagree on a play's start by a few seconds?** They count as two plays today. Any
  tolerance could also merge two real plays, and hide a breach.

## Rules that must always hold
1. No breach is missed. Three hours of real time can begin at any moment, and cross shows, log
   files, midnight and clock changes.
2. Every breach that's reported is real. Reaching a limit exactly is allowed.
3. A breach is reported once, with all the plays that caused it and no others.
4. A play that's repeated in overlapping logs counts once, and different plays never count as one.
5. An entry whose time can't be pinned down is reported, and its log is never called clean.
