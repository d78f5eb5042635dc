# Notes

## Open questions
- **Is an album known by its title alone?** A log has no album artist, so a compilation can't be
  told from two albums that share a title, such as "Greatest Hits". The title alone is used, since
  a false alarm costs less than a missed breach. The report points out where this may have happened.
- **Does a blank album mean "no album" or "not known"?** It's taken as no album, as for a single or
  a live session, so an album that was left out by mistake can hide a breach. The report says how
  many such entries each log has. A word such as "Single" or "N/A" is taken for an album's title.
- **Does "A feat. B" count toward A?** Not today: the whole cell is one name, since a "&" or a comma
  is as often part of a band's name. This can hide a breach.
- **Should a name that an earlier export garbled match the right one?** Not today, which can hide a
  breach.
- **Should a log that may have been cut short be called clean?** It is today, if it has only a header
  or its last line has no line end but can still be read. An offset of +05:30 that's cut to +05 then
  moves a play by half an hour. Reporting these would also flag silent days and many hand-made logs.
- **Should a letter that only looks accented be kept apart?** Today it's taken for the plain letter,
  even where a language counts it as its own, as with Swedish å, Ukrainian ї and Vietnamese tones.
  Two such names can raise a false alarm, which costs less than a missed breach. Cyrillic й, the
  voicing marks of kana, and Indic and Thai vowel signs and tones all count.
- **May two logs disagree on a play's start by a few seconds?** They count as two plays today. Any
  tolerance could also merge two real plays, and hide a breach.

## Rules that must always hold
1. No breach is missed. Three hours of real time can begin at any moment, and cross shows, log
   files, midnight and clock changes.
2. Every breach that's reported is real. Reaching a limit exactly is allowed.
3. A breach is reported once, with all the plays that caused it and no others.
4. A play that's repeated in overlapping logs counts once, and different plays never count as one.
5. An entry whose time can't be pinned down is reported, and its log is never called clean.
6. No row of a log is dropped: it's blank, an entry or a reported problem.
7. Every breach and problem that's found is printed. Only a clean verdict gives a result line with
   the word "clean", or a check that exits with 0.
8. Names that differ only in "&" for "and", an opening "The" or a closing ", The" are one name, in
   breaches and in repeats.
9. A run with a start outside the years 1990 to 2099, as written, is never called clean.
10. Logging a full entry again with its artist or title blank never adds a breach or hides one.

## Other rules
- There's one verdict for the whole run, and none for each log. An entry that can't be placed might
  complete a breach in any of them.
- A line that can't be read is a problem, and the lines after it are still checked. So are the other
  logs, after a file that's missing or empty, or has a bad header.
- A log with a header and no entries is clean. Blank lines and rows of blank cells are skipped.
- A start that's malformed, or has no known offset, is reported as that whatever its year.
- A header with a time such as 14:05:00 in it is a bad header, since the log may have lost its line
  ends.
- Invisible and control characters in a name are ignored. A name is blank only if nothing in it is
  visible.
- Single and double quotes differ, but two apostrophes in a row are a double quote. A space still
  parts two words, so "AC / DC" isn't "AC/DC". A tilde is a dash, since it's typed for the Japanese
  wave dash.
- "And" is a word wherever no letter or digit touches it, as in "...And Justice for All". An opening
  "The" needs a space or a "&" after it, so "The-Dream" is untouched.
- A blank artist is a problem, though the play still counts toward its album. A blank show or title
  is allowed.
- If a play's entries name different albums, it counts once toward each. That goes for an album that
  only a half-filled copy names, too.
- Half-filled entries that fit no full one are one play only if they have the same moment, artist
  and title, blanks included.
- A repeat within one log counts once too.
- A limit of 0 allows no plays. It doesn't turn the rule off.
- Times are compared to the microsecond.
- The tables of breaches are in the order of their first plays. Plays at one moment are in the order
  of their first entries. A repeated play is shown as its first full entry has it, or else its
  first, with every place where it's logged. An album's table leaves out the entries that don't name
  that album.
