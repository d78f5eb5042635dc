# Notes

## Rules that must always hold
1. No breach is missed, with or without a names list. Three hours of real time can begin at any
   moment, and cross shows, log files, midnight and clock changes. With `--day`, that goes for each
   breach with a play on that day.
2. Every breach that's reported is real, with or without a names list, and is reported once, with
   all the plays that caused it and no others. Reaching a limit exactly is allowed.
3. A play counts exactly once toward each artist and album that it leads to, and toward no other.
4. A play that's repeated in overlapping logs counts once, and different plays never count as one.
   Logging a full entry again with its artist or title blank never adds a breach or hides one.
5. No row of a log is dropped: it's blank, an entry or a reported problem.
6. A start that can't be pinned down is reported, and so is one outside the years 1990 to 2099, as
   written. A run is never called clean if it has such a start, a log with a block of 512 zero
   bytes, or a `--day` that no entry has.
7. Every breach and problem that's found is printed, but for other days' breaches with `--day`. Only
   a clean verdict gives a result line with the word "clean", or a check that exits with 0.
8. Names that differ only in "&" for "and", an opening "The" or a closing ", The" are one name, in
   breaches and in repeats.
9. A guest that has rows counts as it does by itself, unless other rows take in more of the credit.
10. A names list that can't be wholly understood never gives a verdict.

## Other rules

### Reading logs
- There's one verdict for the whole run, and none for each log. An entry that can't be placed might
  complete a breach in any of them.
- A line that can't be read is a problem, and the lines after it are still checked. So are the other
  logs, after a file that's missing or empty, or has a bad header.
- Blank lines and rows of blank cells are skipped.
- A blank show or title is allowed. A play with a blank artist counts toward its album, unless that
  title is shared.
- A start that's malformed, or has no known offset, is reported as that whatever its year.
- A header with a time such as 14:05:00 in it is a bad header, since the log may have lost its line
  ends.

### Matching names
- Invisible and control characters in a name are ignored. A name is blank only if nothing in it is
  visible.
- Ukrainian ї and Vietnamese tones are taken for accents. Cyrillic й, the voicing marks of kana, and
  Indic and Thai vowel signs and tones all count.
- Single and double quotes differ, but two apostrophes in a row are a double quote. A space parts
  two words, so "AC / DC" isn't "AC/DC". A tilde is a dash, since it's typed for the Japanese wave
  dash.
- "And", "feat", "ft" and "featuring" are words wherever no letter or digit touches them, as in
  "...And Justice for All" and "Drake feat.Rihanna". They may be typed in any way that matches.
- An opening "The" needs a space or a "&" after it, so "The-Dream" doesn't match "-Dream".

### Splitting a credit
- By rule 8, an opening "The" or a closing ", The" isn't a side of a credit. So "The Ft. Worth
  Symphony" and "Little Feat, The" stay whole, as guests too. A "The" that a bracket closes off
  opens no name, so "A (feat. The) feat. B" has two guests.
- By rule 8 too, "The(feat. B)" is the same credit as "The The(feat. B)". So it splits, though "The
  (feat. B)" stays whole. Its sides are spelled in lower case.
- When a credit splits, every bracket that's open at that word is dropped, and so is the one that
  closes it, if any. So "A (feat. B feat. C)" is A, B and C, and "A (feat. B) & C" is A and "B & C".
  A bracket that closes a later one of its own shape closes no other, so in "A (feat. B] (feat. C)"
  the "]" closes the first "(".
- Rule 9 outranks how a bracket is closed. In "Boris (feat. Sunn O)))", the last ")" is the band's
  if "Sunn O)))" has rows, and else the credit's.
- The comma or dash that's dropped from a first side matches as names do, so it may be "，", "–" or
  "~", and "A &- feat. B" has the space of "A & - feat. B". It goes after the brackets do, so
  "Drake, (feat. Rihanna)" counts toward Drake. It goes before rule 9 looks for a guest's rows, so a
  row for "Wait," does nothing for "A feat. Wait, feat. B". It stays if it's the whole side, so
  ", feat. Rihanna" is "," and Rihanna.
- A side is spelled in its plain, lower-case form if dropping a bracket would otherwise make a
  second "The" count, as in "The (The A ft B)".

### The names list
- A names list has no good header if that has five or more columns and one has a kind, such as
  "album", in its name, since the list may have lost its line ends.
- A refusal gives the list's first bad row, or else the first row of one circle.
- A row may be repeated. A "shared" row does nothing for a title that other rows turn into another.

### Counting
- A repeat within one log counts once too.
- If a play's entries name different albums, it counts once toward each. That goes for an album that
  only a half-filled copy names, too.
- Half-filled entries that fit no full one are one play only if they have the same moment, title
  and artist (for an album, lead), blanks included.
- A limit of 0 allows no plays. It doesn't turn the rule off.
- Times are compared to the microsecond.

### The report
- The report says how many of each log's entries have no album, and points out an album whose
  leads differ.
- The tables of breaches are in the order of their first plays. Plays at one moment are in the order
  of their first entries. A table leaves out the entries that don't count toward its artist or
  album.
- With `--day`, a play's day goes by the entry that's shown in that artist's or album's table. Any
  entry keeps its date from being reported as missing, shown or not. A row whose start can't be
  pinned down has no date.
- A real date outside the years 1990 to 2099 is accepted by `--day`, and no entry is on it.
