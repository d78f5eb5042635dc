# Reviews

## 2027-01-06, at 12023bd

### Bugs
**1. A name that the list keeps whole is split when it's the guest, so a breach is called clean.**
Run `--artist-limit 2 --album-limit 2 --names names.csv log.csv` on:

    kind,name,counts as
    artist,10 Ft. Ganja Plant,10 Ft. Ganja Plant

    show,artist,album,title,start
    s,10 Ft. Ganja Plant,,t0,2027-01-05T12:00:00Z
    s,10 Ft. Ganja Plant,,t1,2027-01-05T12:10:00Z
    s,Sting feat. 10 Ft. Ganja Plant,,t2,2027-01-05T12:20:00Z

- Right answer: one breach of 3 plays, and exit 1. README.md says that with this row the name "stays
  whole", and that it's split "unless it has rows". "10 Ft. Ganja Plant feat. Sting" gets the breach.
- What it did: `Result: clean.` and exit 0. The last play counts toward "Sting", "10" and "Ganja
  Plant". Three such credits give two breaches, for "10" and "Ganja Plant".
- The lead can be lost too. With the row `artist,FT Island,FT Island`, the credits "Drake", "Drake"
  and "Drake (feat. FT Island)" are clean. The last counts toward "Drake feat." and "Island".
- The rule that a credit splits at its last such word gives these answers if it's read alone, so the
  two rules conflict here. Rows for each whole credit get round it.

**2. A ")" in a guest's name is taken to close a "[", so a breach is called clean.** This one is rare.
Use the same log and limits, with no list, and the credits `Sunn O)))`, `Sunn O)))` and
`Boris [feat. Sunn O)))]`.

- Right answer: one breach of 3 plays, and exit 1, as `Boris (feat. Sunn O))))` gets. NOTES.md says
  that the open bracket is dropped, "and so is the one that closes it".
- What it did: `Result: clean.` and exit 0. The guest counts as `Sunn O))]`.

### Gaps for the owner to decide
Each was seen, and each follows the rules as they're written or isn't covered by them.

These can give a clean result, with no warning:
- **A failed export can pass `--day`.** One entry at 00:01, at the end of the day before's log, is
  enough for the day to be called clean.
- **The order of the logs can change a day's verdict.** Three plays from 21:00 on 2027-01-05 at
  -05:00 are also in a log that's in UTC. At a limit of 2, `--day 2027-01-05` exits with 1 if the
  local log comes first, and with 0 if it comes second.
- **Other text sticks to a guest.** None of "Drake (feat. Rihanna) [Clean]", "Drake feat: Rihanna"
  and "Drake feat. Rihanna & Future" counts toward Rihanna.
- **Other marks stick to a lead.** Neither "Drake—feat. Rihanna" nor "Drake; feat. Rihanna" counts
  toward Drake. "宇多田ヒカルfeat.椎名林檎", with no space, isn't split at all.
- **Badly quoted CSV makes another name, and isn't a problem.** The cell `"Evelyn "Champagne" King"`
  keeps its outer quotes, so it doesn't match `"Evelyn ""Champagne"" King"`.
- **A log that's cut inside its last offset moves that play.** `+05:30` cut to `+05` put it half an
  hour later, and hid a breach. A header alone is clean too.
- **A second `--artist-limit` replaces the first,** though a second `--day` or `--names` is refused.
- **README.md's known limits** hid a breach for "Drake & 21 Savage", a guest in a title, "Little Feat
  (Live)", "BeyoncÃ©", a blank album and a start of 2000-01-01T00:00:00Z.

These can raise a needless alarm:
- One play counts twice if two logs differ by a second, or if one has "A feat. B" with the title "t"
  and the other has "A" with the title "t (feat. B)".
- Three artists' "Single" is one album, and "The Sweet", "Sweet" and "Swéet" are one artist.
- NOTES.md's two open questions: a breach that crosses midnight exits with 1 on both days, and a bad
  row from December keeps a January day at exit 3.

### Also tried, with no bug found
- 4,000 random runs against a model written for this review, with guests, lists, shared titles,
  half-filled copies, mixed offsets, a window's edge and `--day`. Breaches, places and exit codes
  all agreed.
- About 80 odd credits, 35 pairs of names, 20 starts and 23 dates for `--day`, bad lists, and 195,000
  different characters in credits, albums and titles.
- Stray quotes, control characters, a cell of two lines, CR line ends, UTF-16, a byte-order mark, an
  empty file, two logs joined in one, pipes, the report as a log, and a full disk.
- 1,488,000 entries in 3,100 logs, with guests on a quarter, took 18 seconds and 0.9 GB. With a
  10,000-row list and `--day` they took 21 seconds. 400 logs were read with only 256 open files
  allowed.
