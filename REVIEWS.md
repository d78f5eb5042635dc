# Reviews

## 2027-01-06, at 12023bd

### Bugs
**1. A name that the list keeps whole is split when it's the guest, so a breach is called clean.**
Run `--artist-limit 2 --album-limit 2 --names names.csv log.csv` on:

    kind,name,counts as
    artist,10 Ft. Ganja Plant,10 Ft. Ganja Plant

    show,artist,album,title,start
    s,10 Ft. Ganja Plant,,t0,2027-01-05T12:00:00Z
    s,10 Ft. Ganja Plant,,t1,2027-01-05T12:10:00Z
    s,Sting feat. 10 Ft. Ganja Plant,,t2,2027-01-05T12:20:00Z

- Right answer: one breach of 3 plays, and exit 1. README.md says that with this row the name "stays
  whole", and that it's split "unless it has rows". "10 Ft. Ganja Plant feat. Sting" gets the breach.
- What it did: `Result: clean.` and exit 0. The last play counts toward "Sting", "10" and "Ganja
  Plant". Three such credits give two breaches, for "10" and "Ganja Plant".
- The lead can be lost too. With the row `artist,FT Island,FT Island`, the credits "Drake", "Drake"
  and "Drake (feat. FT Island)" are clean. The last counts toward "Drake feat." and "Island".
- The rule that a credit splits at its last such word gives these answers if it's read alone, so the
  two rules conflict here. Rows for each whole credit get round it.

**2. A ")" in a guest's name is taken to close a "[", so a breach is called clean.** This one is rare.
Use the same log and limits, with no list, and the credits `Sunn O)))`, `Sunn O)))` and
`Boris [feat. Sunn O)))]`.

- Right answer: one breach of 3 plays, and exit 1, as `Boris (feat. Sunn O))))` gets. NOTES.md says
  that the open bracket is dropped, "and so is the one that closes it".
- What it did: `Result: clean.` and exit 0. The guest counts as `Sunn O))]`.

### Gaps for the owner to decide
Each was seen, and each follows the rules as they're written or isn't covered by them.

These can give a clean result, with no warning:
- **A failed export can pass `--day`.** One entry at 00:01, at the end of the day before's log, is
  enough for the day to be called clean.
- **The order of the logs can change a day's verdict.** Three plays from 21:00 on 2027-01-05 at
  -05:00 are also in a log that's in UTC. At a limit of 2, `--day 2027-01-05` exits with 1 if the
  local log comes first, and with 0 if it comes second.
- **Other text sticks to a guest.** None of "Drake (feat. Rihanna) [Clean]", "Drake feat: Rihanna"
  and "Drake feat. Rihanna & Future" counts toward Rihanna.
- **Other marks stick to a lead.** Neither "Drake—feat. Rihanna" nor "Drake; feat. Rihanna" counts
  toward Drake. "宇多田ヒカルfeat.椎名林檎", with no space, isn't split at all.
- **Badly quoted CSV makes another name, and isn't a problem.** The cell `"Evelyn "Champagne" King"`
  keeps its outer quotes, so it doesn't match `"Evelyn ""Champagne"" King"`.
- **A log that's cut inside its last offset moves that play.** `+05:30` cut to `+05` put it half an
  hour later, and hid a breach. A header alone is clean too.
- **A second `--artist-limit` replaces the first,** though a second `--day` or `--names` is refused.
- **README.md's known limits** hid a breach for "Drake & 21 Savage", a guest in a title, "Little Feat
  (Live)", "BeyoncÃ©", a blank album and a start of 2000-01-01T00:00:00Z.

These can raise a needless alarm:
- One play counts twice if two logs differ by a second, or if one has "A feat. B" with the title "t"
  and the other has "A" with the title "t (feat. B)".
- Three artists' "Single" is one album, and "The Sweet", "Sweet" and "Swéet" are one artist.
- NOTES.md's two open questions: a breach that crosses midnight exits with 1 on both days, and a bad
  row from December keeps a January day at exit 3.

### Also tried, with no bug found
- 4,000 random runs against a model written for this review, with guests, lists, shared titles,
  half-filled copies, mixed offsets, a window's edge and `--day`. Breaches, places and exit codes
  all agreed.
- About 80 odd credits, 35 pairs of names, 20 starts and 23 dates for `--day`, bad lists, and 195,000
  different characters in credits, albums and titles.
- Stray quotes, control characters, a cell of two lines, CR line ends, UTF-16, a byte-order mark, an
  empty file, two logs joined in one, pipes, the report as a log, and a full disk.
- 1,488,000 entries in 3,100 logs, with guests on a quarter, took 18 seconds and 0.9 GB. With a
  10,000-row list and `--day` they took 21 seconds. 400 logs were read with only 256 open files
  allowed.

## 2027-01-06, a second review, at 7930a83
The code is the same as above, so those two bugs are still open.

### Bugs
All three are rare, and each calls a breach clean. Run `--artist-limit 2 --album-limit 2 log.csv`,
with no names list.

**1. Two guests in a bracket that touches the lead lose both the lead and the first guest.**

    show,artist,album,title,start
    s,Drake,,t0,2027-01-05T12:00:00Z
    s,Drake,,t1,2027-01-05T12:10:00Z
    s,Drake(feat. Rihanna feat. Future),,t2,2027-01-05T12:20:00Z

- Right answer: one breach of 3 plays, and exit 1. NOTES.md says that "A (feat. B feat. C)" is A, B
  and C, and that "feat" is a word wherever no letter or digit touches it. "Drake(feat. Rihanna)"
  gets the breach, and so does "Drake (feat. Rihanna feat. Future)".
- What it did: `Result: clean.` and exit 0. The last play counts toward "Drakefeat. Rihanna" and
  "Future".
- "Drake[ft. Rihanna, ft. Future]" is clean too. So is "Drake（feat. Rihanna feat. Future）", with
  full-width brackets, which are usually typed with no space.

**2. An opening "The" is taken for a side when the name is a guest.** Use the credits
`The Ft. Worth Symphony`, twice, and `Sting feat. The Ft. Worth Symphony`.

- Right answer: one breach of 3 plays, and exit 1. NOTES.md says that an opening "The" isn't a side,
  and that this very name stays whole. "The Ft. Worth Symphony feat. Sting" gets the breach.
- What it did: `Result: clean.` and exit 0. The last play counts toward "Sting", "Worth Symphony"
  and "The The". After two plays by the band The The, it raises a false breach for them.
- As with the first review's bug 1, splitting at the last such word conflicts with another rule.
  But this case has no list, so it needs its own test.

**3. "The The" isn't split from a bracket that touches it.** Use the credits `The The`, twice, and
`The The(feat. Sting)`.

- Right answer: one breach of 3 plays, and exit 1, as "The The (feat. Sting)" gets. The word has a
  name on both sides.
- What it did: `Result: clean.` and exit 0. Full-width brackets aren't split either.

### Gaps for the owner to decide
Each was seen, and each follows the rules as they're written or isn't covered by them.

These can give a clean result, with no warning:
- **A stand-in for an artist is taken as real.** "Unknown Artist", "NULL", `\N` and "-" each give
  exit 0, where a blank artist gives exit 3.
- **A row that mends a typo can hide a breach.** "Drake", "Drake" and "Drake ft Rhianna" are a
  breach with no list. With `artist,Drake ft Rhianna,Drake feat. Rihanna` they're clean, since a
  "counts as" is never split.
- **A credit's rows fit only one way of writing "feat".** Those for "Drake feat. Rihanna & Future"
  do nothing for "Drake ft. Rihanna & Future" or "Drake (feat. Rihanna & Future)".
- **A "shared" row can part one real album.** Two "Greatest Hits" tracks by "Queen" and one by
  "David Bowie feat. Queen" pass an album limit of 2.
- **A log with a block of zero bytes, as a crash can leave, can be clean.** I zeroed each of 100
  blocks of 4 KB in turn, in a log of 6,000 rows. Eight runs exited with 0, each some 50 rows short.
- **A list that's cut inside its last cell is accepted.** With `artist,Puff Daddy,Did`, Diddy's
  breach is missed.
- **Untitled entries at one moment are one play, even from three different albums.** That matters if
  a hand-made log gives every track its show's start.
- **An offset that no place has is taken as real.** `-23:00` moved a play out of its breach.
- **Common spellings don't match:** "Jay-Z" and "Jay Z", "R.E.M." and "REM", "David Bowie" and
  "Bowie, David", and "Tom Petty & The Heartbreakers" and "Tom Petty & Heartbreakers".
- **More text sticks to a side.** "A【feat. B】" and "A (Remix feat. B)" don't count toward A, and
  "A ~feat. B~" doesn't count toward B.

These can raise a needless alarm, or only look wrong:
- Accents go before "The" does, so the Vietnamese name "Thế Sơn" is the same artist as "Sơn". A row
  that keeps the name doesn't part them.
- One play counts twice for its album if it's logged as both "A feat. B" and "B feat. A", or once
  with no artist and once with no title.
- Three artists' "N/A" is one album. So is their shared "Best Of", once a row turns it into a title
  that isn't shared.
- A good list is refused if its header is `kind,name,counts as,added by,album notes`.
- A heading shows U+FFFD for the invisible right-to-left mark in an Arabic name.
- `--help` says of `--day` and `--names` both that a second is refused and "(can be repeated)".

### Also tried, with no bug found
- 100,000 damaged starts against a separate parser. It agreed on which are problems, and about 2,700
  good ones were each one play with a copy in UTC.
- 50,000 rows of quotes, commas and backslashes from Python's CSV writer, read back from the report.
- Some 1,500 letters in other cases, and 12,689 characters composed and decomposed. All matched, but
  for six Greek accents typed by themselves.
- 12,480 credits built from two known names. Those that I saw fail are the bugs of these two
  reviews, and a name with an open bracket of its own, ":(".
- Links, a dangling link, a loop, a folder, `/dev/stdin`, odd file names, and empty option values.
- 500 runs on a log with a breach while it was replaced and rewritten. None was clean.
- 1,500,000 entries took 6 seconds and 0.8 GB, as README.md says. In Cyrillic they took 10 seconds,
  and in Hangul with guests on a quarter, 30. Shuffled and at limits of 0, so that every play is
  printed, they took 21 seconds and 3.5 GB.
