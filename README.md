# playcheck

Some radio stations mustn't play too many tracks by one artist, or from one album, in any three
hours. playcheck is a command that a music director runs on the station's play logs to check that.
It names each breach and the plays that caused it, and it lists anything that it couldn't check.

## Check a log
A log is a CSV file with a header, and then one entry on each line. This is examples/saturday.csv:

    show,artist,album,title,start
    Late Shift,Queen,Jazz,Mustapha,2027-03-13T23:10:00-05:00
    Late Shift,"Earth, Wind & Fire",All 'n All,Fantasy,2027-03-13T23:14:00-05:00
    Late Shift,Queen,Innuendo,Headlong,2027-03-13T23:58:00-05:00

From the top of this project, build the program and run it. Give it the most plays of one artist,
and the most from one album, that are allowed in three hours. Reaching a limit exactly is allowed.

    stet build
    tmp/main --artist-limit 2 --album-limit 2 examples/saturday.csv

Queen is played only twice, so it prints:

    Logs:
      examples/saturday.csv: 3 entries checked

    Result: clean. No artist or album went over its limit.

A breach can cross from one log into the next, so give all your logs in one run, in any order. This
is examples/sunday.csv. It repeats Saturday's last play, and the clocks go forward during it:

    show,artist,album,title,start
    Overnight,Queen,Innuendo,Headlong,2027-03-13T23:58:00-05:00
    Overnight,Björk,Post,Isobel,2027-03-14T01:30:00
    Overnight,QUEEN,The Game,Save Me,2027-03-14T03:05:00-04:00

Check the two together:

    tmp/main --artist-limit 2 --album-limit 2 examples/saturday.csv examples/sunday.csv

The repeated play counts once, and Queen now has three plays in under three hours. One entry has no
offset from UTC, so it's listed as a problem, which is something that couldn't be checked:

    Artist "Queen" went over the limit of 2 in three hours:
      Breach: 3 plays in 2h 55m 00s (#1 to #3)
        #  Start                      Artist  Title     Album     Show        Logged at
        1  2027-03-13T23:10:00-05:00  Queen   Mustapha  Jazz      Late Shift  examples/saturday.csv:2
        2  2027-03-13T23:58:00-05:00  Queen   Headlong  Innuendo  Late Shift  examples/saturday.csv:4, examples/sunday.csv:2
        3  2027-03-14T03:05:00-04:00  QUEEN   Save Me   The Game  Overnight   examples/sunday.csv:4

    Couldn't be checked:
      examples/sunday.csv:3: the start time "2027-03-14T01:30:00" has no offset from UTC

    Logs:
      examples/saturday.csv: 3 entries checked
      examples/sunday.csv: 2 entries checked, 1 problem

    Result: 1 breach, and 1 problem that may hide more.

The exit code gives the result too:

| Exit code | Meaning |
|-|-|
| 0 | The logs are clean: everything was checked, and there's no breach. |
| 1 | There's at least one breach. |
| 2 | The command line or the names list is wrong, so no report is printed. |
| 3 | No breach was found, but there's a problem that may hide one. |
| 4 | The report couldn't be written. |

An option that's given twice, even with the same value, exits with 2 and is named on standard error.

## The format of a log
A log is CSV in UTF-8. Its header names the columns `show`, `artist`, `album`, `title` and `start`,
in any order, and other columns are ignored. An entry with a blank artist is a problem.

A start is a date and a time with seconds and an offset from UTC, as in `2027-03-13T23:10:00-05:00`.
That's RFC 3339, though a space can stand for the T, and the offset can be `-0500` or `-05`. A time
with no offset, or with the "unknown" offset `-00:00`, is reported and not guessed. So is one whose
year, as written, is before 1990 or after 2099, since programs write such dates for a time that they
don't know.

A crash can leave a block of zero bytes where rows were. So a row with 512 or more of them together
is a problem and no entry, whatever else it holds, and a header with such a block is a bad header.

## Report on one day
Add `--day` to leave other days' breaches out of the report, the result and the exit code:

    tmp/main --artist-limit 2 --album-limit 2 --day 2027-03-14 examples/saturday.csv examples/sunday.csv

The breach above has a play on that day, so the report is the same, but its last line ends with
`This covers 2027-03-14 only.`

- A play's day is the date written in its start, whatever its offset. A repeated play goes by the
  entry that's shown.
- A breach is on each day that one of its plays is on. So one that crosses midnight is reported on
  both days, with all its plays. Give the logs of the days on either side too.
- Every problem is still listed, whatever its day, and the lines under "Logs:" count whole logs.
- If no entry has that date, that's one more problem, which is listed last.
- A date that isn't real or isn't in the form 2027-03-14 is refused.

## Say what names count as
The logs may have several names for one artist or album, or one name for several artists. A names
list says what those count as. It's CSV that's read like a log, and this is examples/names.csv:

    kind,name,counts as
    artist,Puff Daddy,Diddy
    artist,Drake & 21 Savage,Drake
    artist,Drake & 21 Savage,21 Savage
    album,Abbey Road (Remastered),Abbey Road
    shared,Greatest Hits,

With this list, Puff Daddy's plays are Diddy's, and the duo's count toward both of its members. The
remaster is the same album as the original, and each artist's "Greatest Hits" is an album of its
own. Give the list with `--names`:

    tmp/main --artist-limit 2 --album-limit 2 --names examples/names.csv examples/saturday.csv

A *credit* is all that's in an entry's artist cell, and its *lead* is the first artist that it
counts toward, in the credit's order and then the list's. A name *has rows* if it's in the list's
`name` column.

- Names match as they do in logs, and kinds may be in any case. A header alone is an empty list.
- A credit or album that has rows of its kind counts toward each row's "counts as", in place of
  itself. Such a credit isn't split.
- A "counts as" is never split, but its own rows are followed in turn. A row whose two names match
  keeps that name, which is how "10 Ft. Ganja Plant" stays whole, by itself or as a guest.
- Once album rows are followed, a "shared" title is a separate album for each lead. An entry with a
  blank artist counts toward none of those.

The list is refused, with its name and any line on standard error, if:
- it can't be read or has no good header;
- a row can't be read, or has a block of 512 zero bytes, an unknown kind or a blank name;
- "counts as" is blank for an artist or album, or filled for a shared title;
- rows lead in a circle through two or more names, even names that no log has.

## How plays count
- **Windows.** A play counts at the moment it starts. Two plays exactly three hours apart are never
  in the same window.
- **Names** match regardless of case, accents, extra spaces and the style of quotes and dashes. "&"
  matches the word "and", with or without spaces around it, but "+" and "'n'" don't. One closing
  ", The" is ignored, and then one opening "The", unless nothing would be left. So "The Beatles",
  "Beatles" and "Beatles, The" are one name. Other words count.
- **Guests.** A credit can split at a word "feat", "ft" or "featuring" that has a name on both
  sides. It splits at the first of those whose guest's side has artist rows, or else at the last. A
  full stop after that word is dropped, and so is one comma, or one dash with a space before it, at
  the end of the first side. Each side is a credit in turn, and the play counts toward both. So
  "Little Feat (ft. Bonnie Raitt)" is Little Feat and Bonnie Raitt, "Drake - feat. Rihanna" counts
  toward Drake, and "-M- feat. Sting" toward "-M-".
- **Brackets** around that word are dropped, with or without a space before them. They may be round
  or square, and full-width too. A bracket is closed by one of its own shape, and by the other only
  if none follows. So "Boris [feat. Sunn O)))]" counts toward "Sunn O)))", and the typo "Drake
  (feat. Rihanna]" toward Rihanna. A guest that has rows keeps all its own brackets.
- **Repeats.** An artist's entries with the same moment and title are one play, however they're
  credited. An album's have to have the same lead too. The same track at another moment is another
  play.
- **Half-filled copies.** An entry is full if it has an artist and a title. Among the entries of one
  artist or album, one that isn't full is a repeat of the first full one at the same moment that
  matches whatever it does have. A play is shown as its first full entry has it, or else its first.
- **Breaches.** A breach is all the plays of an artist or album in a window that's over the limit,
  unless they're all part of a fuller window. Breaches that share plays are listed above one table.
- **Tables** show names as logged. A heading spells its name as the first row's entry reaches it:
  the last "counts as" followed, or else the logged name or side. A shared title's adds the lead, as
  in `Album "Greatest Hits" by "Queen"`.

## Known limits
These are by design, though each can hide a breach or raise a false alarm.

**Names**
- "Jay Z" isn't "Jay-Z". A name that an export garbled is another name, and so is a badly quoted
  cell, such as `"Evelyn "Champagne" King"`.
- Letters that only look accented, such as Swedish å, match the plain letter.
- Two acts whose names differ only by "The" count as one.
- A stand-in such as "Unknown Artist" is taken for a real name.
- An album is known by its title alone, so that a compilation is one album. Give a title that
  several albums have a "shared" row. A blank album is no album, so that play counts only toward its
  artists. "Single" is a title like any other.

**Guests**
- "&" and commas don't split a credit, so "Drake & 21 Savage" is one name unless it has rows. Titles
  aren't searched for guests, so "Wait for U (feat. Drake)" doesn't count toward Drake.
- A name such as "10 Ft. Ganja Plant" or "Little Feat & Friends" is split unless it has rows.
- "Drake feat. FT Island" can't be told from "Little Feat ft. Rihanna". Unless "FT Island" has rows,
  it counts toward "Drake feat." and "Island", and not toward Drake.
- A name's own unpaired bracket can be taken for the credit's, unless the name is a guest and has
  rows. With no row for "Sunn O)))", "Boris (feat. Sunn O))) feat. Merzbow)" counts toward "Sunn
  O))" and "Merzbow)".
- Other text or marks stick to a side. "Drake (feat. Rihanna) [Clean]" counts toward "Rihanna
  [Clean]", and "Drake feat: Rihanna" toward ": Rihanna".
- A "counts as" with "feat." in it isn't split, so a row that leads to "Drake feat. Rihanna" counts
  toward neither artist, unless that credit has rows too.
- A credit's rows fit only one way of writing "feat". Those for "Drake feat. Rihanna & Future" do
  nothing for "Drake ft. Rihanna & Future".

**Times and days**
- Starts that differ, even by a second, are two plays.
- Untitled entries of one artist at one moment are one play, even if their albums differ.
- A stand-in date from 1990 to 2099, such as 2000-01-01T00:00:00Z, is taken as real. So is an offset
  that no place has, such as `-23:00`.
- With `--day`, one entry is enough for a day to be called clean, even if the rest of that day's log
  is missing.
- If a play is in logs that have different offsets, their order decides which entry is shown. That
  can move a breach to another day.

**Damaged logs**
- A log that was cut short but can still be read is taken as written, even a header alone.
- Fewer than 512 zero bytes together are ignored in a name, since tags are padded with them. Rows
  that were lost under so short a run can go unnoticed.

## What's proved, and what's tested
A rule that's proved has been shown by Stet's prover to hold for any files, limits, names list and
day, unless the run crashes or is stopped. One that's tested has only been tried on examples and
generated inputs. `stet prove` checks the proofs, and `stet test --scripts` runs the tests.

### Proved
The rules below share one gap: splitting a line into cells, matching names and splitting a credit
are only tested. A mistake there can count a play toward the wrong name, and so hide a breach or
raise a false alarm.

**Reading**
- Every log on the command line is checked, against the limits, list and day given there. One that
  can't be read, or has no good header, is a problem.
- Every row under the header is an entry or a problem with its line number, unless it's blank. A row
  with a digit or a letter from A to Z is never taken for blank.
- A row is an entry exactly when it has a cell for each column and a start that can be pinned down.
  It's a problem exactly when it isn't blank, and lacks one of those or an artist.
- A start whose year, as written, is outside 1990 to 2099 is never pinned down, so a run that has
  one is never called clean.
- A log with 512 zero bytes together is never called clean, and no entry comes from a line that has
  them. A names list with such a block gives no verdict.
- Each entry has its own row's cells, and the moment that RFC 3339 gives its start. None is made up.
- With `--names`, there's a verdict only if the list can be read, has a good header, and has only
  blank and good rows. No row is skipped or made up.
- A list with a circle gives no verdict. In any other, a name that has rows counts as every name
  where those rows end, and as nothing else. Both rules rely on following the names in the right
  order. That order isn't proved, but is checked on every run.

**Counting**
- An entry counts exactly once toward each of its artists and albums, and toward no other. A credit
  counts as its rows in the names list say. With no rows, it counts as its two sides do, or as
  itself if it doesn't split. A shared title is one album for each lead.
- No breach is missed, wherever its window begins and whichever logs its plays are in. With
  `--day`, that goes for each breach with a play on that day, and no other is reported.
- Every breach has more different plays than the limit, and has exactly the plays of that artist or
  album in one window. None repeats another breach of that artist or album, or is part of one.
- A repeated play counts once, and no play is lost or made up. A half-filled copy goes with the
  first full entry that fits, and never makes two full entries one play.
- Logging a full entry again with its artist or title blank leaves every artist and album with the
  same plays, even if what the copy does have is spelled another way that matches. Credits that
  match have the same artists and the same lead.
- The verdict is clean exactly when there's no breach, no log has a problem and, with `--day`, some
  entry has that date.

**Reporting**
- Each breach has a line that says how many plays it has, and which rows of the table they are.
- Each of those plays has a row. It holds the play's first full entry, or else its first, and every
  place where it's logged under that artist or album. Laying the rows out is only tested.
- Each problem has a line with its log, its line number and its message. A day that no entry has
  gets a line too.
- The last line begins with `Result:`, and has the word "clean" exactly when the verdict is clean.
  No log can make another line begin that way. A name such as Clean Bandit can still put the word
  elsewhere, so a script should use the exit code or the last line. With `--day`, that line ends by
  saying which day it covers.
- Exit codes 0, 1 and 3 are the verdict's, and come only once the whole report is written. 2 means
  that the command line or the list was refused, and 4 that writing failed. `--help` also exits with
  0.

### Only tested
The proofs rely on those of Stet's libraries, and they stop at these jobs:
- **Splitting a line into cells.** Generated text is written as CSV and read back, and whole files
  are damaged.
- **Noticing that entries have run into the header,** as when a log has lost its line ends. Logs and
  lists are generated with other text in place of those.
- **Deciding which names match, and which are blank.** The tests have near pairs in many scripts,
  and try every letter of the main alphabets, all the common Han and Hangul characters, and all that
  Unicode lists as quotes, dashes and control characters. "&" and "The" are tried on generated
  names.
- **Where a credit splits, which marks are dropped, and which artist is its lead.** Credits are
  generated in pairs of matching spellings, and from leads and guests whose artists are known, with
  and without rows and brackets. Rows are compared with a walk of every path.
- **That a good list is never refused,** and what a refusal says.
- **Which dates `--day` accepts,** and that an option that's given twice is refused.
- **The rest of the report:** the headings, when to say that the artists differ, each breach's
  length of time, the order of the tables and the problems, the totals and the wording.
- **Not crashing.** Indexes and sums that aren't proved safe are checked at run time. A failed check
  ends the run with 101 and no verdict.

The whole command is also compared with a slow model, for its breaches, problems and exit code. The
generated logs have bad rows, half-filled entries, starts a microsecond either side of a window's
edge, dates from 1969 to thousands of years ahead, the ends of 1989 and 2099, and a week of plays at
any moment. They have guests, brackets and blocks of zero bytes too, and are checked with generated
names lists and with `--day`.

## Speed
These times were measured on a machine with four cores, where they vary by about a third from run to
run. All the logs are held in memory.

| Input | Time | Memory |
|-|-|-|
| 15,000 entries, which is about a month of radio | under 0.1 s | 13 MB |
| 1,500,000 entries, which is over eight years | about 5 s | 0.8 GB |
| The same, with guests on a quarter of them and a 10,000-row list | about 6 s | 0.9 GB |
| One credit with 1,000 guests | about 3 s | 16 MB |
| The same, with each guest in brackets and that list | about 10 s | 21 MB |

## Where the code is
NOTES.md has the rules that must always hold, and the finer ones that this page leaves out. The
modules in src/ are listed here in the order that a run uses them.

| Module | Its job |
|-|-|
| main | It reads the command line and the files, and chooses the exit code. |
| sheets, logs, name_list | They read CSV, a log and the names list. |
| names, aliases | They decide which names match, and follow the list's rows. |
| credits, splits, joints, brackets | They find the artists in a credit. |
| mentions, plays | They group entries by artist and album, and merge the repeats. |
| windows, audit | They find the breaches, and reach the verdict. |
| report | It writes the report. |

A module's tests are beside it, and its lemmas are in src/proofs/. The tests in src/command/ run the
whole command, one subject to a file, and src/model.tests compares it with the slow model. The
scripts in test/ run the built program.
