#!/bin/sh
# Runs the built program on years of logs, and on one artist played without a pause.
set -eu
. "$(dirname "$0")/helpers.sh"

# Prints a log of $1 plays that are $2 seconds apart, with $3 artists taking turns.
make_log() {
  awk -v plays="$1" -v gap="$2" -v artists="$3" 'BEGIN {
    split("31 28 31 30 31 30 31 31 30 31 30 31", days_in)
    year = 2025; month = 1; day = 1; second = 0
    print "show,artist,album,title,start"
    for (n = 0; n < plays; n++) {
      printf "Show,Artist %d,Album %d,Title %d,", n % artists, n % artists, n
      printf "%d-%02d-%02dT", year, month, day
      printf "%02d:%02d:%02d-05:00\n", second / 3600, second / 60 % 60, second % 60
      second += gap
      if (second >= 86400) { second -= 86400; day++ }
      if (day > days_in[month]) { day = 1; month++ }
      if (month > 12) { month = 1; year++ }
    }
  }'
}

# An artist comes round every 90 minutes, so each window is exactly at the limit. The log is given
# twice, so every play is repeated too.
make_log 300000 180 30 > years.csv
expect_exit 0 "$PROGRAM" --artist-limit 2 --album-limit 2 years.csv years.csv
grep -q '^Result: clean' out

# Each full window has 10,800 plays and is a breach, but the report lists a play only once a rule.
make_log 100000 1 1 > marathon.csv
expect_exit 1 "$PROGRAM" --artist-limit 4 --album-limit 3 marathon.csv
grep -q '^Result: 178,402 breaches' out
[ "$(grep -c 'marathon.csv:[0-9]' out)" = 200000 ]

# The second day has the last 13,600 plays, and each ends one breach. Telling which breaches have a
# play on it mustn't take a search of each.
expect_exit 1 "$PROGRAM" --artist-limit 4 --album-limit 3 --day 2025-01-02 marathon.csv
grep -q '^Result: 27,200 breaches. This covers 2025-01-02 only.$' out
[ "$(grep -c 'marathon.csv:[0-9]' out)" = $((2 * (13600 + 10799))) ]

# All at one moment, each of 100,000 plays is logged with no artist, and then in full. Finding the
# full entry mustn't take a search of them all.
make_log 100000 0 1 > full.csv
sed 's/,Artist 0,/,,/' full.csv > half.csv
expect_exit 3 "$PROGRAM" --artist-limit 100000 --album-limit 100000 half.csv full.csv
grep -q '^Result: incomplete. No breach was found, but 100,000 problems' out

# Each list has 10,000 rows. In the first, every artist and album is the start of one long chain.
awk 'BEGIN {
  print "kind,name,counts as"
  for (n = 0; n < 5000; n++) printf "artist,Artist %d,Artist %d\nalbum,Album %d,Album %d\n", n, n + 1, n, n + 1
}' > chain.csv
make_log 300000 180 5000 | sed 's/,Album/ feat. Guest,Album/' > guests.csv
expect_exit 0 "$PROGRAM" --artist-limit 60 --album-limit 60 --names chain.csv guests.csv
grep -q '^Result: clean' out
expect_exit 1 "$PROGRAM" --artist-limit 60 --album-limit 59 --names chain.csv guests.csv
grep -q '^Album "Album 5000" went over' out
grep -q '^Result: 299,941 breaches' out

# One more row closes the chain.
echo 'artist,Artist 5000,Artist 0' >> chain.csv
expect_exit 2 "$PROGRAM" --artist-limit 2 --album-limit 2 --names chain.csv years.csv
[ ! -s out ]
grep -q 'chain.csv:2: the rows lead in a circle' err

# In the second, the paths fork and meet 2,500 times, so they can't be followed one by one.
awk 'BEGIN {
  print "kind,name,counts as"
  for (n = 0; n < 5000; n++) {
    printf "artist,Artist %d,Side %d\n", n / 2, n
    printf "artist,Side %d,Artist %d\n", n, n / 2 + 1
  }
}' > forks.csv
expect_exit 0 "$PROGRAM" --artist-limit 60 --album-limit 2 --names forks.csv years.csv
grep -q '^Result: clean' out

# 100 MB of runs that are each one zero short of a block, and then 100 MB of zeros. Looking for a
# block mustn't start again at each zero.
{
  head -n 2 years.csv
  awk 'BEGIN { for (n = 0; n < 200000; n++) printf "%511sx", "" }' | tr ' ' '\000'
  echo
  head -c 100000000 /dev/zero
} > zeros.csv
expect_exit 3 "$PROGRAM" --artist-limit 2 --album-limit 2 zeros.csv
grep -q 'zeros.csv:3: the line has 1 cell,' out
grep -q 'zeros.csv:4: the line has a block of zero bytes' out
