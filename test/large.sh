#!/bin/sh
# Runs the built program on years of logs, and on one artist played without a pause.
set -eu

# Prints a log of $1 plays that are $2 seconds apart, with $3 artists taking turns.
make_log() {
  awk -v plays="$1" -v gap="$2" -v artists="$3" 'BEGIN {
    split("31 28 31 30 31 30 31 31 30 31 30 31", days_in)
    year = 2025; month = 1; day = 1; second = 0
    print "show,artist,album,title,start"
    for (n = 0; n < plays; n++) {
      printf "Show,Artist %d,Album %d,Title %d,", n % artists, n % artists, n
      printf "%d-%02d-%02dT", year, month, day
      printf "%02d:%02d:%02d-05:00\n", second / 3600, second / 60 % 60, second % 60
      second += gap
      if (second >= 86400) { second -= 86400; day++ }
      if (day > days_in[month]) { day = 1; month++ }
      if (month > 12) { month = 1; year++ }
    }
  }'
}

# An artist comes round every 90 minutes, so each window is exactly at the limit. The log is given
# twice, so every play is repeated too.
make_log 300000 180 30 > years.csv
"$PROGRAM" --artist-limit 2 --album-limit 2 years.csv years.csv > out
grep -q '^Result: clean' out

# Each full window has 10,800 plays and is a breach, but the report lists a play only once a rule.
make_log 100000 1 1 > marathon.csv
code=0
"$PROGRAM" --artist-limit 4 --album-limit 3 marathon.csv > out || code=$?
[ "$code" = 1 ]
grep -q '^Result: 178,402 breaches' out
[ "$(grep -c 'marathon.csv:[0-9]' out)" = 200000 ]

# All at one moment, each of 100,000 plays is logged with no artist, and then in full. Finding the
# full entry mustn't take a search of them all.
make_log 100000 0 1 > full.csv
sed 's/,Artist 0,/,,/' full.csv > half.csv
code=0
"$PROGRAM" --artist-limit 100000 --album-limit 100000 half.csv full.csv > out || code=$?
[ "$code" = 3 ]
grep -q '^Result: incomplete. No breach was found, but 100,000 problems' out
