#!/bin/sh
# Tests the output and exit codes of the built program, $PROGRAM. It runs in an empty folder.
set -eu
. "$(dirname "$0")/helpers.sh"

expect_text() {
  grep -qF -- "$2" "$1" || { echo "expected '$2' in $1, but got: $(cat "$1")"; exit 1; }
}

check() { "$PROGRAM" --artist-limit 2 --album-limit 1 "$@"; }

header=show,artist,album,title,start
printf '%s\n' $header Late,Queen,Jazz,Mustapha,2027-01-04T23:00:00-05:00 > mon.csv
printf '%s\n' $header Night,Queen,Jazz,Jealousy,2027-01-05T01:00:00-05:00 > tue.csv

expect_exit 0 check mon.csv mon.csv
expect_text out 'Result: clean.'

expect_exit 1 check mon.csv tue.csv
expect_text out 'Result: 1 breach.'

mkdir folder
expect_exit 3 check mon.csv missing.csv folder
expect_text out 'no such file or folder'
expect_text out '2 problems'

expect_exit 0 "$PROGRAM" --help
expect_text out usage
