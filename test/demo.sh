#!/bin/sh
# Runs the README's demo through the built program.
set -eu
top=$(dirname "$0")/..

"$PROGRAM" new book.json
for day in monday tuesday wednesday; do
  "$PROGRAM" plan book.json "$top/demo/office.json" "$top/demo/$day.json" > $day.txt
done

sed -n '/^    Cannot be served/,/^    silva \*/{s/^    //;p;}' "$top/README.md" > shown.txt
sed -n '/^Cannot be served/,/^silva \*/p' tuesday.txt | diff shown.txt -
grep -q '^okafor  -$' monday.txt
grep -q '^silva \*  2027-01-14 09:15-09:45 at A  Rui, Ana' wednesday.txt
grep -q '^moss \*   2027-01-15 09:00-09:30 at A' wednesday.txt
