#!/bin/sh
# Runs the README's example through the built program, and then the demo's last day.
set -eu
top=$(dirname "$0")/..

# Prints the README's indented lines, from the one that matches $1 to the one that matches $2.
shown() { sed -n "/^    $1/,/^    $2/{s/^    //;p;}" "$top/README.md"; }

mkdir tmp
ln -s "$PROGRAM" tmp/reserves
ln -s "$top/demo" demo
shown 'tmp.reserves new' '.*tuesday.json$' | sed 's|demo/\([a-z]*\).json$|& > \1.txt|' | sh -e
tmp/reserves plan tmp/book.json demo/office.json demo/wednesday.json > wednesday.txt

shown '{$' '}$' | diff - demo/tuesday.json
shown 'Plan of' '2027-01-15 ' | diff - tuesday.txt
grep -q '^okafor  -$' monday.txt
grep -q '^silva \*  2027-01-14 09:15-09:45 at A  Rui, Ana' wednesday.txt
grep -q '^moss \*   2027-01-15 09:00-09:30 at A' wednesday.txt
