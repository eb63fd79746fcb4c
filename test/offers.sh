#!/bin/sh
# Books 100,000 parties at 50 counters from July on. They all become emergencies and are offered
# held time, and then they all put their trips off.
set -eu
. "$(dirname "$0")/offices.sh"

# Everyone sends this travel date. Prints how many offers there are afterward.
offers_after() {
  awk -v trip="$1" 'BEGIN {
    printf "{\"date\":\"2027-01-04\",\"time\":\"07:00\",\"replies\":{"
    for (n = 0; n < 100000; n++)
      printf "%s\"p%d\":{\"answer\":\"travel\",\"travel_date\":\"%s\"}", (n ? "," : ""), n, trip
    print "}}"
  }' > trips.json
  "$PROGRAM" plan book.json office.json trips.json > trips.txt || return
  awk '/^Offers of earlier dates:$/, /^$/ { if (/^p/) count++ } END { print count + 0 }' trips.txt
}

awk 'BEGIN {
  printf "{\"date\":\"2027-01-04\",\"time\":\"07:00\",\"applicants\":["
  for (n = 0; n < 100000; n++)
    printf "%s{\"id\":\"p%d\",\"people\":[\"a\"],\"wants_earlier\":false}", (n ? "," : ""), n
  print "]}"
}' > first.json

write_office counters=50 first_month=7 last_month=9 urgent_days=90
"$PROGRAM" new book.json
"$PROGRAM" plan book.json office.json first.json > first.txt

write_office counters=50 first_month=1 last_month=9 urgent_days=90 past_urgent=1600
test "$(offers_after 2027-03-25)" = 100000
test "$(offers_after 2028-06-01)" = 0
