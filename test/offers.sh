#!/bin/sh
# Books 100,000 parties at 50 counters from July on. They all become emergencies and are offered
# held time, and then they all put their trips off.
set -eu

office() {
  awk -v first="$1" -v reserve="$2" 'BEGIN {
    for (m = first; m <= 9; m++) for (d = 1; d <= 28; d++)
      dates = dates (dates ? "," : "") sprintf("\"2027-%02d-%02d\"", m, d)
    printf "{\"shifts\":["
    for (c = 0; c < 50; c++) {
      printf "%s{\"counter\":\"%d\",\"dates\":[%s],", (c ? "," : ""), c, dates
      printf "\"opens\":\"08:00\",\"closes\":\"16:00\"}"
    }
    print "],\"past_urgent\":[" reserve "],\"policy\":{\"urgent_days\":90},"
    print "\"production\":{\"standard_days\":30,\"express_days\":2,\"delivery_days\":1}}"
  }' > office.json
}

# Everyone sends this travel date. Prints how many offers there are afterward.
offers_after() {
  awk -v trip="$1" 'BEGIN {
    printf "{\"date\":\"2027-01-04\",\"time\":\"07:00\",\"replies\":{"
    for (n = 0; n < 100000; n++)
      printf "%s\"p%d\":{\"answer\":\"travel\",\"travel_date\":\"%s\"}", (n ? "," : ""), n, trip
    print "}}"
  }' > trips.json
  "$PROGRAM" plan book.json office.json trips.json > trips.txt || return
  awk '/^Offers of earlier dates:$/, /^$/ { if (/^p/) count++ } END { print count + 0 }' trips.txt
}

awk 'BEGIN {
  printf "{\"date\":\"2027-01-04\",\"time\":\"07:00\",\"applicants\":["
  for (n = 0; n < 100000; n++)
    printf "%s{\"id\":\"p%d\",\"people\":[\"a\"],\"wants_earlier\":false}", (n ? "," : ""), n
  print "]}"
}' > first.json

office 7 0
"$PROGRAM" new book.json
"$PROGRAM" plan book.json office.json first.json > first.txt

office 1 1600
test "$(offers_after 2027-03-25)" = 100000
test "$(offers_after 2028-06-01)" = 0
