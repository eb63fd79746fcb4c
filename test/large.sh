#!/bin/sh
# Plans three days for a very large office: 10 counters for 336 days, and 100,000 applications,
# which is more than there's room for. On the second day a tenth of them cancel.
set -eu
. "$(dirname "$0")/offices.sh"

write_office hours="08:00-12:00 13:00-17:00" past_urgent=20,45,30,60,25

awk 'BEGIN {
  printf "{\"date\":\"2027-01-04\",\"time\":\"00:00\",\"applicants\":["
  for (n = 0; n < 100000; n++) {
    people = n % 7 == 0 ? "\"a\",\"b\",\"c\",\"d\"" : "\"a\""
    trip = n % 9 == 0 ? sprintf(",\"travel_date\":\"2027-%02d-%02d\"", 1 + n % 11, 5 + n % 23) : ""
    printf "%s{\"id\":\"p%d\",\"people\":[%s]%s}", (n ? "," : ""), n, people, trip
  }
  print "]}"
}' > first.json

awk 'BEGIN {
  printf "{\"date\":\"2027-01-05\",\"time\":\"00:00\",\"replies\":{"
  for (n = 1; n < 100000; n += 10) if (n % 9) printf "%s\"p%d\":{\"answer\":\"cancel\"}", (n > 1 ? "," : ""), n
  print "}}"
}' > second.json

"$PROGRAM" new book.json
for day in first second; do
  "$PROGRAM" plan book.json office.json $day.json > $day.txt

  # Every day that has a shift is in the sheet, and none is overbooked.
  awk '/^2027-/ { days++; if ($3 + $4 + $5 + $6 + $7 > $2) exit 1 } END { if (days < 332) exit 1 }' $day.txt
done

grep -q '^Cannot be served in time:$' first.txt
grep -q '^Waiting:$' first.txt
grep -q '^Offers of earlier dates:$' second.txt

# On the third day, everyone who is still in line has a new travel date.
awk 'BEGIN {
  printf "{\"date\":\"2027-01-06\",\"time\":\"00:00\",\"replies\":{"
  for (n = 0; n < 100000; n++) if (n % 10 != 1 || n % 9 == 0) {
    trip = sprintf("2027-%02d-%02d", 1 + n % 12, 6 + n % 19)
    printf "%s\"p%d\":{\"answer\":\"travel\",\"travel_date\":\"%s\"}", (n ? "," : ""), n, trip
  }
  print "}}"
}' > third.json

"$PROGRAM" plan book.json office.json third.json > third.txt

# The appointments from that day on are the ones that there were, and perhaps more.
booked() {
  awk '/^Appointments:/, /^$/ {
    sub(/ \*/, "")
    if ($2 >= "2027-01-06") print $1, $2, $3, $5
  }' "$1" | sort
}

booked second.txt > before.txt
booked third.txt > after.txt
test "$(wc -l < before.txt)" -gt 50000
test -z "$(comm -23 before.txt after.txt)"
grep -q ' TOO LATE$' third.txt
