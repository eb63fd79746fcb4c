#!/bin/sh
# Plans for 100,000 travelers at 10 counters, with days to spare. First they're all emergencies, and
# most get nothing and are tried again after each move. Then they're all seen, and watched.
set -eu
. "$(dirname "$0")/offices.sh"

# The first 640 get January 13 and 14, and are moved. The last 640 can come on no other days.
write_office spare_days=2 urgent_days=14 standard_days=300
awk 'BEGIN {
  for (d = 4; d <= 12; d++) away = away (away ? "," : "") sprintf("\"2027-01-%02d\"", d)
  printf "{\"date\":\"2027-01-04\",\"time\":\"00:00\",\"applicants\":["
  for (n = 0; n < 100000; n++) {
    trip = n < 640 || n >= 99360 ? "2027-01-20" : "2027-01-06"
    printf "%s{\"id\":\"p%d\",\"people\":[\"a\"],\"travel_date\":\"%s\"", (n ? "," : ""), n, trip
    printf "%s}", (n >= 99360 ? ",\"cannot_come\":[" away "]" : "")
  }
  print "]}"
}' > rush.json

"$PROGRAM" new rush-book.json
"$PROGRAM" plan rush-book.json office.json rush.json > rush.txt
test "$(grep -c ' TIGHT$' rush.txt)" = 640
test "$(grep -c ' express ' rush.txt)" = 1280
test "$(grep -c 'even an appointment today' rush.txt)" = 98720

awk 'BEGIN {
  printf "{\"date\":\"2027-01-04\",\"time\":\"00:00\",\"applicants\":["
  for (n = 0; n < 100000; n++)
    printf "%s{\"id\":\"p%d\",\"people\":[\"a\"],\"travel_date\":\"2029-06-01\"}", (n ? "," : ""), n
  print "]}"
}' > first.json
echo '{"date":"2027-12-28","time":"00:00","skip_to":"2027-12-28"}' > last.json

"$PROGRAM" new book.json
"$PROGRAM" plan book.json office.json first.json > first.txt
write_office spare_days=2 urgent_days=14 standard_days=700
"$PROGRAM" plan book.json office.json last.json > last.txt
test "$(grep -c ' standard .* TOO LATE$' last.txt)" = 100000
test "$(grep -c 'expediting them today would be in time$' last.txt)" = 100000

# Half of them bring their trips forward, and half put them off until the passports have arrived.
awk 'BEGIN {
  printf "{\"date\":\"2027-12-28\",\"time\":\"00:00\",\"replies\":{"
  for (n = 0; n < 100000; n++) {
    trip = n % 2 ? "2031-01-01" : "2028-06-01"
    printf "%s\"p%d\":{\"answer\":\"travel\",\"travel_date\":\"%s\"}", (n ? "," : ""), n, trip
  }
  print "}}"
}' > trips.json

"$PROGRAM" plan book.json office.json trips.json > trips.txt
test "$(grep -c ' standard .* 2031-01-01$' trips.txt)" = 50000
test "$(grep -c ' standard .* 2028-06-01 TOO LATE$' trips.txt)" = 50000
