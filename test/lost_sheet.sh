#!/bin/sh
# A run whose sheet can't be printed has still saved its plan, and the sheet can be had again.
set -eu

if [ ! -w /dev/full ]; then
  echo "there's no /dev/full" > "$SKIP_FILE"
  exit 0
fi

cat > office.json <<END
{"shifts":[{"counter":"A","opens":"09:00","closes":"09:30","dates":[
  $(printf '"2027-01-%s",' 04 05 06 07 08 11 12 13 14 15 18 19 20 21 22 25 26 27 28 29)
  "2027-02-01","2027-02-02","2027-02-03","2027-02-04","2027-02-05"]}],
 "production":{"standard_days":15,"express_days":2,"delivery_days":1},"past_urgent":[1]}
END

cat > first.json <<END
{"date":"2027-01-04","time":"00:00","applicants":[{"id":"a","people":["a"]},
  {"id":"b","people":["b"]},{"id":"c","people":["c"]},{"id":"d","people":["d"]}]}
END

echo '{"date":"2027-01-04","time":"00:00"}' > empty.json

"$PROGRAM" new book.json
"$PROGRAM" plan book.json office.json first.json --dry-run > lost.txt
test "$(grep -c '^[a-d] \*  2027-01-0[5-8] 09:00-09:15 at A' lost.txt)" = 4

code=0
"$PROGRAM" plan book.json office.json first.json > /dev/full 2> message.txt || code=$?
test $code = 3
grep -q '^reserves: the plan was made, but its report was lost: ' message.txt

"$PROGRAM" plan book.json office.json empty.json > again.txt
diff lost.txt again.txt
