#!/bin/sh
# Builds a unique index on a million people, half of whom have no number, while more lose theirs and
# get new ones. The build is killed on the way. Only the one real duplicate may block it.
set -eu
export LC_ALL=C
people=${PEOPLE:-1000000}

"$PROGRAM" init
"$PROGRAM" generate "$people" | awk -F '\t' -v OFS='\t' '$2 % 2 == 0 { $4 = "" } { print }' > records
"$PROGRAM" apply < records > /dev/null
"$PROGRAM" index create who national_id --unique --skip-empty
"$PROGRAM" index build who --steps 10 | grep -q '(skips empty values): scanning, past id 200000 '

# These fall both behind the scan and ahead of it.
awk -v people="$people" 'BEGIN {
  for (id = 10; id < people; id += 10) printf "set\t%d\tnational_id=N%d\nset\t%d\tnational_id=\n", id, id, id + 1
  print "set\t2\tnational_id=N10"
}' > changes
"$PROGRAM" apply --batch 2000 < changes > /dev/null &
writer=$!
for round in 1 2 3; do
  "$PROGRAM" index build who --steps 10 --pause 50ms > /dev/null &
  builder=$!
  sleep "0.$round"
  kill -KILL "$builder" 2> /dev/null || true
  wait "$builder" 2> /dev/null || test $? = 137
done
wait "$writer"

if "$PROGRAM" index build who > reported 2> /dev/null; then exit 1; else test $? = 3; fi
test "$(cut -f 1 reported)" = "$(printf '2 records have national_id=N10\n2\n10')"
"$PROGRAM" verify
"$PROGRAM" set 2 national_id=
test "$("$PROGRAM" index build who)" = 'unique index who on national_id (skips empty values): ready'

if "$PROGRAM" set 2 national_id=N10 2> /dev/null; then exit 1; else test $? = 1; fi
test "$("$PROGRAM" search national_id=N10 --explain 2> plan | cut -f 1)" = 10
test "$(cat plan)" = "by index who"

# As many lost their numbers as got one.
"$PROGRAM" search national_id= --scan > scanned
test "$(wc -l < scanned)" = $((people / 2))
"$PROGRAM" search national_id= | cmp - scanned

# Everyone can lose their number, however many have none already.
awk '{ print "set\t" $2 "\tnational_id=" }' records | "$PROGRAM" apply | tail -n 1 | grep -qx "saved $people"
"$PROGRAM" verify
