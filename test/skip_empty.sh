#!/bin/sh
# Builds a unique index on a million people, half of whom have no number, while more lose theirs and
# get new ones. The build is killed on the way. Only the one real duplicate may block it.
set -eu
. "$(dirname "$0")/helpers.sh"
export LC_ALL=C
people=${PEOPLE:-1000000}

"$PROGRAM" init
"$PROGRAM" generate "$people" | awk -F '\t' -v OFS='\t' '$2 % 2 == 0 { $4 = "" } { print }' > records
"$PROGRAM" apply < records > /dev/null
"$PROGRAM" index create who national_id --unique --skip-empty
"$PROGRAM" index build who --steps 10 | grep -q '(skips empty values): scanning, past id 200000 '

# These fall both behind the scan and ahead of it.
awk -v people="$people" 'BEGIN {
  for (id = 10; id < people; id += 10) printf "set\t%d\tnational_id=N%d\nset\t%d\tnational_id=\n", id, id, id + 1
  print "set\t2\tnational_id=N10"
}' > changes
"$PROGRAM" apply --batch 2000 < changes > /dev/null &
writer=$!
for round in 1 2 3; do
  "$PROGRAM" index build who --steps 10 --pause 50ms > /dev/null &
  builder=$!
  sleep "0.$round"
  stop "$builder"
done
wait "$writer"

expect_exit 3 "$PROGRAM" index build who > reported
test "$(cut -f 1 reported)" = "$(printf '2 records have national_id=N10\n2\n10')"
expect_sound
"$PROGRAM" set 2 national_id=
test "$("$PROGRAM" index build who)" = 'unique index who on national_id (skips empty values): ready'

expect_exit 1 "$PROGRAM" set 2 national_id=N10
search_by 'index who' national_id=N10
test "$(cut -f 1 found)" = 10

# As many lost their numbers as got one.
"$PROGRAM" search national_id= --scan > scanned
test "$(wc -l < scanned)" = $((people / 2))
"$PROGRAM" search national_id= | cmp - scanned

# Everyone can lose their number, however many have none already.
awk '{ print "set\t" $2 "\tnational_id=" }' records | "$PROGRAM" apply | tail -n 1 | grep -qx "saved $people"
expect_sound
