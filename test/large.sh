#!/bin/sh
# Builds an index on two million records while they're being changed and searched.
set -eu
. "$(dirname "$0")/helpers.sh"

"$PROGRAM" init
"$PROGRAM" generate 2000000 | "$PROGRAM" apply | tail -n 1 | grep -qx 'saved 2000000'
"$PROGRAM" index create home address moved_in
"$PROGRAM" index build home --steps 50 | grep -q 'past id 1000000 of 2000000'

# This build never rests, and has thousands of steps to go. Updates still have to get their turn.
"$PROGRAM" index build home --step-size 100 &
builder=$!
trap 'kill "$builder" 2> /dev/null || true' EXIT
for id in 1 999999 1500000 2000000; do
  "$PROGRAM" set "$id" 'address=1 New St' moved_in=2027-01-09
done
search_by 'a full scan' 'address=1 New St' moved_in=2027-01-01..
test "$(wc -l < found)" = 4
was_killed "$builder" || fail "the build ended too soon"
trap - EXIT

"$PROGRAM" generate 2000000 --changes 20000 | "$PROGRAM" apply --batch 500 > /dev/null &
writer=$!
"$PROGRAM" index build home
wait "$writer"
expect_sound

for address in '1 New St' '391 Mill St, Colne'; do
  "$PROGRAM" search "address=$address" moved_in=1980-01-01.. --scan > scanned
  search_by 'index home' "address=$address" moved_in=1980-01-01..
  cmp found scanned
  test -s scanned
done

expect_exit 1 "$PROGRAM" set 7 "name=$(printf '\377')" 2> error
grep -q "isn't UTF-8" error

# No value is too long, even for an index.
long=$(head -c 3000000 /dev/zero | tr '\0' x)
printf 'put\t7\tAda\tN7\t1990-01-01\t%s\t2020-01-01\n' "$long" | "$PROGRAM" apply > /dev/null
test "$("$PROGRAM" get 7 | cut -f 5)" = "$long"
expect_sound
