#!/bin/sh
# Puts a backup in a registry's place while it's being written to.
set -eu
. "$(dirname "$0")/helpers.sh"

sums() { (cd "$1" && cksum $(ls -A)); }

wait_for() { until "$@"; do sleep 0.01; done; }

has_scanned() { "$PROGRAM" status | grep -q 'past id [1-9]'; }

# The writer has to stop, and leave the backup, which is now at registry.db, as it was.
expect_stopped() {
  expect_exit 4 wait "$writer"
  grep -q '^registry: the registry was moved or replaced' error
  sums registry.db | cmp - backup.sums
  expect_sound
}

"$PROGRAM" init
"$PROGRAM" generate 1000000 | "$PROGRAM" apply > /dev/null
"$PROGRAM" index create home address moved_in
"$PROGRAM" generate 1000000 --changes 1000000 > changes
cp -r registry.db backup
sums backup > backup.sums

"$PROGRAM" apply < changes > saved 2> error &
writer=$!
wait_for test -s saved
mv registry.db old
mv backup registry.db
expect_stopped

# The first has just the changes that were reported as saved.
expect_sound -s old
cp -r registry.db replay
head -n "$(count_saved saved)" changes | "$PROGRAM" -s replay apply > /dev/null
test "$("$PROGRAM" -s old search | cksum)" = "$("$PROGRAM" -s replay search | cksum)"

# A link is switched to the backup during a build.
mv registry.db backup
ln -s old registry.db
"$PROGRAM" index build home --step-size 100 2> error &
writer=$!
wait_for has_scanned
ln -s backup link
mv -T link registry.db
expect_stopped
expect_sound -s old

# The writer is inside the folder, so its path still leads there after the move.
rm registry.db
mv old registry.db
(cd registry.db && exec "$PROGRAM" -s . apply) < changes > saved-inside 2> error &
writer=$!
wait_for test -s saved-inside
mv registry.db old
mv backup registry.db
expect_stopped

# README.md's way to take a backup gives a sound one, beside an apply and a build that never rest.
"$PROGRAM" apply --batch 100 < changes > saved-beside &
writer=$!
"$PROGRAM" index build home --step-size 100 &
builder=$!
trap 'kill "$writer" "$builder"' EXIT
wait_for test -s saved-beside
for copy in 1 2 3; do
  flock registry.db cp -r registry.db "copy-$copy"
  expect_sound -s "copy-$copy"
done
