#!/bin/sh
# Ruins two indexes on two million records, drops them, and builds them again in the same space.
set -eu
. "$(dirname "$0")/helpers.sh"

size() { wc -c < registry.db/pages; }

build_both() {
  "$PROGRAM" index create home address moved_in
  "$PROGRAM" index build home > /dev/null
  "$PROGRAM" index create who national_id --unique
  "$PROGRAM" index build who --steps 150 | grep -q merging
}

expect_blame() {
  expect_exit 4 "$PROGRAM" verify 2> error
  grep -q "^registry: index $1 is damaged: page .* index drop $1," error
}

"$PROGRAM" init
"$PROGRAM" generate 2000000 | "$PROGRAM" apply > /dev/null
records=$("$PROGRAM" search | cksum)
records_end=$(size)
build_both
end=$(size)

# This leaves zeros in each page that the builds added.
truncate -s "$records_end" registry.db/pages
truncate -s "$end" registry.db/pages

for name in home who; do
  expect_blame "$name"
  "$PROGRAM" index drop "$name"
done

expect_sound
build_both
test "$(size)" = "$end"
expect_sound
test "$("$PROGRAM" search | cksum)" = "$records"
