#!/bin/sh
# Ruins two indexes on two million records, drops them, and builds them again in the same space.
set -eu

size() { wc -c < registry.db/pages; }

build_both() {
  "$PROGRAM" index create home address moved_in
  "$PROGRAM" index build home > /dev/null
  "$PROGRAM" index create who national_id --unique
  "$PROGRAM" index build who --steps 150 | grep -q merging
}

expect_blame() {
  code=0
  "$PROGRAM" verify 2> error || code=$?
  test "$code" = 4
  grep -q "^registry: index $1 is damaged: page .* index drop $1," error
}

"$PROGRAM" init
"$PROGRAM" generate 2000000 | "$PROGRAM" apply > /dev/null
records=$("$PROGRAM" search | cksum)
records_end=$(size)
build_both
end=$(size)

# This leaves zeros in each page that the builds added.
truncate -s "$records_end" registry.db/pages
truncate -s "$end" registry.db/pages

for name in home who; do
  expect_blame "$name"
  "$PROGRAM" index drop "$name"
done

test "$("$PROGRAM" verify)" = ok
build_both
test "$(size)" = "$end"
test "$("$PROGRAM" verify)" = ok
test "$("$PROGRAM" search | cksum)" = "$records"
