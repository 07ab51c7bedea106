#!/bin/sh
# Moves everyone twice, the second time during a build, and kills both over and over with SIGKILL.
# Searches on a day have to find what awk does. Then gives one person a hundred thousand stays.
set -eu
. "$(dirname "$0")/helpers.sh"
export LC_ALL=C
people=${PEOPLE:-1000000}
address='391 Mill St, Colne'

moves() {
  "$PROGRAM" generate "$people" --seed "$1" | awk -F '\t' -v OFS='\t' '{ print "move", $2, $6, $7 }'
}

"$PROGRAM" init
"$PROGRAM" generate "$people" > records
moves 2 > first
moves 3 > second
cat records first | "$PROGRAM" apply > /dev/null
"$PROGRAM" index create home address moved_in

# The scan gets a head start, so that moves fall behind it as well as ahead. Only the lines that
# weren't acknowledged are sent again, so a lost one would show.
"$PROGRAM" index build home --steps 5 | grep -q scanning
saved=0
for round in 1 2 3 4 5 6 7 8; do
  "$PROGRAM" index build home > /dev/null &
  builder=$!
  tail -n +$((saved + 1)) second | "$PROGRAM" apply --batch 2000 > acknowledged &
  writer=$!
  sleep "0.$round"
  stop "$builder"
  stop "$writer"
  saved=$((saved + $(count_saved acknowledged)))
done

tail -n +$((saved + 1)) second | "$PROGRAM" apply > /dev/null
"$PROGRAM" index build home
expect_sound

for day in 1960-01-01 2010-06-15 2027-01-09; do
  paste records first second | awk -F '\t' -v OFS='\t' -v day="$day" '{
    began = ""
    for (at = 7; at <= 15; at += 4) if ($at <= day && $at >= began) { began = $at; home = $(at - 1) }
    if (began != "") print $2, $3, $4, $5, home, began
  }' > expected
  "$PROGRAM" search --on "$day" | cmp - expected
  search_by 'index home' "address=$address" --on "$day"
  grep -F "$(printf '\t%s\t' "$address")" expected | cmp - found
done

test -s found

# These begin before any that was made up.
before=$("$PROGRAM" history 7 | wc -l)
awk 'BEGIN {
  for (n = 0; n < 100000; n++) {
    printf "move\t7\t%d Long St\t%04d-%02d-%02d\n", n, 1000 + int(n / 300), 1 + int(n % 300 / 25), 1 + n % 25
  }
}' | "$PROGRAM" apply > /dev/null
test "$("$PROGRAM" history 7 | wc -l)" = $((before + 100000))
test "$("$PROGRAM" search 'address=324 Long St' --on 1001-01-31 | cut -f 1,6)" = "$(printf '7\t1001-01-25')"
expect_sound
