#!/bin/sh
# Updates that are all started at once may take only a few times as long as they do one by one.
set -eu

# Prints how many milliseconds the command takes.
timed() {
  start=$(date +%s%N)
  "$@"
  echo $((($(date +%s%N) - start) / 1000000))
}

one_by_one() { for id in $(seq "$count"); do "$PROGRAM" set "$id" "name=$1"; done; }

at_once() {
  for id in $(seq "$count"); do "$PROGRAM" set "$id" "name=$1" & done
  wait
}

"$PROGRAM" init
"$PROGRAM" generate 4000 | "$PROGRAM" apply > /dev/null

# Other scripts load the machine as they come and go, so the plain way is timed on both sides.
for count in 2000 4000; do
  before=$(timed one_by_one A)
  burst=$(timed at_once B)
  test "$("$PROGRAM" search name=B | wc -l)" = "$count"
  after=$(timed one_by_one C)
  echo "$count updates took $burst ms at once, and $before and $after ms one by one"
  test "$burst" -le $((5 * (before > after ? before : after)))
done
