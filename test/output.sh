#!/bin/sh
# Each command that prints has to exit with 4 if its output can't be written.
set -eu

"$PROGRAM" init
"$PROGRAM" generate 3 > records
"$PROGRAM" apply < records > /dev/null
"$PROGRAM" index create home address

for command in apply 'get 1' 'history 1' search 'generate 3' status verify 'index build home'; do
  code=0
  "$PROGRAM" $command < records > /dev/full 2> /dev/null || code=$?
  test "$code" = 4 || { echo "$command exited with $code" >&2; exit 1; }
done
