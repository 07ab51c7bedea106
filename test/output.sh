#!/bin/sh
# Each command that prints has to exit with 4 if its output can't be written.
set -eu
. "$(dirname "$0")/helpers.sh"

"$PROGRAM" init
"$PROGRAM" generate 3 > records
"$PROGRAM" apply < records > /dev/null
"$PROGRAM" index create home address

for command in apply 'get 1' 'history 1' search 'generate 3' status verify 'index build home'; do
  expect_exit 4 "$PROGRAM" $command < records > /dev/full
done
