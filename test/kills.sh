#!/bin/sh
# Kills a build and a stream of updates over and over with SIGKILL, while they run side by side.
# What's left has to match what awk makes of the same changes.
set -eu
export LC_ALL=C

"$PROGRAM" init
"$PROGRAM" generate 100000 > records
"$PROGRAM" generate 110000 --changes 40000 --seed 2 > changes
"$PROGRAM" apply < records > /dev/null
"$PROGRAM" index create born born address
"$PROGRAM" index create who national_id --unique

# Runs the program, and kills it after the given time unless it has succeeded by then.
run_briefly() {
  time=$1
  shift
  timeout --foreground --preserve-status -s KILL "$time" "$PROGRAM" "$@" || test $? = 137
}

saved=0
for round in $(seq 60); do
  time=0.0$((round % 9 + 1))
  run_briefly "$time" index build born --step-size 300 > /dev/null &
  first=$!
  run_briefly "$time" index build who --step-size 2000 > /dev/null &
  second=$!
  tail -n +$((saved + 1)) changes | head -n 600 > next
  run_briefly "$time" apply --batch 50 < next > acknowledged
  wait "$first"
  wait "$second"
  saved=$((saved + $(awk '{ n = $2 } END { print n + 0 }' acknowledged)))
  "$PROGRAM" verify > /dev/null
done

# Only the lines that weren't acknowledged are sent again, so a lost one would show.
tail -n +$((saved + 1)) changes | "$PROGRAM" apply > /dev/null
"$PROGRAM" index build born
"$PROGRAM" index build who
"$PROGRAM" verify

awk -F '\t' '
  $1 == "put" { row[$2] = substr($0, 5) }
  $1 == "delete" { delete row[$2] }
  END { for (id in row) print row[id] }
' records changes | sort -n > expected
"$PROGRAM" search --scan | cmp - expected
"$PROGRAM" search born=.. --explain 2> plan | cmp - expected
test "$(cat plan)" = "by index born"
test "$(echo registry.db/*)" = "registry.db/pages registry.db/queue registry.db/state"
