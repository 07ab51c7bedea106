#!/bin/sh
# Kills two builds and a stream of updates over and over with SIGKILL, while they run side by side.
# Kills have to fall in each stage of each build, no progress may be lost, and what's left has to
# match what awk makes of the same changes.
set -eu
. "$(dirname "$0")/helpers.sh"
export LC_ALL=C
tab=$(printf '\t')

# Sleeps for this many hundredths of a second.
pause() { sleep "$(awk "BEGIN { print $1 / 100 }")"; }

# Gives every 500th line one of a few national ids. Later changes correct some of those duplicates.
with_duplicates() {
  awk -F '\t' -v OFS='\t' '$1 == "put" && NR % 500 == 0 { $4 = "0-" NR / 500 % 90 } { print }'
}

"$PROGRAM" init
"$PROGRAM" generate 100000 | with_duplicates > records
"$PROGRAM" generate 110000 --changes 90000 --seed 2 | with_duplicates > changes
"$PROGRAM" apply < records > /dev/null
"$PROGRAM" index create born born address
"$PROGRAM" index create who national_id --unique

# Prints an index's stage, from 0 to 3, and a number that each of that stage's steps raises. Stage 0
# is the scan's first merge of its runs. Its later ones are short, and count as stage 1.
progress() {
  "$PROGRAM" status | sed -n "s/.*index $1 on [^:]*: //p" | awk '
    /past id 51200 .* merging its runs/ { print 0, $10; next }
    /^scanning/ { print 1, $4; next }
    /^merging/ { print 2, $2; next }
    /^merged/ { print 3, -$2; next }
    { print 4, 0 }
  '
}

stage_of() { progress "$1" | cut -d ' ' -f 1; }

# Only the lines that weren't acknowledged are ever sent again, so a lost one would show.
saved=0
next_changes() { tail -n +$((saved + 1)) changes | head -n "$1" > next; }

# Fails if the index's progress went back in this round, which saved up to $2 changes. Those can add
# two catch-up entries each. Otherwise returns whether it went forward.
has_advanced() {
  progress "$1" >> "$1.seen"
  awk -v stage="$stage" -v changes="$2" '
    $1 != stage || (NR > 1 && $2 < last - (stage == 3 ? 2 * changes : 0)) { exit 1 }
    { last = $2 }
  ' "$1.seen" || fail "index $1 went back, or out of stage $stage: $(cat "$1.seen")"
  awk 'NR == 1 { first = $2 } { last = $2 } END { exit last <= first }' "$1.seen"
}

# A kill counts if the build had taken a step since it was started. The steps are too few to end the
# stage. On a fast disk their pauses make them last until the kill, and on a slow one it comes later.
kill_in_stage() {
  born_kills=0 who_kills=0 round=0 patience=1
  while [ "$round" -lt 20 ] || [ "$born_kills" -lt 8 ] || [ "$who_kills" -lt 8 ]; do
    round=$((round + 1))
    test "$round" -le 60 || fail "too few kills fell in stage $stage"

    # With no updates, a catch-up step that was lost can't hide behind new entries.
    if [ "$stage" = 3 ] && [ $((round % 3)) != 0 ]; then count=0; else count=300; fi
    next_changes "$count"
    for name in born who; do progress "$name" > "$name.seen"; done
    "$PROGRAM" index build born --step-size 1 --steps 600 --pause 200us > /dev/null &
    born=$!
    "$PROGRAM" index build who --step-size 1 --steps 600 --pause 200us > /dev/null &
    who=$!
    "$PROGRAM" apply --batch 10 < next > acknowledged &
    writer=$!

    pause $((patience * (round % 9 + 1)))
    for name in born who; do progress "$name" >> "$name.seen"; done
    if was_killed "$born"; then born_killed=1; else born_killed=0; fi
    if was_killed "$who"; then who_killed=1; else who_killed=0; fi
    if was_killed "$writer"; then writer_kills=$((writer_kills + 1)); fi

    saved=$((saved + $(count_saved acknowledged)))
    expect_sound
    advanced=0
    if has_advanced born "$count"; then born_kills=$((born_kills + born_killed)) advanced=1; fi
    if has_advanced who "$count"; then who_kills=$((who_kills + who_killed)) advanced=1; fi
    if [ "$advanced" = 0 ]; then patience=$((patience + 1)); else patience=1; fi
  done

  echo "stage $stage: $born_kills and $who_kills kills in $round rounds"
}

# Takes both builds to the start of the next stage.
finish_stage() {
  for name in born who; do
    while [ "$(stage_of "$name")" = "$stage" ]; do
      "$PROGRAM" index build "$name" --step-size 30000 --steps 1 > /dev/null
    done
  done

  stage=$((stage + 1))
}

# Half of the updates are to fall behind the scan. It makes 256 runs, and so begins to merge them.
for name in born who; do
  "$PROGRAM" index build "$name" --step-size 200 --steps 256 > /dev/null
done

stage=0 writer_kills=0
kill_in_stage
finish_stage
kill_in_stage
finish_stage
kill_in_stage

# These give the last stage more to catch up than its rounds can merge.
next_changes 25000
"$PROGRAM" apply < next > /dev/null
saved=$((saved + 25000))
finish_stage
kill_in_stage
test "$writer_kills" -gt 0 || fail "no kill fell in an update"

tail -n +$((saved + 1)) changes | "$PROGRAM" apply > /dev/null

# The kills come later and later, until the switch gets through.
round=0
while [ "$(stage_of born)" = 3 ]; do
  round=$((round + 1))
  "$PROGRAM" index build born --step-size 2000 > /dev/null &
  born=$!
  pause "$round"
  stop "$born"
  expect_sound
done

"$PROGRAM" index build born
awk -F '\t' '
  $1 == "put" { row[$2] = substr($0, 5) }
  $1 == "delete" { delete row[$2] }
  END { for (id in row) print row[id] }
' records changes | sort -n > expected
"$PROGRAM" search --scan | cmp - expected
search_by 'index born' born=..
cmp found expected

# The report has to have the duplicates that are left, and none that were corrected.
sort -t "$tab" -k 3,3 -k 1,1n expected | awk -F '\t' '
  function report() { if (count > 1) printf "%d records have national_id=%s\n%s", count, key, rows }
  $3 "" != key { report(); key = $3; count = 0; rows = "" }
  { count++; rows = rows $0 "\n" }
  END { report() }
' > conflicts
test -s conflicts
expect_exit 3 "$PROGRAM" index build who > reported
cmp reported conflicts
expect_sound

awk -F '\t' 'NF > 1 { print "set\t" $1 "\tnational_id=own-" $1 }' reported | "$PROGRAM" apply
"$PROGRAM" index build who
expect_sound
test "$(echo registry.db/*)" = "registry.db/pages registry.db/queue registry.db/state"
