#!/bin/sh
# Real processes keep their order around suspended ones, which needs them to share a clock.
set -eu

"$PROGRAM" init
"$PROGRAM" generate 10 | "$PROGRAM" apply > /dev/null

# Starts a writer, and waits until its ticket is in the queue.
enqueue() {
  size=$(wc -c < registry.db/queue)
  "$PROGRAM" "$@" 9<&- &
  while [ "$(wc -c < registry.db/queue)" = "$size" ]; do sleep 0.01; done
}

exec 9< registry.db
flock 9
running= suspended=
trap 'kill -KILL $suspended' EXIT
for id in 1 2 3; do
  enqueue delete "$id"
  kill -STOP $!
  suspended="$suspended $!"
  enqueue index create "i$id" name
  running="$running $!"
done

exec 9<&-
for writer in $running; do wait "$writer"; done
test "$("$PROGRAM" status | cut -d ' ' -f 2 | xargs)" = "records i1 i2 i3"
test "$("$PROGRAM" search | wc -l)" = 10

kill -CONT $suspended
trap - EXIT
for writer in $suspended; do wait "$writer"; done
test "$("$PROGRAM" search | wc -l)" = 7
