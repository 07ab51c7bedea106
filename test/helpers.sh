# What the scripts share. Each reads this in, and it isn't run by itself.

fail() {
  echo "$*" >&2
  exit 1
}

# expect_exit CODE COMMAND... fails unless the command exits with that code.
expect_exit() {
  expected_code=$1 actual_code=0
  shift
  "$@" || actual_code=$?
  test "$actual_code" = "$expected_code" || fail "$* exited with $actual_code, not $expected_code"
}

# Kills the process, and returns whether it was still running. If not, it has to have succeeded.
was_killed() {
  kill -KILL "$1" 2> /dev/null || true
  if wait "$1" 2> /dev/null; then return 1; else test $? = 137 || fail "a command failed"; fi
}

# The same, where it may just as well have ended.
stop() { was_killed "$1" || true; }

# search_by PLAN ARGUMENT... fails unless the search is answered that way, as in 'index home' or
# 'a full scan'. It leaves the records in the file `found`, since a pipe would hide that failure.
search_by() {
  expected_plan="by $1"
  shift
  "$PROGRAM" search "$@" --explain > found 2> plan || fail "search $* failed: $(cat plan)"
  test "$(cat plan)" = "$expected_plan" || fail "search $* went $(cat plan), not $expected_plan"
}

# Fails unless verify passes the registry. It takes the program's options, such as -s DIR.
expect_sound() {
  verdict=$("$PROGRAM" "$@" verify)
  test "$verdict" = ok
}

# Prints how many lines an apply reported as saved, given a file with its output.
count_saved() { awk '{ n = $2 } END { print n + 0 }' "$1"; }
