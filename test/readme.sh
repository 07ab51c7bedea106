#!/bin/sh
# Runs README.md's examples, which have to print just what it shows.
set -eu

# An example is an indented block that begins with a command.
awk '!/^    / { is_example = 0 } /^    \$ / { is_example = 1 } is_example { print substr($0, 5) }' \
  "$(dirname "$0")/../README.md" > shown
test -s shown

registry() { "$PROGRAM" "$@"; }

# Some of the commands are meant to be refused, and their messages show that.
sed -n 's/^\$ //p' shown | while read -r command; do
  printf '$ %s\n' "$command"
  eval "$command" < /dev/null 2>&1 || true
done > printed

diff shown printed
