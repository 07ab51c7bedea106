#!/bin/sh
# Tries the built program, $PROGRAM, in an empty folder.
set -eu

test "$("$PROGRAM" generate 1000 | cut -f 4 | sort -u | wc -l)" = 1000
