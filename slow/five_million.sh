#!/bin/sh
# Runs test/stays.sh on five million people. Start it in an empty folder, with PROGRAM set to the
# built program.
PEOPLE=5000000 exec sh "$(dirname "$0")/../test/stays.sh"
