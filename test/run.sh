#!/bin/sh
# Tests the output and exit codes of the built program, $PROGRAM. It runs in an empty folder.
set -eu

"$PROGRAM" --print-table | grep -q '^timer  *hrtimer_nanosleep'
