#!/bin/sh
# Tests the built program, $PROGRAM. It runs in an empty folder.
set -eu

printf 'a = (1,\n  2)\nb = 3\n' > sample.py
test "$("$PROGRAM" .)" = "3 changes"
