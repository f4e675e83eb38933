#!/bin/sh
# Runs the built program, $PROGRAM, on the example. It starts in an empty folder.
set -eu
here=$(dirname "$0")

cp -R "$here/../example" client
mkdir temp
status=0
TMPDIR=$PWD/temp "$PROGRAM" client > out || status=$?
diff "$here/example.out" out
test $status = 1

# The project is as it was, and no copy is left.
diff -r "$here/../example" client
test -z "$(ls -A temp)"
