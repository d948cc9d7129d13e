#!/bin/sh
# Runs the built program, $PROGRAM, in an empty folder.
set -eu

"$PROGRAM" sample -o in
test "$(ls in | wc -l)" = 30
