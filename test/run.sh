#!/bin/sh
# Runs the built program, $PROGRAM, in an empty folder.
set -eu

"$PROGRAM" --town 1 < /dev/null > out
grep -qF '[###]' out
