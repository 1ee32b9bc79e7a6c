#!/bin/sh
# Plays the built program, $PROGRAM. It runs in an empty folder.
set -e

"$PROGRAM" < /dev/null > out
grep -q 'the mill' out
