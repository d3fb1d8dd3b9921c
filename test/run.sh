#!/bin/sh
# Runs the built program, $PROGRAM, in an empty folder.
set -e

"$PROGRAM" < /dev/null > out
grep -qF 'Pay the staff.' out
