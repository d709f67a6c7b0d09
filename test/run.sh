#!/bin/sh
# Tests the output and exit codes of the built program, $PROGRAM. It runs in an empty folder.
set -eu

printf 'start 10\njoin 100 200 via 10\nsettle\nlookup 201 from 100\n' > script
"$PROGRAM" script > out
grep -q 'owner 10 after 1 hop: right' out

echo 'crash 200' >> script
code=0
"$PROGRAM" < script > out || code=$?
[ "$code" = 1 ]
grep -q 'GAP: 100 points to 200, which has crashed' out

"$PROGRAM" --help | grep -q usage
