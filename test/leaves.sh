#!/bin/sh
# Puts the only copies of 10,000 entries on 1,000 nodes. Ten nodes leave the settled ring, which has
# to be correct half a second after each. Then the others leave one straight after another, from the
# top down, until the last has every entry and has to stay.
set -eu

# Prints the nodes with the given numbers, as `seq` takes them.
nodes() { seq "$@" | awk '{ printf "%d ", $1 * 1000 }'; }

for_keys() { seq 10000 | awk -v command="$1" '{ printf command "\n", $1 * 7919 % 1000003 }'; }

cat > script <<SCRIPT
bits 20
copies 1
start 1000
join $(nodes 2 1000) via 1000
settle
delay 0ms 0ms
$(for_keys 'put %d first from 1000')
delay 10ms 50ms
$(for node in $(nodes 1000 -1 991); do printf 'leave %d\nwait 500ms\ncheck\nsettle\n' "$node"; done)
delay 0ms 0ms
$(for node in $(nodes 990 -1 1); do echo "leave $node"; done)
$(for_keys 'get %d from 1000')
settle
SCRIPT

"$PROGRAM" script > out
[ "$(grep -c 'check: the ring of 99. nodes is correct' out)" = 10 ]
[ "$(grep -c '] settled after' out)" = 12 ]
[ "$(grep -c 'has left, handing on' out)" = 999 ]
[ "$(grep -c 'FAILED: 1000 stays' out)" = 1 ]
[ "$(grep -c 'has first: right' out)" = 10000 ]
