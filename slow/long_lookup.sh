#!/bin/sh
# Every second node of 2,000 crashes, and those are the very ones that the shortcuts lead to. The
# ring closes at once, but a lookup across it then needs over 100 hops, on a slow network. That's
# more time than its four attempts have.
#
# This takes over a minute, so the gate leaves it out. Run it after `stet build`.
set -eu

out=$("${PROGRAM:-tmp/main}" <<SCRIPT
bits 64
successors 2
delay 0ms 0ms
start 0
join $(seq 2999 -1 1 | awk '$1 % 3 != 1 { printf "%d ", $1 }') via 0
wait 12s
crash $(seq -s ' ' 2 3 2999)
wait 2200ms
delay 599ms 599ms
check
lookup 2997 from 0
SCRIPT
)

echo "$out" | grep 'check: the ring of 1,000 nodes is correct'
echo "$out" | grep 'owner 2997 after .*: right'
