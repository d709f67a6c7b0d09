#!/bin/sh
# 300 of 1,000 nodes leave one straight after another, with 20 copies of each of 10,000 entries. That
# takes about as long as if they crashed, so long as the leaves make no surplus copies.
set -eu

ids() { seq "$1" | awk '{ printf "%.0f ", $1 * 2654435761 % 4294967296 }'; }

timeout 120 "$PROGRAM" > out <<SCRIPT
successors 20
copies 20
bits 32
start 0
join $(ids 999) via 0
settle
delay 0ms 0ms
$(seq 0 9999 | awk '{ printf "put %.0f w from 0\n", $1 * 429496 }')
delay 10ms 50ms
$(for id in $(ids 300); do echo "leave $id"; done)
entries
settle
SCRIPT

[ "$(grep -c 'has left, handing on' out)" = 300 ]
[ "$(grep -c '] settled after' out)" = 2 ]
[ "$(grep -c 'ENTRIES' out)" = 0 ]

# 200,000 copies are wanted.
[ "$(awk '$2 == "=" { copies += NF - 4 } END { print copies }' out)" -le 202000 ]
