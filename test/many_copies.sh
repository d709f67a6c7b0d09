#!/bin/sh
# 300 of 1,000 nodes leave one straight after another, with 20 copies of each of 10,000 entries. That
# takes about as long as if they crashed, so long as the leaves make no surplus copies.
set -eu
. "$(dirname "$0")/big_ring.sh"

timeout 120 "$PROGRAM" > out <<SCRIPT
successors 20
copies 20
$(big_ring)
$(for id in $(joiners 300); do echo "leave $id"; done)
entries
settle
SCRIPT

[ "$(grep -c 'has left, handing on' out)" = 300 ]
[ "$(grep -c '] settled after' out)" = 2 ]
[ "$(grep -c 'ENTRIES' out)" = 0 ]

# 200,000 copies are wanted.
[ "$(copy_count out)" -le 202000 ]
