#!/bin/sh
# Runs 1,000 nodes with 10,000 entries through spells of bad network. Each run takes seconds, so long
# as the nodes don't spread copies while their pointers are wrong. Nothing may be lost.
set -eu
. "$(dirname "$0")/big_ring.sh"

# Takes the network's setting, and how long that lasts.
weather() {
  timeout 90 "$PROGRAM" > out <<SCRIPT
$(big_ring)
$1
wait $2
entries
loss 0
delay 10ms 50ms
settle
SCRIPT

  [ "$(grep -c '] settled after' out)" = 2 ]
  [ "$(grep -c 'ENTRIES' out)" = 0 ]

  # 20,000 copies are wanted.
  [ "$(copy_count out)" -le 40000 ]
}

weather 'loss 80' 2m
weather 'delay 0ms 3s' 1m
