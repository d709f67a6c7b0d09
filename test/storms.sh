#!/bin/sh
# Runs 1,000 nodes with 10,000 entries through spells of bad network. Each run takes seconds, so long
# as the nodes don't spread copies while their pointers are wrong. Nothing may be lost.
set -eu

joins() { seq 999 | awk '{ printf "%.0f ", $1 * 2654435761 % 4294967296 }'; }
puts() { seq 0 9999 | awk '{ printf "put %.0f w from 0\n", $1 * 429496 }'; }

# Takes the network's setting, and how long that lasts.
weather() {
  timeout 90 "$PROGRAM" > out <<SCRIPT
bits 32
start 0
join $(joins) via 0
settle
delay 0ms 0ms
$(puts)
delay 10ms 50ms
$1
wait $2
entries
loss 0
delay 10ms 50ms
settle
SCRIPT

  [ "$(grep -c '] settled after' out)" = 2 ]
  [ "$(grep -c 'ENTRIES' out)" = 0 ]

  # 20,000 copies are wanted.
  [ "$(awk '$2 == "=" { copies += NF - 4 } END { print copies }' out)" -le 40000 ]
}

weather 'loss 80' 2m
weather 'delay 0ms 3s' 1m
