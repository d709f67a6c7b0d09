#!/bin/sh
# Runs 1,000 nodes on the largest circle through a mass join, a storm and a mass crash. Each time,
# the ring has to settle, and lookups have to be right and short.
set -eu

# Prints the scattered 64-bit identifiers with the given numbers, which are all different.
ids() {
  seq "$1" "$2" | awk '{ printf "%d%09d%09d ", $1 * 7 % 17 + 1, $1 * $1 * 7919 % 999999937, $1 }'
}

lookups() {
  for key in 0 18446744073709551615 $(ids 2001 2048); do echo "lookup $key from $(ids 1 1)"; done
}

cat > script <<SCRIPT
bits 64
start $(ids 1 1)
join $(ids 2 1000) via $(ids 1 1)
settle
$(lookups)
loss 60%
wait 20s
loss 0%
settle
$(lookups)
crash $(ids 501 1000)
settle
$(lookups)
SCRIPT

"$PROGRAM" script > out
[ "$(grep -c '] settled after' out)" = 3 ]
[ "$(grep -cE 'after ([0-9]|10) hops?: right' out)" = 150 ]
