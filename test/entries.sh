#!/bin/sh
# Puts 10,000 entries on one node, and grows the ring to 1,000. Then comes a storm, a split with puts
# on both sides, and the crash of every second node. No entry may be lost, and each time all have to
# reach their holders, and every get has to be right.
set -eu

# Prints the nodes with the given numbers, as `seq` takes them. They're in ascending order.
nodes() { seq "$@" | awk '{ printf "%d ", $1 * 1000 }'; }

# Gives a command for each of the first so many keys, in no simulated time.
for_keys() {
  echo "delay 0ms 0ms"
  seq "$1" | awk -v command="$2" '{ printf command "\n", $1 * 7919 % 1000003 }'
  echo "delay 10ms 50ms"
}

cat > script <<SCRIPT
bits 20
start 1000
$(for_keys 10000 'put %d first from 1000')
join $(nodes 2 1000) via 1000
settle
loss 60%
wait 20s
loss 0%
partition $(nodes 1 500)
wait 40s
$(for_keys 2000 'put %d second from 900000')
$(for_keys 1000 'put %d third from 1000')
heal
settle
$(for_keys 10000 'get %d from 501000')
crash $(nodes 2 2 1000)
settle
$(for_keys 10000 'get %d from 501000')
entries
check
SCRIPT

"$PROGRAM" script > out
[ "$(grep -c '] settled after' out)" = 3 ]
[ "$(grep -c 'ENTRIES' out)" = 0 ]
[ "$(grep -c 'has first: right' out)" = 16000 ]
[ "$(grep -c 'has second: right' out)" = 2000 ]
[ "$(grep -c 'has third: right' out)" = 2000 ]
[ "$(grep -cE '^  [0-9]+ = [a-z]+, on [0-9]+ [0-9]+$' out)" = 10000 ]
