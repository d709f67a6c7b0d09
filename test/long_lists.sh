#!/bin/sh
# A long run of neighbors crashes, and a node that starts just before them closes the ring at once.
# The ring is then correct, though long lists go on naming the dead for minutes. A lookup that tried
# each of those in turn would take minutes too.
set -eu

# Takes the number of nodes, and the first and the last to crash.
look_past_the_dead() {
  "$PROGRAM" > out <<SCRIPT
bits 9
successors $1
delay 1ms 1ms
start 0
join $(seq -s ' ' $(($1 - 1)) -1 1) via 0
wait $1s
crash $(seq -s ' ' "$2" "$3")
start $2
wait 2s
check
lookup $(($3 + 1)) from 0
SCRIPT

  grep -q 'check: the ring of .* is correct, with .* successor lists' out
  grep -q "owner $(($3 + 1)) after .*: right" out
  [ "$(grep -c 'still on its way' out)" = 0 ]  # It took no longer than its four attempts.
}

look_past_the_dead 200 100 180
look_past_the_dead 400 99 398
look_past_the_dead 400 199 398
