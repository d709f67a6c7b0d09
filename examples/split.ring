# A cut in the network leaves two rings, which become one again when it heals.
bits 6
start 8
join 14 21 32 42 56 via 8
settle
partition 32 42 56
wait 30s
check
lookup 40 from 14
heal
settle
lookup 40 from 14
