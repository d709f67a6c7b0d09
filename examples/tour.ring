# The ring from the Chord paper, on a circle of 64 identifiers.
bits 6
start 8
join 1 14 21 32 38 42 48 51 56 via 8
settle
show
lookup 54 from 8
lookup 10 from 38   # This one crosses zero.

# Two neighbors crash. A lookup steps round them, and the ring closes.
crash 38 42
check
lookup 54 from 8
settle
lookup 40 from 1

# A newcomer takes over some keys, though a fifth of all messages are lost.
loss 20%
join 41 via 14
lookup 40 from 1    # The ring hasn't heard of it yet.
settle
lookup 40 from 1
