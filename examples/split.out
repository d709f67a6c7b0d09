[0.000s] start 8
[0.000s] join 14 21 32 42 56 via 8
[6.000s] settled after 6s: the ring of 6 nodes is correct
[6.000s] partition 32 42 56
[36.000s] check: the ring of 6 nodes is BROKEN, with 6 successor lists and 19 shortcuts to repair
  SPLIT into 2 rings: (8 14 21) (32 42 56)
  GAP: 21 points to 8, skipping 32
  GAP: 56 points to 32, skipping 8
[36.000s] lookup 40 from 14
      +0ms  14 -> 21 by successor #1, distance to the key 26 -> 19
     +36ms  21 names its successor 8, as 40 is in (21, 8]
     +72ms  owner 8 after 1 hop: WRONG, the first live node is 42
[36.072s] heal
[43.072s] settled after 7s: the ring of 6 nodes is correct
[43.072s] lookup 40 from 14
      +0ms  14 -> 32 by successor #2, distance to the key 26 -> 8
     +34ms  32 names its successor 42, as 40 is in (32, 42]
     +49ms  owner 42 after 1 hop: right
[43.121s] end: the ring of 6 nodes is correct
