[0.000s] start 8
[0.000s] join 1 14 21 32 38 42 48 51 56 via 8
[7.000s] settled after 7s: the ring of 10 nodes is correct
[7.000s] show
  node  state   predecessor  successors  shortcuts
  1     linked  56           8 14 21     +1:8 +8:14 +16:21 +32:38
  8     linked  1            14 21 32    +1:14 +8:21 +16:32 +32:42
  14    linked  8            21 32 38    +1:21 +8:32 +32:48
  21    linked  14           32 38 42    +1:32 +16:38 +32:56
  32    linked  21           38 42 48    +1:38 +8:42 +16:48 +32:1
  38    linked  32           42 48 51    +1:42 +8:48 +16:56 +32:8
  42    linked  38           48 51 56    +1:48 +8:51 +16:1 +32:14
  48    linked  42           51 56 1     +1:51 +4:56 +16:1 +32:21
  51    linked  48           56 1 8      +1:56 +8:1 +16:8 +32:21
  56    linked  51           1 8 14      +1:1 +16:8 +32:32
[7.000s] lookup 54 from 8
      +0ms  8 -> 42 by shortcut +32, distance to the key 46 -> 12
     +23ms  42 -> 51 by successor #2, distance to the key 12 -> 3
     +41ms  51 names its successor 56, as 54 is in (51, 56]
     +72ms  owner 56 after 2 hops: right
[7.072s] lookup 10 from 38
      +0ms  38 -> 8 by shortcut +32, distance to the key 36 -> 2
     +13ms  8 names its successor 14, as 10 is in (8, 14]
     +56ms  owner 14 after 1 hop: right
[7.128s] crash 38 42
[7.128s] check: the ring of 8 nodes is BROKEN, with 3 successor lists and 7 shortcuts to repair
  GAP: 32 points to 38, which has crashed
[7.128s] lookup 54 from 8
      +0ms  8 -> 42 by shortcut +32, distance to the key 46 -> 12
   +1200ms  8 hears nothing from 42, and looks for another way
   +1200ms  8 -> 32 by successor #3, distance to the key 46 -> 22
   +1213ms  32 -> 48 by successor #3, distance to the key 22 -> 6
   +1231ms  48 -> 51 by successor #1, distance to the key 6 -> 3
   +1247ms  51 names its successor 56, as 54 is in (51, 56]
   +1259ms  owner 56 after 3 hops: right
[13.387s] settled after 5s: the ring of 8 nodes is correct
[13.387s] lookup 40 from 1
      +0ms  1 -> 21 by successor #3, distance to the key 39 -> 19
     +10ms  21 -> 32 by successor #1, distance to the key 19 -> 8
     +35ms  32 names its successor 48, as 40 is in (32, 48]
     +53ms  owner 48 after 2 hops: right
[13.440s] loss 20%
[13.440s] join 41 via 14
[13.440s] lookup 40 from 1
      +0ms  1 -> 21 by successor #3, distance to the key 39 -> 19
     +41ms  21 -> 32 by successor #1, distance to the key 19 -> 8
     +69ms  32 names its successor 48, as 40 is in (32, 48]
    +118ms  owner 48 after 2 hops: WRONG, the first live node is 41
[17.558s] settled after 4s: the ring of 9 nodes is correct
[17.558s] lookup 40 from 1
      +0ms  1 -> 21 by successor #3, distance to the key 39 -> 19
     +45ms  21 -> 32 by successor #1, distance to the key 19 -> 8
     +84ms  32 names its successor 41, as 40 is in (32, 41]
    +116ms  owner 41 after 2 hops: right
[17.674s] end: the ring of 9 nodes is correct
