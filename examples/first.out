[0.000s] start 10
[0.000s] join 60 120 200 via 10
[4.000s] settled after 4s: the ring of 4 nodes is correct
[4.000s] lookup 190 from 10
      +0ms  10 -> 120 by successor #2, distance to the key 180 -> 70
     +38ms  120 names its successor 200, as 190 is in (120, 200]
     +73ms  owner 200 after 1 hop: right
[4.073s] put 100 ann from 60
      +0ms  60 names its successor 120, as 100 is in (60, 120]
      +0ms  owner 120 after 0 hops: right
     +94ms  stored on 120 200
[4.167s] crash 120
[4.167s] check: the ring of 3 nodes is BROKEN, with 3 successor lists and 8 shortcuts to repair
  GAP: 60 points to 120, which has crashed
  ENTRIES: 1 to repair, 0 lost
[9.167s] settled after 5s: the ring of 3 nodes is correct
[9.167s] get 100 from 60
      +0ms  60 names its successor 200, as 100 is in (60, 200]
      +0ms  owner 200 after 0 hops: right
     +79ms  200 has ann: right
[9.246s] leave 200
    +107ms  200 has left, handing on 1 entry
[10.353s] settled after 1s: the ring of 2 nodes is correct
