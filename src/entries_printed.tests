// What whole scripts print of puts, gets and the repair of entries.
import server/scenarios
import ./transcripts { expect_printed, instant_ring }

test "entries are put, replaced and got" with scenarios {
  script = """
    put 250 bob from 60
    put 100 ann from 10
    put 100 cy from 60
    get 100 from 200
    get 101 from 60
    entries
    """
  printed = """
    [30.100s] put 250 bob from 60
          +0ms  60 -> 200 by successor #2, distance to the key 190 -> 50
          +0ms  200 names its successor 10, as 250 is in (200, 10]
          +0ms  owner 10 after 1 hop: right
          +0ms  stored on 10 60
    [30.100s] put 100 ann from 10
          +0ms  10 -> 60 by successor #1, distance to the key 90 -> 40
          +0ms  60 names its successor 120, as 100 is in (60, 120]
          +0ms  owner 120 after 1 hop: right
          +0ms  stored on 120 200
    [30.100s] put 100 cy from 60
          +0ms  60 names its successor 120, as 100 is in (60, 120]
          +0ms  owner 120 after 0 hops: right
          +0ms  stored on 120 200
    [30.100s] get 100 from 200
          +0ms  200 -> 60 by successor #2, distance to the key 156 -> 40
          +0ms  60 names its successor 120, as 100 is in (60, 120]
          +0ms  owner 120 after 1 hop: right
          +0ms  120 has cy: right
    [30.100s] get 101 from 60
          +0ms  60 names its successor 120, as 101 is in (60, 120]
          +0ms  owner 120 after 0 hops: right
          +0ms  120 has no entry: right
    [30.100s] entries
      100 = cy, on 120 200
      250 = bob, on 10 60
    [30.100s] end: the ring of 4 nodes is correct
    """
  expect_printed(script, printed, instant_ring())
}

test "a node needs no network to reach itself, and comes back empty" with scenarios {
  script = """
    loss 100%
    start 10
    entries
    put 5 ann from 10
    get 5 from 10
    wait 30s
    check
    crash 10
    start 10
    wait 30s
    entries
    """
  printed = """
    [0.000s] loss 100%
    [0.000s] start 10
    [0.000s] entries
    [0.000s] put 5 ann from 10
          +0ms  10 names itself, as it's in touch with no other node
          +0ms  owner 10 after 0 hops: right
          +0ms  stored on 10
    [0.000s] get 5 from 10
          +0ms  10 names itself, as it's in touch with no other node
          +0ms  owner 10 after 0 hops: right
          +0ms  10 has ann: right
    [30.000s] check: the ring of 1 node is correct
    [30.000s] crash 10
    [30.000s] start 10
    [60.000s] entries
      5 = ann, LOST
    [60.000s] end: the ring of 1 node is correct
      ENTRIES: 0 to repair, 1 lost
    """
  expect_printed(script, printed)
}

test "a silent successor is left out of a put, and replaced" with scenarios {
  script = """
    crash 200
    put 100 ann from 60
    entries
    wait 30s
    entries
    """
  printed = """
    [30.100s] crash 200
    [30.100s] put 100 ann from 60
          +0ms  60 names its successor 120, as 100 is in (60, 120]
          +0ms  owner 120 after 0 hops: right
       +1200ms  stored on 120
    [31.300s] entries
      100 = ann, on 120
    [61.300s] entries
      100 = ann, on 120 10
    [61.300s] end: the ring of 3 nodes is correct
    """
  expect_printed(script, printed, instant_ring())
}

test "a get outlasts a crashed owner, whose copy is replaced" with scenarios {
  script = """
    put 100 ann from 60
    crash 120
    check
    get 100 from 60
    wait 30s
    entries
    """
  printed = """
    [30.100s] put 100 ann from 60
          +0ms  60 names its successor 120, as 100 is in (60, 120]
          +0ms  owner 120 after 0 hops: right
          +0ms  stored on 120 200
    [30.100s] crash 120
    [30.100s] check: the ring of 3 nodes is BROKEN, with 3 successor lists and 8 shortcuts to repair
      GAP: 60 points to 120, which has crashed
      ENTRIES: 1 to repair, 0 lost
    [30.100s] get 100 from 60
          +0ms  60 names its successor 120, as 100 is in (60, 120]
          +0ms  owner 120 after 0 hops: WRONG, the first live node is 200
       +1200ms  60 hears nothing from 120, and looks the key up again
       +1200ms  60 names its successor 120, as 100 is in (60, 120]
       +1200ms  owner 120 after 0 hops: WRONG, the first live node is 200
       +2400ms  60 hears nothing from 120, and looks the key up again
       +2400ms  60 names its successor 200, as 100 is in (60, 200]
       +2400ms  owner 200 after 0 hops: right
       +2400ms  200 has ann: right
    [62.500s] entries
      100 = ann, on 200 10
    [62.500s] end: the ring of 3 nodes is correct
    """
  expect_printed(script, printed, instant_ring())
}

test "a newcomer receives what it should hold, and a surplus copy goes" with scenarios {
  script = """
    put 100 ann from 60
    join 110 via 10
    wait 30s
    entries
    get 100 from 60
    settle
    """
  printed = """
    [30.100s] put 100 ann from 60
          +0ms  60 names its successor 120, as 100 is in (60, 120]
          +0ms  owner 120 after 0 hops: right
          +0ms  stored on 120 200 10
    [30.100s] join 110 via 10
    [60.100s] entries
      100 = ann, on 110 120 200
    [60.100s] get 100 from 60
          +0ms  60 names its successor 110, as 100 is in (60, 110]
          +0ms  owner 110 after 0 hops: right
          +0ms  110 has ann: right
    [60.100s] settled after 0s: the ring of 5 nodes is correct
    """
  expect_printed(script, printed, instant_ring("copies 3\nsuccessors 2"))
}

test "an entry is lost with both its holders" with scenarios {
  script = """
    put 100 ann from 60
    put 250 bob from 200
    crash 120 200
    wait 30s
    entries
    get 100 from 60
    settle
    """
  printed = """
    [30.100s] put 100 ann from 60
          +0ms  60 names its successor 120, as 100 is in (60, 120]
          +0ms  owner 120 after 0 hops: right
          +0ms  stored on 120 200
    [30.100s] put 250 bob from 200
          +0ms  200 names its successor 10, as 250 is in (200, 10]
          +0ms  owner 10 after 0 hops: right
          +0ms  stored on 10 60
    [30.100s] crash 120 200
    [60.100s] entries
      100 = ann, LOST
      250 = bob, on 10 60
    [60.100s] get 100 from 60
          +0ms  60 names its successor 10, as 100 is in (60, 10]
          +0ms  owner 10 after 0 hops: right
          +0ms  10 has no entry: WRONG, the latest is ann
    [60.100s] settled after 0s: the ring of 2 nodes is correct
      ENTRIES: 0 to repair, 1 lost
    """
  expect_printed(script, printed, instant_ring())
}

test "the later put wins when a split heals" with scenarios {
  script = """
    partition 10 60
    wait 30s
    put 100 ann from 200
    put 100 bob from 60
    entries
    get 100 from 200
    heal
    wait 60s
    entries
    get 100 from 60
    """
  printed = """
    [30.100s] partition 10 60
    [60.100s] put 100 ann from 200
          +0ms  200 names its successor 120, as 100 is in (200, 120]
          +0ms  owner 120 after 0 hops: right
          +0ms  stored on 120 200
    [60.100s] put 100 bob from 60
          +0ms  60 names its successor 10, as 100 is in (60, 10]
          +0ms  owner 10 after 0 hops: WRONG, the first live node is 120
          +0ms  stored on 10 60
    [60.100s] entries
      100 = bob, on 10 60, older on 120 200
    [60.100s] get 100 from 200
          +0ms  200 names its successor 120, as 100 is in (200, 120]
          +0ms  owner 120 after 0 hops: right
          +0ms  120 has ann: WRONG, the latest is bob
    [60.100s] heal
    [120.100s] entries
      100 = bob, on 120 200
    [120.100s] get 100 from 60
          +0ms  60 names its successor 120, as 100 is in (60, 120]
          +0ms  owner 120 after 0 hops: right
          +0ms  120 has bob: right
    [120.100s] end: the ring of 4 nodes is correct
    """
  expect_printed(script, printed, instant_ring())
}

test "entries are on just their holders again after a spell of heavy loss" with scenarios {
  script = """
    put 100 ann from 60
    put 50 bob from 10
    put 250 cy from 200
    loss 80
    wait 2m
    loss 0
    wait 2m
    entries
    """
  printed = """
    [30.100s] put 100 ann from 60
          +0ms  60 names its successor 120, as 100 is in (60, 120]
          +0ms  owner 120 after 0 hops: right
          +0ms  stored on 120 200
    [30.100s] put 50 bob from 10
          +0ms  10 names its successor 60, as 50 is in (10, 60]
          +0ms  owner 60 after 0 hops: right
          +0ms  stored on 60 120
    [30.100s] put 250 cy from 200
          +0ms  200 names its successor 10, as 250 is in (200, 10]
          +0ms  owner 10 after 0 hops: right
          +0ms  stored on 10 60
    [30.100s] loss 80%
    [150.100s] loss 0%
    [270.100s] entries
      50 = bob, on 60 120
      100 = ann, on 120 200
      250 = cy, on 10 60
    [270.100s] end: the ring of 4 nodes is correct
    """
  expect_printed(script, printed, instant_ring())
}

test "a put that fails can still replace the value" with scenarios {
  script = """
    put 100 ann from 60
    delay 20ms 20ms
    crash 60 in 5ms
    put 100 bob from 60
    wait 30s
    entries
    """
  printed = """
    [30.100s] put 100 ann from 60
          +0ms  60 names its successor 120, as 100 is in (60, 120]
          +0ms  owner 120 after 0 hops: right
          +0ms  stored on 120 200
    [30.100s] delay 20ms 20ms
    [30.100s] crash 60 in 5ms
    [30.100s] put 100 bob from 60
          +0ms  60 names its successor 120, as 100 is in (60, 120]
          +0ms  owner 120 after 0 hops: right
          +5ms  FAILED: the node that asked has crashed
    [60.105s] entries
      100 = bob, on 120 200
    [60.105s] end: the ring of 3 nodes is correct
    """
  expect_printed(script, printed, instant_ring())
}
