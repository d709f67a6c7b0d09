// What whole scripts print of leaves.
import server/scenarios
import ./transcripts { expect_printed, instant_ring }

test "a node leaves, and its predecessor moves on at once" with scenarios {
  script = """
    leave 120
    wait 100ms
    lookup 100 from 60
    wait 30s
    """
  printed = """
    [30.100s] leave 120
          +0ms  120 has left
    [30.200s] lookup 100 from 60
          +0ms  60 names its successor 200, as 100 is in (60, 200]
          +0ms  owner 200 after 0 hops: right
    [60.200s] end: the ring of 3 nodes is correct
    """
  expect_printed(script, printed, instant_ring())
}

test "a leave closes the ring across zero, with lists of one" with scenarios {
  script = """
    leave 10
    wait 100ms
    lookup 5 from 200
    wait 30s
    """
  printed = """
    [30.100s] leave 10
          +0ms  10 has left
    [30.200s] lookup 5 from 200
          +0ms  200 names its successor 60, as 5 is in (200, 60]
          +0ms  owner 60 after 0 hops: right
    [60.200s] end: the ring of 3 nodes is correct
    """
  expect_printed(script, printed, instant_ring("successors 1"))
}

test "the last two nodes can leave" with scenarios {
  script = """
    leave 60
    wait 30s
    check
    leave 10
    """
  printed = """
    [30.100s] leave 60
          +0ms  60 has left
    [60.100s] check: the ring of 1 node is correct
    [60.100s] leave 10
          +0ms  10 has left
    [60.100s] end: no nodes are running
    """
  expect_printed(script, printed, instant_ring(joiners: "60"))
}

test "a node that has left can't leave again" with scenarios {
  script = """
    leave 120
    leave 120
    """
  printed = """
    [30.100s] leave 120
          +0ms  120 has left
    """
  stderr = "ring: line 6: node 120 isn't running\n"
  expect_printed(script, printed, instant_ring(), exit_code: 2, stderr: stderr)
}

test "a leave reaches a predecessor whose farewell from an earlier life has just come"
    with scenarios {
  script = """
    delay 20s 20s
    leave 60
    delay 20ms 20ms
    join 60 via 10
    wait 20s
    delay 0ms 0ms
    check
    leave 120
    wait 500ms
    lookup 100 from 60
    wait 30s
    """
  printed = """
    [30.100s] delay 20s 20s
    [30.100s] leave 60
       +1200ms  60 has left
    [31.300s] delay 20ms 20ms
    [31.300s] join 60 via 10
    [51.300s] delay 0s 0s
    [51.300s] check: the ring of 4 nodes is correct
    [51.300s] leave 120
          +0ms  120 has left
    [51.800s] lookup 100 from 60
          +0ms  60 names its successor 200, as 100 is in (60, 200]
          +0ms  owner 200 after 0 hops: right
    [81.800s] end: the ring of 3 nodes is correct
    """
  expect_printed(script, printed, instant_ring())
}

test "a leave keeps the only copies of its entries" with scenarios {
  script = """
    put 100 ann from 60
    put 110 bob from 60
    leave 120
    wait 100ms
    get 100 from 60
    wait 30s
    entries
    """
  printed = """
    [30.100s] put 100 ann from 60
          +0ms  60 names its successor 120, as 100 is in (60, 120]
          +0ms  owner 120 after 0 hops: right
          +0ms  stored on 120
    [30.100s] put 110 bob from 60
          +0ms  60 names its successor 120, as 110 is in (60, 120]
          +0ms  owner 120 after 0 hops: right
          +0ms  stored on 120
    [30.100s] leave 120
          +0ms  120 has left, handing on 2 entries
    [30.200s] get 100 from 60
          +0ms  60 names its successor 200, as 100 is in (60, 200]
          +0ms  owner 200 after 0 hops: right
          +0ms  200 has ann: right
    [60.200s] entries
      100 = ann, on 200
      110 = bob, on 200
    [60.200s] end: the ring of 3 nodes is correct
    """
  expect_printed(script, printed, instant_ring("copies 1"))
}

test "a leave hands on its copies too, and repair puts them in place" with scenarios {
  script = """
    put 100 ann from 60
    put 50 bob from 10
    leave 120
    wait 30s
    entries
    """
  printed = """
    [30.100s] put 100 ann from 60
          +0ms  60 names its successor 120, as 100 is in (60, 120]
          +0ms  owner 120 after 0 hops: right
          +0ms  stored on 120 200
    [30.100s] put 50 bob from 10
          +0ms  10 names its successor 60, as 50 is in (10, 60]
          +0ms  owner 60 after 0 hops: right
          +0ms  stored on 60 120
    [30.100s] leave 120
          +0ms  120 has left, handing on 2 entries
    [60.100s] entries
      50 = bob, on 60 200
      100 = ann, on 200 10
    [60.100s] end: the ring of 3 nodes is correct
    """
  expect_printed(script, printed, instant_ring())
}

test "leaves keep every copy when there are more than a list is long" with scenarios {
  script = """
    put 100 ann from 90
    leave 120
    wait 500ms
    leave 160
    wait 30s
    entries
    """
  printed = """
    [30.100s] put 100 ann from 90
          +0ms  90 names its successor 120, as 100 is in (90, 120]
          +0ms  owner 120 after 0 hops: right
          +0ms  stored on 120 160 200 10
    [30.100s] leave 120
          +0ms  120 has left, handing on 1 entry
    [30.600s] leave 160
          +0ms  160 has left, handing on 1 entry
    [60.600s] entries
      100 = ann, on 200 10 40 60
    [60.600s] end: the ring of 5 nodes is correct
    """
  expect_printed(
    script,
    printed,
    instant_ring("successors 3\ncopies 4", joiners: "40 60 90 120 160 200"),
  )
}

test "a node that has left joins again, and gets its entry back" with scenarios {
  script = """
    put 100 ann from 60
    leave 120
    wait 30s
    entries
    join 120 via 10
    wait 30s
    entries
    """
  printed = """
    [30.100s] put 100 ann from 60
          +0ms  60 names its successor 120, as 100 is in (60, 120]
          +0ms  owner 120 after 0 hops: right
          +0ms  stored on 120
    [30.100s] leave 120
          +0ms  120 has left, handing on 1 entry
    [60.100s] entries
      100 = ann, on 200
    [60.100s] join 120 via 10
    [90.100s] entries
      100 = ann, on 120
    [90.100s] end: the ring of 4 nodes is correct
    """
  expect_printed(script, printed, instant_ring("copies 1"))
}

test "a get that was right stays right after a leave, though the latest put is lost"
    with scenarios {
  script = """
    put 100 ann from 60
    partition 120
    wait 30s
    put 100 bob from 60
    put 100 ann from 60
    join 110 via 10
    wait 30s
    crash 110
    heal
    wait 1m
    get 100 from 60
    leave 120
    wait 500ms
    get 100 from 60
    wait 30s
    entries
    """
  printed = """
    [30.100s] put 100 ann from 60
          +0ms  60 names its successor 120, as 100 is in (60, 120]
          +0ms  owner 120 after 0 hops: right
          +0ms  stored on 120
    [30.100s] partition 120
    [60.100s] put 100 bob from 60
          +0ms  60 names its successor 200, as 100 is in (60, 200]
          +0ms  owner 200 after 0 hops: WRONG, the first live node is 120
          +0ms  stored on 200
    [60.100s] put 100 ann from 60
          +0ms  60 names its successor 200, as 100 is in (60, 200]
          +0ms  owner 200 after 0 hops: WRONG, the first live node is 120
          +0ms  stored on 200
    [60.100s] join 110 via 10
    [90.100s] crash 110
    [90.100s] heal
    [150.100s] get 100 from 60
          +0ms  60 names its successor 120, as 100 is in (60, 120]
          +0ms  owner 120 after 0 hops: right
          +0ms  120 has ann: right
    [150.100s] leave 120
          +0ms  120 has left, handing on 1 entry
    [150.600s] get 100 from 60
          +0ms  60 names its successor 200, as 100 is in (60, 200]
          +0ms  owner 200 after 0 hops: right
          +0ms  200 has ann: right
    [180.600s] entries
      100 = ann, LOST, older on 200
    [180.600s] end: the ring of 3 nodes is correct
      ENTRIES: 0 to repair, 1 lost
    """
  expect_printed(script, printed, instant_ring("copies 1"))
}

test "a leave hands on the older value of a lost entry, until a put replaces it" with scenarios {
  script = """
    put 100 ann from 60
    partition 120
    wait 30s
    put 100 bob from 60
    join 110 via 10
    wait 30s
    crash 110
    heal
    wait 1m
    entries
    leave 120
    wait 30s
    entries
    put 100 cy from 60
    wait 30s
    entries
    """
  printed = """
    [30.100s] put 100 ann from 60
          +0ms  60 names its successor 120, as 100 is in (60, 120]
          +0ms  owner 120 after 0 hops: right
          +0ms  stored on 120
    [30.100s] partition 120
    [60.100s] put 100 bob from 60
          +0ms  60 names its successor 200, as 100 is in (60, 200]
          +0ms  owner 200 after 0 hops: WRONG, the first live node is 120
          +0ms  stored on 200
    [60.100s] join 110 via 10
    [90.100s] crash 110
    [90.100s] heal
    [150.100s] entries
      100 = bob, LOST, older on 120
    [150.100s] leave 120
          +0ms  120 has left, handing on 1 entry
    [180.100s] entries
      100 = bob, LOST, older on 200
    [180.100s] put 100 cy from 60
          +0ms  60 names its successor 200, as 100 is in (60, 200]
          +0ms  owner 200 after 0 hops: right
          +0ms  stored on 200
    [210.100s] entries
      100 = cy, on 200
    [210.100s] end: the ring of 3 nodes is correct
    """
  expect_printed(script, printed, instant_ring("copies 1"))
}

test "a leave fails as usual with more copies than any list could hold" with scenarios {
  script = """
    successors 99999999999999999
    copies 99999999999999999
    start 10
    put 1 a from 10
    leave 10
    """
  printed = """
    [0.000s] start 10
    [0.000s] put 1 a from 10
          +0ms  10 names itself, as it's in touch with no other node
          +0ms  owner 10 after 0 hops: right
          +0ms  stored on 10
    [0.000s] leave 10
          +0ms  FAILED: 10 stays, as its entries need 99,999,999,999,999,999 other nodes, and it found 0
    [0.000s] end: the ring of 1 node is correct, with 8 shortcuts to repair
    """
  expect_printed(script, printed)
}

test "a leave fails if its silent predecessor is needed as an heir" with scenarios {
  script = """
    put 100 ann from 60
    partition 60
    leave 120
    heal
    wait 30s
    entries
    """
  printed = """
    [30.100s] put 100 ann from 60
          +0ms  60 names its successor 120, as 100 is in (60, 120]
          +0ms  owner 120 after 0 hops: right
          +0ms  stored on 120 10
    [30.100s] partition 60
    [30.100s] leave 120
       +1200ms  FAILED: 120 stays, as its entries need 2 other nodes, and it found 1
    [31.300s] heal
    [61.300s] entries
      100 = ann, on 120 10
    [61.300s] end: the ring of 3 nodes is correct
    """
  expect_printed(script, printed, instant_ring(joiners: "60 120"))
}
