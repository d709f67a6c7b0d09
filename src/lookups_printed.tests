// What whole scripts print of lookups, and of the crashes that cut them short.
import server/scenarios { run_command }
import ./main { with_tool }
import ./transcripts { expect_printed, instant_ring }

test "a lone node answers for itself, and one that's cut off never settles" with scenarios {
  input = "start 1\nlookup 1 from 1\nlookup 2 from 1\npartition 2\njoin 2 via 1\nsettle 3s\nshow"
  with_tool(() => {
    stdout = run_command("", input: input).stdout
    expect stdout.contains("1 names itself, as the key is its own identifier\n")
    expect stdout.contains("1 names itself, as it's in touch with no other node\n")
    expect stdout.contains("[3.000s] not settled after 3s: the ring of 2 nodes is BROKEN")
    expect stdout.ends_with("  GAP: 2 is still joining, and has no successor\n")
    expect stdout.contains("  1     alone    -            -           +1:1\n")
    expect stdout.contains("  2     joining  -            -           +1:-\n")
  })
}

test "a lookup that nobody can help with says so at each attempt" with scenarios {
  with_tool(() => {
    stdout = run_command("", input: "start 1\nloss 100%\njoin 2 via 1\nlookup 9 from 2").stdout
    expect stdout.count("2 is stuck") == 4 and stdout.contains("begins attempt 4")
    expect stdout.contains("+75000ms  FAILED: no attempt got an answer\n")
    expect stdout.contains("GAP: 2 is still joining")
  })
}

test "a node isn't a ring of one while a newcomer is in touch with it" with scenarios {
  script = """
    delay 20ms 20ms
    start 10
    join 60 120 160 200 via 10
    settle
    crash 60 120 160
    wait 1500ms
    join 250 via 200
    wait 1s
    crash 200
    wait 2300ms
    lookup 100 from 10
    """
  with_tool(() => {
    stdout = run_command("", input: script).stdout
    expect not stdout.contains("10 names itself")
    expect stdout.contains("owner 250 after 0 hops: right\n")
  })
}

test "a crash can strike in the middle of a lookup" with scenarios {
  ring = "start 10\njoin 20 30 via 10\nsettle\nduplicate 50%\ndelay 20ms 20ms\n"
  with_tool(() => {
    stdout = run_command("", input: ring + "crash 10 in 30ms\nlookup 25 from 10").stdout
    expect stdout.contains("+20ms  20 names its successor 30, as 25 is in (20, 30]\n")
    expect stdout.contains("+30ms  FAILED: the node that asked has crashed\n")
  })
}

test "nodes that are due to crash together do, though the first ends a lookup" with scenarios {
  script = """
    put 100 ann from 60
    delay 20ms 20ms
    crash 10 120 in 10ms
    lookup 130 from 10
    entries
    """
  printed = """
    [30.100s] put 100 ann from 60
          +0ms  60 names its successor 120, as 100 is in (60, 120]
          +0ms  owner 120 after 0 hops: right
          +0ms  stored on 120 200
    [30.100s] delay 20ms 20ms
    [30.100s] crash 10 120 in 10ms
    [30.100s] lookup 130 from 10
          +0ms  10 -> 120 by successor #2, distance to the key 120 -> 10
         +10ms  FAILED: the node that asked has crashed
    [30.110s] entries
      100 = ann, on 200
    [30.110s] end: the ring of 2 nodes is BROKEN, with 2 successor lists and 14 shortcuts to repair
      GAP: 60 points to 120, which has crashed
      GAP: 200 points to 10, which has crashed
      ENTRIES: 1 to repair, 0 lost
    """
  expect_printed(script, printed, instant_ring(), exit_code: 1)
}

test "a lookup takes a shortcut, and steps round a crashed node across zero" with scenarios {
  script = """
    bits 6
    delay 20ms 20ms
    start 8
    join 1 14 21 32 38 42 48 51 56 via 8
    wait 30100ms
    lookup 54 from 8
    crash 1
    lookup 10 from 48
    wait 30s
    """
  printed = """
    [0.000s] delay 20ms 20ms
    [0.000s] start 8
    [0.000s] join 1 14 21 32 38 42 48 51 56 via 8
    [30.100s] lookup 54 from 8
          +0ms  8 -> 42 by shortcut +32, distance to the key 46 -> 12
         +20ms  42 -> 51 by successor #2, distance to the key 12 -> 3
         +40ms  51 names its successor 56, as 54 is in (51, 56]
         +60ms  owner 56 after 2 hops: right
    [30.160s] crash 1
    [30.160s] lookup 10 from 48
          +0ms  48 -> 1 by successor #3, distance to the key 26 -> 9
       +1200ms  48 hears nothing from 1, and looks for another way
       +1200ms  48 -> 56 by successor #2, distance to the key 26 -> 18
       +1220ms  56 -> 8 by successor #2, distance to the key 18 -> 2
       +1240ms  8 names its successor 14, as 10 is in (8, 14]
       +1260ms  owner 14 after 2 hops: right
    [61.420s] end: the ring of 9 nodes is correct
    """
  expect_printed(script, printed)
}

test "a joiner whose contact has crashed is stuck at every attempt" with scenarios {
  script = """
    join 90 via 120
    crash 120
    lookup 100 from 90
    """
  printed = """
    [30.100s] join 90 via 120
    [30.100s] crash 120
    [30.100s] lookup 100 from 90
          +0ms  90 is stuck, as it has no answering peer to name or to ask
       +5000ms  90 has had no answer, and begins attempt 2
       +5000ms  90 is stuck, as it has no answering peer to name or to ask
      +15000ms  90 has had no answer, and begins attempt 3
      +15000ms  90 is stuck, as it has no answering peer to name or to ask
      +35000ms  90 has had no answer, and begins attempt 4
      +35000ms  90 is stuck, as it has no answering peer to name or to ask
      +75000ms  FAILED: no attempt got an answer
    [105.100s] end: the ring of 4 nodes is BROKEN, with 4 successor lists and 15 shortcuts to repair
      GAP: 60 points to 200, skipping 90
      GAP: 90 is still joining, and has no successor
    """
  expect_printed(script, printed, instant_ring(), exit_code: 1)
}
