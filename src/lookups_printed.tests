// What whole scripts print of lookups, and of the crashes that cut them short.
import server/scenarios { run_command }
import ./main { with_tool }
import ./transcripts { expect_printed, instant_ring }

test "a lone node answers for itself, and one that's cut off never settles" with scenarios {
  input = "start 1\nlookup 1 from 1\nlookup 2 from 1\npartition 2\njoin 2 via 1\nsettle 3s\nshow"
  with_tool(() => {
    stdout = run_command("", input: input).stdout
    expect stdout.contains("1 names itself, as the key is its own identifier\n")
    expect stdout.contains("1 names itself, as it's in touch with no other node\n")
    expect stdout.contains("[3.000s] not settled after 3s: the ring of 2 nodes is BROKEN")
    expect stdout.ends_with("  GAP: 2 is still joining, and has no successor\n")
    expect stdout.contains("  1     alone    -            -           +1:1\n")
    expect stdout.contains("  2     joining  -            -           +1:-\n")
  })
}

test "a lookup that nobody can help with says so at each attempt" with scenarios {
  with_tool(() => {
    stdout = run_command("", input: "start 1\nloss 100%\njoin 2 via 1\nlookup 9 from 2").stdout
    expect stdout.count("2 is stuck") == 4 and stdout.contains("begins attempt 4")
    expect stdout.contains("+75000ms  FAILED: no attempt got an answer\n")
    expect stdout.contains("GAP: 2 is still joining")
  })
}

test "a node isn't a ring of one while a newcomer is in touch with it" with scenarios {
  script = """
    delay 20ms 20ms
    start 10
    join 60 120 160 200 via 10
    settle
    crash 60 120 160
    wait 1500ms
    join 250 via 200
    wait 1s
    crash 200
    wait 2300ms
    lookup 100 from 10
    """
  with_tool(() => {
    stdout = run_command("", input: script).stdout
    expect not stdout.contains("10 names itself")
    expect stdout.contains("owner 250 after 0 hops: right\n")
  })
}

test "a crash can strike in the middle of a lookup" with scenarios {
  ring = "start 10\njoin 20 30 via 10\nsettle\nduplicate 50%\ndelay 20ms 20ms\n"
  with_tool(() => {
    stdout = run_command("", input: ring + "crash 10 in 30ms\nlookup 25 from 10").stdout
    expect stdout.contains("+20ms  20 names its successor 30, as 25 is in (20, 30]\n")
    expect stdout.contains("+30ms  FAILED: the node that asked has crashed\n")
  })
}

test "nodes that are due to crash together do, though the first ends a lookup" with scenarios {
  script = """
    put 100 ann from 60
    delay 20ms 20ms
    crash 10 120 in 10ms
    lookup 130 from 10
    entries
    """
  printed = """
    [30.100s] put 100 ann from 60
          +0ms  60 names its successor 120, as 100 is in (60, 120]
          +0ms  owner 120 after 0 hops: right
          +0ms  stored on 120 200
    [30.100s] delay 20ms 20ms
    [30.100s] crash 10 120 in 10ms
    [30.100s] lookup 130 from 10
          +0ms  10 -> 120 by successor #2, distance to the key 120 -> 10
         +10ms  FAILED: the node that asked has crashed
    [30.110s] entries
      100 = ann, on 200
    [30.110s] end: the ring of 2 nodes is BROKEN, with 2 successor lists and 14 shortcuts to repair
      GAP: 60 points to 120, which has crashed
      GAP: 200 points to 10, which has crashed
      ENTRIES: 1 to repair, 0 lost
    """
  expect_printed(script, printed, instant_ring(), exit_code: 1)
}
