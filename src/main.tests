// These tests run the real main on a simulated machine.
import server/scenarios { CommandResult, run_command }
import ./transcripts { expect_printed, instant_ring, just_settled }

pub fn with_tool(scene: fn()) {
  scenarios.run(main, autostart: false, files: [("one", "start 5\n")], scene)
}

test "a script comes from a file or from standard input" with scenarios {
  with_tool(() => {
    stdout =
      "[0.000s] start 5\n[0.000s] end: the ring of 1 node is correct, with 8 shortcuts to repair\n"
    expect run_command("one") == CommandResult { stdout }
    expect run_command("", input: "start 5") == CommandResult { stdout }
    expect run_command("-", input: "")
      == CommandResult { stdout: "[0.000s] end: no nodes are running\n" }
    expect run_command("two")
      == CommandResult { exit_code: 2, stderr: "ring: \"two\": no such file or folder\n" }
  })
}

test "a ring that ends up broken is flagged, and the exit code is 1" with scenarios {
  with_tool(() => {
    result = run_command("", input: "start 1\nstart 2\nwait 1m")
    expect result.exit_code == 1
    expect result.stdout.contains("[60.000s] end: the ring of 2 nodes is BROKEN")
    expect result.stdout.contains("  SPLIT into 2 rings: (1) (2)\n")
  })
}

test "a script that can't be parsed isn't started" with scenarios {
  with_tool(() => {
    expect run_command("", input: "start 1\nwait")
      == CommandResult { exit_code: 2, stderr: "ring: line 2: expected: wait TIME\n" }
  })
}

test "a command that can't be carried out stops the script" with scenarios {
  (line, message) = each(
    ("crash 2", "node 2 isn't running"),
    ("leave 2", "node 2 isn't running"),
    ("join 3 via 2", "node 2 isn't running"),
    ("lookup 1 from 2", "node 2 isn't running"),
    ("put 1 ann from 2", "node 2 isn't running"),
    ("get 1 from 2", "node 2 isn't running"),
    ("join 1 via 1", "node 1 is already running"),
    ("wait 20000y", "the simulated clock ends after 10,000 years"),
  )
  with_tool(() => {
    expect run_command("", input: "start 1\n{line}\ncheck") == CommandResult {
      exit_code: 2,
      stdout: "[0.000s] start 1\n",
      stderr: "ring: line 2: {message}\n",
    }
  })
}

test "the seed decides the run" with scenarios {
  input = "start 1\nloss 20%\njoin 60 120 200 via 1\nsettle\nlookup 199 from 1\nshow"
  with_tool(() => {
    first = run_command("--seed 7", input: input)
    expect first.exit_code == 0
    expect run_command("--seed 7", input: input) == first
    expect run_command("--seed 8", input: input) != first
  })
}

const tour: [u8] = embed "../examples/tour.ring"
const tour_output: [u8] = embed "../examples/tour.out"
const split: [u8] = embed "../examples/split.ring"
const split_output: [u8] = embed "../examples/split.out"

test "the examples print what's kept beside them" with scenarios {
  with_tool(() => {
    expect run_command("", input: tour.utf8_lossy())
      == CommandResult { stdout: tour_output.utf8_lossy() }
    expect run_command("", input: split.utf8_lossy())
      == CommandResult { stdout: split_output.utf8_lossy() }
  })
}

test "a crash can strike in the middle of a lookup" with scenarios {
  ring = "start 10\njoin 20 30 via 10\nsettle\nduplicate 50%\ndelay 20ms 20ms\n"
  with_tool(() => {
    stdout = run_command("", input: ring + "crash 10 in 30ms\nlookup 25 from 10").stdout
    expect stdout.contains("+20ms  20 names its successor 30, as 25 is in (20, 30]\n")
    expect stdout.contains("+30ms  FAILED: the node that asked has crashed\n")
  })
}

test "a lookup that nobody can help with says so at each attempt" with scenarios {
  with_tool(() => {
    stdout = run_command("", input: "start 1\nloss 100%\njoin 2 via 1\nlookup 9 from 2").stdout
    expect stdout.count("2 is stuck") == 4 and stdout.contains("begins attempt 4")
    expect stdout.contains("+75000ms  FAILED: no attempt got an answer\n")
    expect stdout.contains("GAP: 2 is still joining")
  })
}

test "a lone node answers for itself, and one that's cut off never settles" with scenarios {
  input = "start 1\nlookup 1 from 1\nlookup 2 from 1\npartition 2\njoin 2 via 1\nsettle 3s\nshow"
  with_tool(() => {
    stdout = run_command("", input: input).stdout
    expect stdout.contains("1 names itself, as the key is its own identifier\n")
    expect stdout.contains("1 names itself, as it's in touch with no other node\n")
    expect stdout.contains("[3.000s] not settled after 3s: the ring of 2 nodes is BROKEN")
    expect stdout.ends_with("  GAP: 2 is still joining, and has no successor\n")
    expect stdout.contains("  1     alone    -            -           +1:1\n")
    expect stdout.contains("  2     joining  -            -           +1:-\n")
  })
}

test "settle outwaits a cut that has doomed a probe" with scenarios {
  script = "partition 120\nwait 1s\nheal\nsettle\nwait 250ms\nlookup 100 from 60"
  printed = """
    [5.000s] partition 120
    [6.000s] heal
    [9.000s] settled after 3s: the ring of 4 nodes is correct
    [9.250s] lookup 100 from 60
          +0ms  60 names its successor 120, as 100 is in (60, 120]
          +0ms  owner 120 after 0 hops: right
    [9.250s] end: the ring of 4 nodes is correct
    """
  expect_printed(script, printed, just_settled)
}

test "a ring isn't correct while a crashed newcomer's answer is on its way" with scenarios {
  script = "join 90 via 10\nwait 300ms\ncrash 90\ncheck\nlookup 80 from 10"
  printed = """
    [5.000s] join 90 via 10
    [5.300s] crash 90
    [5.300s] check: the ring of 4 nodes is BROKEN
      GAP: 60 is about to drop 120, which is its right successor
    [5.300s] lookup 80 from 10
          +0ms  10 -> 60 by successor #1, distance to the key 70 -> 20
         +20ms  60 names its successor 90, as 80 is in (60, 90]
         +40ms  owner 90 after 1 hop: WRONG, the first live node is 120
    [5.340s] end: the ring of 4 nodes is BROKEN, with 1 successor list to repair
      GAP: 60 points to 90, which has crashed
    """
  expect_printed(script, printed, just_settled, exit_code: 1)
}

test "a node that's already asking for another successor is flagged" with scenarios {
  script = "partition 120\nwait 1200ms\nheal\ncheck"
  printed = """
    [5.000s] partition 120
    [6.200s] heal
    [6.200s] check: the ring of 4 nodes is BROKEN, with 2 successor lists and 14 shortcuts to repair
      GAP: 60 is about to drop 120, which is its right successor
      GAP: 120 is about to drop 200, which is its right successor
    """
  expect_printed(script, printed, just_settled, exit_code: 1)
}

test "a script that ends with nodes about to drop their successors exits with 1" with scenarios {
  script = "loss 100%\nwait 1100ms\nloss 0%"
  printed = """
    [5.000s] loss 100%
    [6.100s] loss 0%
    [6.100s] end: the ring of 4 nodes is BROKEN
      GAP: 10 is about to drop 60, which is its right successor
      GAP: 60 is about to drop 120, which is its right successor
      GAP: 120 is about to drop 200, which is its right successor
      GAP: 200 is about to drop 10, which is its right successor
    """
  expect_printed(script, printed, just_settled, exit_code: 1)
}

test "a cut that's still set, or that the nodes will ride out, isn't flagged" with scenarios {
  script = "partition 120\ncheck\nwait 900ms\nheal\ncheck\nwait 350ms\nlookup 100 from 60"
  printed = """
    [5.000s] partition 120
    [5.000s] check: the ring of 4 nodes is correct
    [5.900s] heal
    [5.900s] check: the ring of 4 nodes is correct
    [6.250s] lookup 100 from 60
          +0ms  60 names its successor 120, as 100 is in (60, 120]
          +0ms  owner 120 after 0 hops: right
    [6.250s] end: the ring of 4 nodes is correct
    """
  expect_printed(script, printed, just_settled)
}

test "a ring with another gap has only that gap flagged" with scenarios {
  script = "partition 120\nwait 1s\nheal\ncrash 10\ncheck"
  printed = """
    [5.000s] partition 120
    [6.000s] heal
    [6.000s] crash 10
    [6.000s] check: the ring of 3 nodes is BROKEN, with 3 successor lists and 8 shortcuts to repair
      GAP: 200 points to 10, which has crashed
    """
  expect_printed(script, printed, just_settled, exit_code: 1)
}

test "a scheduled crash isn't flagged" with scenarios {
  script = "crash 120 in 100ms\ncheck"
  printed = """
    [5.000s] crash 120 in 100ms
    [5.000s] check: the ring of 4 nodes is correct
    """
  expect_printed(script, printed, just_settled)
}

test "delays of 600ms or more that are still to come aren't flagged" with scenarios {
  printed = """
    [5.000s] delay 5s 5s
    [5.000s] check: the ring of 4 nodes is correct
    """
  expect_printed("delay 5s 5s\ncheck", printed, just_settled)
}

test "checks change nothing that happens afterward" (seed: u64) with scenarios {
  commands = [
    "start 10\njoin 60 120 200 via 10\nsettle\nduplicate 20%\nloss 30%\ncrash 200 in 1500ms",
    "partition 120",
    "wait 1100ms",
    "heal",
    "lookup 100 from 10",
    "wait 3s",
    "lookup 190 from 60\nshow",
  ]

  with_tool(() => {
    plain = run_command("--seed {seed}", input: commands.join("\n"))
    checked = run_command("--seed {seed}", input: commands.join("\ncheck\n"))
    expect checked.stdout.count("] check: ") == 6 and checked.exit_code == plain.exit_code
    expect without_checks(checked.stdout) == without_checks(plain.stdout)
  })
}

fn without_checks(output: Str) -> List<Str> {
  output.lines()
    .filter(line => not ["] check: ", "GAP: ", "SPLIT "].any(mark => line.contains(mark)))
}

test "a node is flagged if a lookup could make it drop its successor" with scenarios {
  script = """
    successors 1
    delay 20ms 20ms
    start 100
    wait 920ms
    join 91 via 100
    wait 160ms
    join 29 via 100
    wait 910ms
    join 207 via 100
    wait 70ms
    join 62 via 100
    settle
    partition 29
    wait 1870ms
    heal
    check

    """
  checks = "wait 10ms\ncheck\n".repeat(60)
  with_tool(() => {
    left_alone = run_command("", input: script + checks).stdout
    expect left_alone.contains("GAP: 29 is about to drop 62")
    expect not left_alone.contains("GAP: 29 points to")

    disturbed = run_command("", input: script + "lookup 63 from 91\n" + checks).stdout
    expect disturbed.contains("GAP: 29 points to 91, skipping 62")
  })
}

test "a ring isn't called correct while two nodes have to win their successors back"
    with scenarios {
  script = """
    delay 150ms 150ms
    start 10
    join 60 120 200 via 10
    settle
    crash 10
    wait 2500ms
    crash 120
    wait 2500ms
    loss 100%
    wait 2270ms
    loss 0%
    check

    """
  with_tool(() => {
    stdout = run_command("", input: script + "wait 10ms\ncheck\n".repeat(200)).stdout
    expect stdout.contains("GAP: 60 is about to drop 200")
    expect stdout.contains("GAP: 200 is about to drop 60")
    expect not stdout.contains("points to") and stdout.lines().last()?.contains("correct") == true
  })
}

test "a node isn't a ring of one while a newcomer is in touch with it" with scenarios {
  script = """
    delay 20ms 20ms
    start 10
    join 60 120 160 200 via 10
    settle
    crash 60 120 160
    wait 1500ms
    join 250 via 200
    wait 1s
    crash 200
    wait 2300ms
    lookup 100 from 10
    """
  with_tool(() => {
    stdout = run_command("", input: script).stdout
    expect not stdout.contains("10 names itself")
    expect stdout.contains("owner 250 after 0 hops: right\n")
  })
}

test "more copies than a successor list can hold are refused" with scenarios {
  stderr = "ring: line 1: expected: copies N, from 1 to one more than successors\n"
  with_tool(() => {
    expect run_command("", input: "copies 3\nsuccessors 1\nstart 10\n")
      == CommandResult { exit_code: 2, stderr }
  })
}

test "entries are put, replaced and got" with scenarios {
  script = """
    put 250 bob from 60
    put 100 ann from 10
    put 100 cy from 60
    get 100 from 200
    get 101 from 60
    entries
    """
  printed = """
    [30.100s] put 250 bob from 60
          +0ms  60 -> 200 by successor #2, distance to the key 190 -> 50
          +0ms  200 names its successor 10, as 250 is in (200, 10]
          +0ms  owner 10 after 1 hop: right
          +0ms  stored on 10 60
    [30.100s] put 100 ann from 10
          +0ms  10 -> 60 by successor #1, distance to the key 90 -> 40
          +0ms  60 names its successor 120, as 100 is in (60, 120]
          +0ms  owner 120 after 1 hop: right
          +0ms  stored on 120 200
    [30.100s] put 100 cy from 60
          +0ms  60 names its successor 120, as 100 is in (60, 120]
          +0ms  owner 120 after 0 hops: right
          +0ms  stored on 120 200
    [30.100s] get 100 from 200
          +0ms  200 -> 60 by successor #2, distance to the key 156 -> 40
          +0ms  60 names its successor 120, as 100 is in (60, 120]
          +0ms  owner 120 after 1 hop: right
          +0ms  120 has cy: right
    [30.100s] get 101 from 60
          +0ms  60 names its successor 120, as 101 is in (60, 120]
          +0ms  owner 120 after 0 hops: right
          +0ms  120 has no entry: right
    [30.100s] entries
      100 = cy, on 120 200
      250 = bob, on 10 60
    [30.100s] end: the ring of 4 nodes is correct
    """
  expect_printed(script, printed, instant_ring())
}

test "an entry is lost with both its holders" with scenarios {
  script = """
    put 100 ann from 60
    put 250 bob from 200
    crash 120 200
    wait 30s
    entries
    get 100 from 60
    settle
    """
  printed = """
    [30.100s] put 100 ann from 60
          +0ms  60 names its successor 120, as 100 is in (60, 120]
          +0ms  owner 120 after 0 hops: right
          +0ms  stored on 120 200
    [30.100s] put 250 bob from 200
          +0ms  200 names its successor 10, as 250 is in (200, 10]
          +0ms  owner 10 after 0 hops: right
          +0ms  stored on 10 60
    [30.100s] crash 120 200
    [60.100s] entries
      100 = ann, LOST
      250 = bob, on 10 60
    [60.100s] get 100 from 60
          +0ms  60 names its successor 10, as 100 is in (60, 10]
          +0ms  owner 10 after 0 hops: right
          +0ms  10 has no entry: WRONG, the latest is ann
    [60.100s] settled after 0s: the ring of 2 nodes is correct
      ENTRIES: 0 to repair, 1 lost
    """
  expect_printed(script, printed, instant_ring())
}

test "a node needs no network to reach itself, and comes back empty" with scenarios {
  script = """
    loss 100%
    start 10
    entries
    put 5 ann from 10
    get 5 from 10
    wait 30s
    check
    crash 10
    start 10
    wait 30s
    entries
    """
  printed = """
    [0.000s] loss 100%
    [0.000s] start 10
    [0.000s] entries
    [0.000s] put 5 ann from 10
          +0ms  10 names itself, as it's in touch with no other node
          +0ms  owner 10 after 0 hops: right
          +0ms  stored on 10
    [0.000s] get 5 from 10
          +0ms  10 names itself, as it's in touch with no other node
          +0ms  owner 10 after 0 hops: right
          +0ms  10 has ann: right
    [30.000s] check: the ring of 1 node is correct
    [30.000s] crash 10
    [30.000s] start 10
    [60.000s] entries
      5 = ann, LOST
    [60.000s] end: the ring of 1 node is correct
      ENTRIES: 0 to repair, 1 lost
    """
  expect_printed(script, printed)
}

test "a newcomer receives what it should hold, and a surplus copy goes" with scenarios {
  script = """
    put 100 ann from 60
    join 110 via 10
    wait 30s
    entries
    get 100 from 60
    settle
    """
  printed = """
    [30.100s] put 100 ann from 60
          +0ms  60 names its successor 120, as 100 is in (60, 120]
          +0ms  owner 120 after 0 hops: right
          +0ms  stored on 120 200 10
    [30.100s] join 110 via 10
    [60.100s] entries
      100 = ann, on 110 120 200
    [60.100s] get 100 from 60
          +0ms  60 names its successor 110, as 100 is in (60, 110]
          +0ms  owner 110 after 0 hops: right
          +0ms  110 has ann: right
    [60.100s] settled after 0s: the ring of 5 nodes is correct
    """
  expect_printed(script, printed, instant_ring("copies 3\nsuccessors 2"))
}

test "a get outlasts a crashed owner, whose copy is replaced" with scenarios {
  script = """
    put 100 ann from 60
    crash 120
    check
    get 100 from 60
    wait 30s
    entries
    """
  printed = """
    [30.100s] put 100 ann from 60
          +0ms  60 names its successor 120, as 100 is in (60, 120]
          +0ms  owner 120 after 0 hops: right
          +0ms  stored on 120 200
    [30.100s] crash 120
    [30.100s] check: the ring of 3 nodes is BROKEN, with 3 successor lists and 8 shortcuts to repair
      GAP: 60 points to 120, which has crashed
      ENTRIES: 1 to repair, 0 lost
    [30.100s] get 100 from 60
          +0ms  60 names its successor 120, as 100 is in (60, 120]
          +0ms  owner 120 after 0 hops: WRONG, the first live node is 200
       +1200ms  60 hears nothing from 120, and looks the key up again
       +1200ms  60 names its successor 120, as 100 is in (60, 120]
       +1200ms  owner 120 after 0 hops: WRONG, the first live node is 200
       +2400ms  60 hears nothing from 120, and looks the key up again
       +2400ms  60 names its successor 200, as 100 is in (60, 200]
       +2400ms  owner 200 after 0 hops: right
       +2400ms  200 has ann: right
    [62.500s] entries
      100 = ann, on 200 10
    [62.500s] end: the ring of 3 nodes is correct
    """
  expect_printed(script, printed, instant_ring())
}

test "the later put wins when a split heals" with scenarios {
  script = """
    partition 10 60
    wait 30s
    put 100 ann from 200
    put 100 bob from 60
    entries
    get 100 from 200
    heal
    wait 60s
    entries
    get 100 from 60
    """
  printed = """
    [30.100s] partition 10 60
    [60.100s] put 100 ann from 200
          +0ms  200 names its successor 120, as 100 is in (200, 120]
          +0ms  owner 120 after 0 hops: right
          +0ms  stored on 120 200
    [60.100s] put 100 bob from 60
          +0ms  60 names its successor 10, as 100 is in (60, 10]
          +0ms  owner 10 after 0 hops: WRONG, the first live node is 120
          +0ms  stored on 10 60
    [60.100s] entries
      100 = bob, on 10 60, older on 120 200
    [60.100s] get 100 from 200
          +0ms  200 names its successor 120, as 100 is in (200, 120]
          +0ms  owner 120 after 0 hops: right
          +0ms  120 has ann: WRONG, the latest is bob
    [60.100s] heal
    [120.100s] entries
      100 = bob, on 120 200
    [120.100s] get 100 from 60
          +0ms  60 names its successor 120, as 100 is in (60, 120]
          +0ms  owner 120 after 0 hops: right
          +0ms  120 has bob: right
    [120.100s] end: the ring of 4 nodes is correct
    """
  expect_printed(script, printed, instant_ring())
}

test "a silent successor is left out of a put, and replaced" with scenarios {
  script = """
    crash 200
    put 100 ann from 60
    entries
    wait 30s
    entries
    """
  printed = """
    [30.100s] crash 200
    [30.100s] put 100 ann from 60
          +0ms  60 names its successor 120, as 100 is in (60, 120]
          +0ms  owner 120 after 0 hops: right
       +1200ms  stored on 120
    [31.300s] entries
      100 = ann, on 120
    [61.300s] entries
      100 = ann, on 120 10
    [61.300s] end: the ring of 3 nodes is correct
    """
  expect_printed(script, printed, instant_ring())
}

test "a node leaves, and its predecessor moves on at once" with scenarios {
  script = """
    leave 120
    wait 100ms
    lookup 100 from 60
    wait 30s
    """
  printed = """
    [30.100s] leave 120
          +0ms  120 has left
    [30.200s] lookup 100 from 60
          +0ms  60 names its successor 200, as 100 is in (60, 200]
          +0ms  owner 200 after 0 hops: right
    [60.200s] end: the ring of 3 nodes is correct
    """
  expect_printed(script, printed, instant_ring())
}

test "a leave keeps the only copies of its entries" with scenarios {
  script = """
    put 100 ann from 60
    put 110 bob from 60
    leave 120
    wait 100ms
    get 100 from 60
    wait 30s
    entries
    """
  printed = """
    [30.100s] put 100 ann from 60
          +0ms  60 names its successor 120, as 100 is in (60, 120]
          +0ms  owner 120 after 0 hops: right
          +0ms  stored on 120
    [30.100s] put 110 bob from 60
          +0ms  60 names its successor 120, as 110 is in (60, 120]
          +0ms  owner 120 after 0 hops: right
          +0ms  stored on 120
    [30.100s] leave 120
          +0ms  120 has left, handing on 2 entries
    [30.200s] get 100 from 60
          +0ms  60 names its successor 200, as 100 is in (60, 200]
          +0ms  owner 200 after 0 hops: right
          +0ms  200 has ann: right
    [60.200s] entries
      100 = ann, on 200
      110 = bob, on 200
    [60.200s] end: the ring of 3 nodes is correct
    """
  expect_printed(script, printed, instant_ring("copies 1"))
}

test "a leave closes the ring across zero, with lists of one" with scenarios {
  script = """
    leave 10
    wait 100ms
    lookup 5 from 200
    wait 30s
    """
  printed = """
    [30.100s] leave 10
          +0ms  10 has left
    [30.200s] lookup 5 from 200
          +0ms  200 names its successor 60, as 5 is in (200, 60]
          +0ms  owner 60 after 0 hops: right
    [60.200s] end: the ring of 3 nodes is correct
    """
  expect_printed(script, printed, instant_ring("successors 1"))
}

test "a leave hands on its copies too, and repair puts them in place" with scenarios {
  script = """
    put 100 ann from 60
    put 50 bob from 10
    leave 120
    wait 30s
    entries
    """
  printed = """
    [30.100s] put 100 ann from 60
          +0ms  60 names its successor 120, as 100 is in (60, 120]
          +0ms  owner 120 after 0 hops: right
          +0ms  stored on 120 200
    [30.100s] put 50 bob from 10
          +0ms  10 names its successor 60, as 50 is in (10, 60]
          +0ms  owner 60 after 0 hops: right
          +0ms  stored on 60 120
    [30.100s] leave 120
          +0ms  120 has left, handing on 2 entries
    [60.100s] entries
      50 = bob, on 60 200
      100 = ann, on 200 10
    [60.100s] end: the ring of 3 nodes is correct
    """
  expect_printed(script, printed, instant_ring())
}

test "a node that has left joins again, and gets its entry back" with scenarios {
  script = """
    put 100 ann from 60
    leave 120
    wait 30s
    entries
    join 120 via 10
    wait 30s
    entries
    """
  printed = """
    [30.100s] put 100 ann from 60
          +0ms  60 names its successor 120, as 100 is in (60, 120]
          +0ms  owner 120 after 0 hops: right
          +0ms  stored on 120
    [30.100s] leave 120
          +0ms  120 has left, handing on 1 entry
    [60.100s] entries
      100 = ann, on 200
    [60.100s] join 120 via 10
    [90.100s] entries
      100 = ann, on 120
    [90.100s] end: the ring of 4 nodes is correct
    """
  expect_printed(script, printed, instant_ring("copies 1"))
}

test "the last two nodes can leave" with scenarios {
  script = """
    leave 60
    wait 30s
    check
    leave 10
    """
  printed = """
    [30.100s] leave 60
          +0ms  60 has left
    [60.100s] check: the ring of 1 node is correct
    [60.100s] leave 10
          +0ms  10 has left
    [60.100s] end: no nodes are running
    """
  expect_printed(script, printed, instant_ring(joiners: "60"))
}

test "a node that has left can't leave again" with scenarios {
  script = """
    leave 120
    leave 120
    """
  printed = """
    [30.100s] leave 120
          +0ms  120 has left
    """
  stderr = "ring: line 6: node 120 isn't running\n"
  expect_printed(script, printed, instant_ring(), exit_code: 2, stderr: stderr)
}

test "a get that was right stays right after a leave, though the latest put is lost"
    with scenarios {
  script = """
    put 100 ann from 60
    partition 120
    wait 30s
    put 100 bob from 60
    put 100 ann from 60
    join 110 via 10
    wait 30s
    crash 110
    heal
    wait 1m
    get 100 from 60
    leave 120
    wait 500ms
    get 100 from 60
    wait 30s
    entries
    """
  printed = """
    [30.100s] put 100 ann from 60
          +0ms  60 names its successor 120, as 100 is in (60, 120]
          +0ms  owner 120 after 0 hops: right
          +0ms  stored on 120
    [30.100s] partition 120
    [60.100s] put 100 bob from 60
          +0ms  60 names its successor 200, as 100 is in (60, 200]
          +0ms  owner 200 after 0 hops: WRONG, the first live node is 120
          +0ms  stored on 200
    [60.100s] put 100 ann from 60
          +0ms  60 names its successor 200, as 100 is in (60, 200]
          +0ms  owner 200 after 0 hops: WRONG, the first live node is 120
          +0ms  stored on 200
    [60.100s] join 110 via 10
    [90.100s] crash 110
    [90.100s] heal
    [150.100s] get 100 from 60
          +0ms  60 names its successor 120, as 100 is in (60, 120]
          +0ms  owner 120 after 0 hops: right
          +0ms  120 has ann: right
    [150.100s] leave 120
          +0ms  120 has left, handing on 1 entry
    [150.600s] get 100 from 60
          +0ms  60 names its successor 200, as 100 is in (60, 200]
          +0ms  owner 200 after 0 hops: right
          +0ms  200 has ann: right
    [180.600s] entries
      100 = ann, LOST, older on 200
    [180.600s] end: the ring of 3 nodes is correct
      ENTRIES: 0 to repair, 1 lost
    """
  expect_printed(script, printed, instant_ring("copies 1"))
}

test "a leave hands on the older value of a lost entry, until a put replaces it" with scenarios {
  script = """
    put 100 ann from 60
    partition 120
    wait 30s
    put 100 bob from 60
    join 110 via 10
    wait 30s
    crash 110
    heal
    wait 1m
    entries
    leave 120
    wait 30s
    entries
    put 100 cy from 60
    wait 30s
    entries
    """
  printed = """
    [30.100s] put 100 ann from 60
          +0ms  60 names its successor 120, as 100 is in (60, 120]
          +0ms  owner 120 after 0 hops: right
          +0ms  stored on 120
    [30.100s] partition 120
    [60.100s] put 100 bob from 60
          +0ms  60 names its successor 200, as 100 is in (60, 200]
          +0ms  owner 200 after 0 hops: WRONG, the first live node is 120
          +0ms  stored on 200
    [60.100s] join 110 via 10
    [90.100s] crash 110
    [90.100s] heal
    [150.100s] entries
      100 = bob, LOST, older on 120
    [150.100s] leave 120
          +0ms  120 has left, handing on 1 entry
    [180.100s] entries
      100 = bob, LOST, older on 200
    [180.100s] put 100 cy from 60
          +0ms  60 names its successor 200, as 100 is in (60, 200]
          +0ms  owner 200 after 0 hops: right
          +0ms  stored on 200
    [210.100s] entries
      100 = cy, on 200
    [210.100s] end: the ring of 3 nodes is correct
    """
  expect_printed(script, printed, instant_ring("copies 1"))
}

test "entries are on just their holders again after a spell of heavy loss" with scenarios {
  script = """
    put 100 ann from 60
    put 50 bob from 10
    put 250 cy from 200
    loss 80
    wait 2m
    loss 0
    wait 2m
    entries
    """
  printed = """
    [30.100s] put 100 ann from 60
          +0ms  60 names its successor 120, as 100 is in (60, 120]
          +0ms  owner 120 after 0 hops: right
          +0ms  stored on 120 200
    [30.100s] put 50 bob from 10
          +0ms  10 names its successor 60, as 50 is in (10, 60]
          +0ms  owner 60 after 0 hops: right
          +0ms  stored on 60 120
    [30.100s] put 250 cy from 200
          +0ms  200 names its successor 10, as 250 is in (200, 10]
          +0ms  owner 10 after 0 hops: right
          +0ms  stored on 10 60
    [30.100s] loss 80%
    [150.100s] loss 0%
    [270.100s] entries
      50 = bob, on 60 120
      100 = ann, on 120 200
      250 = cy, on 10 60
    [270.100s] end: the ring of 4 nodes is correct
    """
  expect_printed(script, printed, instant_ring())
}

test "a leave reaches a predecessor whose farewell from an earlier life has just come"
    with scenarios {
  script = """
    delay 20s 20s
    leave 60
    delay 20ms 20ms
    join 60 via 10
    wait 20s
    delay 0ms 0ms
    check
    leave 120
    wait 500ms
    lookup 100 from 60
    wait 30s
    """
  printed = """
    [30.100s] delay 20s 20s
    [30.100s] leave 60
       +1200ms  60 has left
    [31.300s] delay 20ms 20ms
    [31.300s] join 60 via 10
    [51.300s] delay 0s 0s
    [51.300s] check: the ring of 4 nodes is correct
    [51.300s] leave 120
          +0ms  120 has left
    [51.800s] lookup 100 from 60
          +0ms  60 names its successor 200, as 100 is in (60, 200]
          +0ms  owner 200 after 0 hops: right
    [81.800s] end: the ring of 3 nodes is correct
    """
  expect_printed(script, printed, instant_ring())
}

test "nodes that are due to crash together do, though the first ends a lookup" with scenarios {
  script = """
    put 100 ann from 60
    delay 20ms 20ms
    crash 10 120 in 10ms
    lookup 130 from 10
    entries
    """
  printed = """
    [30.100s] put 100 ann from 60
          +0ms  60 names its successor 120, as 100 is in (60, 120]
          +0ms  owner 120 after 0 hops: right
          +0ms  stored on 120 200
    [30.100s] delay 20ms 20ms
    [30.100s] crash 10 120 in 10ms
    [30.100s] lookup 130 from 10
          +0ms  10 -> 120 by successor #2, distance to the key 120 -> 10
         +10ms  FAILED: the node that asked has crashed
    [30.110s] entries
      100 = ann, on 200
    [30.110s] end: the ring of 2 nodes is BROKEN, with 2 successor lists and 14 shortcuts to repair
      GAP: 60 points to 120, which has crashed
      GAP: 200 points to 10, which has crashed
      ENTRIES: 1 to repair, 0 lost
    """
  expect_printed(script, printed, instant_ring(), exit_code: 1)
}

test "leaves keep every copy when there are more than a list is long" with scenarios {
  script = """
    put 100 ann from 90
    leave 120
    wait 500ms
    leave 160
    wait 30s
    entries
    """
  printed = """
    [30.100s] put 100 ann from 90
          +0ms  90 names its successor 120, as 100 is in (90, 120]
          +0ms  owner 120 after 0 hops: right
          +0ms  stored on 120 160 200 10
    [30.100s] leave 120
          +0ms  120 has left, handing on 1 entry
    [30.600s] leave 160
          +0ms  160 has left, handing on 1 entry
    [60.600s] entries
      100 = ann, on 200 10 40 60
    [60.600s] end: the ring of 5 nodes is correct
    """
  expect_printed(
    script,
    printed,
    instant_ring("successors 3\ncopies 4", joiners: "40 60 90 120 160 200"),
  )
}

test "a leave fails as usual with more copies than any list could hold" with scenarios {
  script = """
    successors 99999999999999999
    copies 99999999999999999
    start 10
    put 1 a from 10
    leave 10
    """
  printed = """
    [0.000s] start 10
    [0.000s] put 1 a from 10
          +0ms  10 names itself, as it's in touch with no other node
          +0ms  owner 10 after 0 hops: right
          +0ms  stored on 10
    [0.000s] leave 10
          +0ms  FAILED: 10 stays, as its entries need 99,999,999,999,999,999 other nodes, and it found 0
    [0.000s] end: the ring of 1 node is correct, with 8 shortcuts to repair
    """
  expect_printed(script, printed)
}
