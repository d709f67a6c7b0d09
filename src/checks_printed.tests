// What whole scripts print of checks, and above all of the nodes that are about to drop a
// successor.
import server/scenarios { run_command }
import ./main { with_tool }
import ./transcripts { expect_printed, instant_ring, just_settled }

test "a ring with another gap has only that gap flagged" with scenarios {
  script = "partition 120\nwait 1s\nheal\ncrash 10\ncheck"
  printed = """
    [5.000s] partition 120
    [6.000s] heal
    [6.000s] crash 10
    [6.000s] check: the ring of 3 nodes is BROKEN, with 3 successor lists and 8 shortcuts to repair
      GAP: 200 points to 10, which has crashed
    """
  expect_printed(script, printed, just_settled, exit_code: 1)
}

test "a cut that's still set, or that the nodes will ride out, isn't flagged" with scenarios {
  script = "partition 120\ncheck\nwait 900ms\nheal\ncheck\nwait 350ms\nlookup 100 from 60"
  printed = """
    [5.000s] partition 120
    [5.000s] check: the ring of 4 nodes is correct
    [5.900s] heal
    [5.900s] check: the ring of 4 nodes is correct
    [6.250s] lookup 100 from 60
          +0ms  60 names its successor 120, as 100 is in (60, 120]
          +0ms  owner 120 after 0 hops: right
    [6.250s] end: the ring of 4 nodes is correct
    """
  expect_printed(script, printed, just_settled)
}

test "a scheduled crash isn't flagged" with scenarios {
  script = "crash 120 in 100ms\ncheck"
  printed = """
    [5.000s] crash 120 in 100ms
    [5.000s] check: the ring of 4 nodes is correct
    """
  expect_printed(script, printed, just_settled)
}

test "delays of 600ms or more that are still to come aren't flagged" with scenarios {
  printed = """
    [5.000s] delay 5s 5s
    [5.000s] check: the ring of 4 nodes is correct
    """
  expect_printed("delay 5s 5s\ncheck", printed, just_settled)
}

test "settle outwaits a cut that has doomed a probe" with scenarios {
  script = "partition 120\nwait 1s\nheal\nsettle\nwait 250ms\nlookup 100 from 60"
  printed = """
    [5.000s] partition 120
    [6.000s] heal
    [9.000s] settled after 3s: the ring of 4 nodes is correct
    [9.250s] lookup 100 from 60
          +0ms  60 names its successor 120, as 100 is in (60, 120]
          +0ms  owner 120 after 0 hops: right
    [9.250s] end: the ring of 4 nodes is correct
    """
  expect_printed(script, printed, just_settled)
}

test "a ring isn't correct while a crashed newcomer's answer is on its way" with scenarios {
  script = "join 90 via 10\nwait 300ms\ncrash 90\ncheck\nlookup 80 from 10"
  printed = """
    [5.000s] join 90 via 10
    [5.300s] crash 90
    [5.300s] check: the ring of 4 nodes is BROKEN
      GAP: 60 is about to drop 120, which is its right successor
    [5.300s] lookup 80 from 10
          +0ms  10 -> 60 by successor #1, distance to the key 70 -> 20
         +20ms  60 names its successor 90, as 80 is in (60, 90]
         +40ms  owner 90 after 1 hop: WRONG, the first live node is 120
    [5.340s] end: the ring of 4 nodes is BROKEN, with 1 successor list to repair
      GAP: 60 points to 90, which has crashed
    """
  expect_printed(script, printed, just_settled, exit_code: 1)
}

test "a node that's already asking for another successor is flagged" with scenarios {
  script = "partition 120\nwait 1200ms\nheal\ncheck"
  printed = """
    [5.000s] partition 120
    [6.200s] heal
    [6.200s] check: the ring of 4 nodes is BROKEN, with 2 successor lists and 14 shortcuts to repair
      GAP: 60 is about to drop 120, which is its right successor
      GAP: 120 is about to drop 200, which is its right successor
    """
  expect_printed(script, printed, just_settled, exit_code: 1)
}

test "a script that ends with nodes about to drop their successors exits with 1" with scenarios {
  script = "loss 100%\nwait 1100ms\nloss 0%"
  printed = """
    [5.000s] loss 100%
    [6.100s] loss 0%
    [6.100s] end: the ring of 4 nodes is BROKEN
      GAP: 10 is about to drop 60, which is its right successor
      GAP: 60 is about to drop 120, which is its right successor
      GAP: 120 is about to drop 200, which is its right successor
      GAP: 200 is about to drop 10, which is its right successor
    """
  expect_printed(script, printed, just_settled, exit_code: 1)
}

test "a node is flagged if a lookup could make it drop its successor" with scenarios {
  script = """
    successors 1
    delay 20ms 20ms
    start 100
    wait 920ms
    join 91 via 100
    wait 160ms
    join 29 via 100
    wait 910ms
    join 207 via 100
    wait 70ms
    join 62 via 100
    settle
    partition 29
    wait 1870ms
    heal
    check

    """
  checks = "wait 10ms\ncheck\n".repeat(60)
  with_tool(() => {
    left_alone = run_command("", input: script + checks).stdout
    expect left_alone.contains("GAP: 29 is about to drop 62")
    expect not left_alone.contains("GAP: 29 points to")

    disturbed = run_command("", input: script + "lookup 63 from 91\n" + checks).stdout
    expect disturbed.contains("GAP: 29 points to 91, skipping 62")
  })
}

test "a ring isn't called correct while two nodes have to win their successors back"
    with scenarios {
  script = """
    delay 150ms 150ms
    start 10
    join 60 120 200 via 10
    settle
    crash 10
    wait 2500ms
    crash 120
    wait 2500ms
    loss 100%
    wait 2270ms
    loss 0%
    check

    """
  with_tool(() => {
    stdout = run_command("", input: script + "wait 10ms\ncheck\n".repeat(200)).stdout
    expect stdout.contains("GAP: 60 is about to drop 200")
    expect stdout.contains("GAP: 200 is about to drop 60")
    expect not stdout.contains("points to") and stdout.lines().last()?.contains("correct") == true
  })
}

test "checks change nothing that happens afterward" (seed: u64) with scenarios {
  commands = [
    "start 10\njoin 60 120 200 via 10\nsettle\nduplicate 20%\nloss 30%\ncrash 200 in 1500ms",
    "partition 120",
    "wait 1100ms",
    "heal",
    "lookup 100 from 10",
    "wait 3s",
    "lookup 190 from 60\nshow",
  ]

  with_tool(() => {
    plain = run_command("--seed {seed}", input: commands.join("\n"))
    checked = run_command("--seed {seed}", input: commands.join("\ncheck\n"))
    expect checked.stdout.count("] check: ") == 6 and checked.exit_code == plain.exit_code
    expect without_checks(checked.stdout) == without_checks(plain.stdout)
  })
}

fn without_checks(output: Str) -> List<Str> {
  output.lines()
    .filter(line => not ["] check: ", "GAP: ", "SPLIT "].any(mark => line.contains(mark)))
}

test "a later partition puts nodes that an earlier one parted on the same side" with scenarios {
  script = """
    partition 60
    partition 120
    wait 10s
    partition 60 120
    wait 30s
    settle 5s
    """
  printed = """
    [30.100s] partition 60
    [30.100s] partition 120
    [40.100s] partition 60 120
    [75.100s] not settled after 5s: the ring of 4 nodes is BROKEN, with 4 successor lists and 18 shortcuts to repair
      SPLIT into 2 rings: (10 200) (60 120)
      GAP: 10 points to 200, skipping 60
      GAP: 120 points to 60, skipping 200
    """
  expect_printed(script, printed, instant_ring(), exit_code: 1)
}
