// The command line and the exit codes. These tests run the real main on a simulated machine, as do
// those in the files named *_printed.tests.
import server/scenarios { CommandResult, run_command, write_file }
import ./transcripts { expect_printed }

pub fn with_tool(scene: fn()) {
  scenarios.run(main, autostart: false, files: [("one", "start 5\n")], scene)
}

test "a script comes from a file or from standard input" with scenarios {
  with_tool(() => {
    stdout =
      "[0.000s] start 5\n[0.000s] end: the ring of 1 node is correct, with 8 shortcuts to repair\n"
    expect run_command("one") == CommandResult { stdout }
    expect run_command("", input: "start 5") == CommandResult { stdout }
    expect run_command("-", input: "")
      == CommandResult { stdout: "[0.000s] end: no nodes are running\n" }
    expect run_command("two")
      == CommandResult { exit_code: 2, stderr: "ring: \"two\": no such file or folder\n" }
  })
}

test "a file can have comments, and be run with a seed" with scenarios {
  script = """
    # Four nodes.
    delay 0ms 0ms
    start 10
    join 60 120 200 via 10
    wait 30100ms
    show  # Each node's pointers.
    """
  printed = """
    [0.000s] delay 0s 0s
    [0.000s] start 10
    [0.000s] join 60 120 200 via 10
    [30.100s] show
      node  state   predecessor  successors  shortcuts
      10    linked  200          60 120 200  +1:60 +64:120 +128:200
      60    linked  10           120 200 10  +1:120 +64:200
      120   linked  60           200 10 60   +1:200 +128:10
      200   linked  120          10 60 120   +1:10 +128:120
    [30.100s] end: the ring of 4 nodes is correct
    """
  with_tool(() => {
    write_file("four.ring", "{script}\n")
    expect run_command("four.ring --seed 7") == CommandResult { stdout: "{printed}\n" }
  })
}

test "a ring that ends up broken is flagged, and the exit code is 1" with scenarios {
  with_tool(() => {
    result = run_command("", input: "start 1\nstart 2\nwait 1m")
    expect result.exit_code == 1
    expect result.stdout.contains("[60.000s] end: the ring of 2 nodes is BROKEN")
    expect result.stdout.contains("  SPLIT into 2 rings: (1) (2)\n")
  })
}

test "a crash in 0ms waits for the next wait, and the exit code is 0 with no nodes left"
    with scenarios {
  script = """
    start 10
    wait 30100ms
    put 5 ann from 10
    crash 10 in 0ms
    check
    wait 0ms
    """
  printed = """
    [0.000s] start 10
    [30.100s] put 5 ann from 10
          +0ms  10 names itself, as it's in touch with no other node
          +0ms  owner 10 after 0 hops: right
          +0ms  stored on 10
    [30.100s] crash 10 in 0s
    [30.100s] check: the ring of 1 node is correct
    [30.100s] end: no nodes are running
      ENTRIES: 0 to repair, 1 lost
    """
  expect_printed(script, printed)
}

test "a script that can't be parsed isn't started" with scenarios {
  with_tool(() => {
    expect run_command("", input: "start 1\nwait")
      == CommandResult { exit_code: 2, stderr: "ring: line 2: expected: wait TIME\n" }
  })
}

test "a key that's off the circle is refused" with scenarios {
  stderr = "ring: line 3: \"16\" isn't an identifier from 0 to 15\n"
  with_tool(() => {
    expect run_command("", input: "bits 4\nstart 10\nlookup 16 from 10\n")
      == CommandResult { exit_code: 2, stderr }
  })
}

test "more copies than a successor list can hold are refused" with scenarios {
  stderr = "ring: line 1: expected: copies N, from 1 to one more than successors\n"
  with_tool(() => {
    expect run_command("", input: "copies 3\nsuccessors 1\nstart 10\n")
      == CommandResult { exit_code: 2, stderr }
  })
}

test "a command that can't be carried out stops the script" with scenarios {
  (line, message) = each(
    ("crash 2", "node 2 isn't running"),
    ("leave 2", "node 2 isn't running"),
    ("join 3 via 2", "node 2 isn't running"),
    ("lookup 1 from 2", "node 2 isn't running"),
    ("put 1 ann from 2", "node 2 isn't running"),
    ("get 1 from 2", "node 2 isn't running"),
    ("join 1 via 1", "node 1 is already running"),
    ("wait 20000y", "the simulated clock ends after 10,000 years"),
  )
  with_tool(() => {
    expect run_command("", input: "start 1\n{line}\ncheck") == CommandResult {
      exit_code: 2,
      stdout: "[0.000s] start 1\n",
      stderr: "ring: line 2: {message}\n",
    }
  })
}

test "the seed decides the run" with scenarios {
  input = "start 1\nloss 20%\njoin 60 120 200 via 1\nsettle\nlookup 199 from 1\nshow"
  with_tool(() => {
    first = run_command("--seed 7", input: input)
    expect first.exit_code == 0
    expect run_command("--seed 7", input: input) == first
    expect run_command("--seed 8", input: input) != first
  })
}

const first_script: [u8] = embed "../examples/first.ring"
const first_output: [u8] = embed "../examples/first.out"
const tour: [u8] = embed "../examples/tour.ring"
const tour_output: [u8] = embed "../examples/tour.out"
const split: [u8] = embed "../examples/split.ring"
const split_output: [u8] = embed "../examples/split.out"

test "the examples print what's kept beside them" with scenarios {
  with_tool(() => {
    expect run_command("", input: first_script.utf8_lossy())
      == CommandResult { stdout: first_output.utf8_lossy() }
    expect run_command("", input: tour.utf8_lossy())
      == CommandResult { stdout: tour_output.utf8_lossy() }
    expect run_command("", input: split.utf8_lossy())
      == CommandResult { stdout: split_output.utf8_lossy() }
  })
}

const readme: [u8] = embed "../README.md"

test "README.md shows the whole of the first example, and of what it prints" {
  for shown in [first_script, first_output] {
    block = shown.utf8_lossy().lines().map(line => "    {line}\n").join("")
    expect readme.contains("\n\n{block}\n")
  }
}
