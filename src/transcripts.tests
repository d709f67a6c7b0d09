// Runs a script through the real main, and compares all that it prints.
import server/scenarios { CommandResult, run_command }
import ./main { with_tool }

// The first lines of a script, and what they print.
pub data Opening { script: Text = "", printed: Text = "" }

// A ring that has long been settled, and whose messages take no time. `settings` print nothing.
pub fn instant_ring(settings: Str = "", joiners: Str = "60 120 200") -> Opening {
  Opening {
    script: "{settings}\ndelay 0ms 0ms\nstart 10\njoin {joiners} via 10\nwait 30100ms\n".trim_start(),
    printed: "[0.000s] delay 0s 0s\n[0.000s] start 10\n[0.000s] join {joiners} via 10\n",
  }
}

// The same four nodes, which have only just settled, and whose messages each take 20ms.
pub const just_settled = Opening {
  script: "delay 20ms 20ms\nstart 10\njoin 60 120 200 via 10\nsettle\n",
  printed: """
    [0.000s] delay 20ms 20ms
    [0.000s] start 10
    [0.000s] join 60 120 200 via 10
    [5.000s] settled after 5s: the ring of 4 nodes is correct

    """,
}

// `script` and `printed` are what comes after the opening.
pub fn expect_printed(
  script: Str,
  printed: Str,
  opening: Opening = Opening {},
  exit_code: u8 = 0,
  stderr: Str = "",
) {
  with_tool(() => {
    expect run_command("", input: "{opening.script}{script}\n")
      == CommandResult { exit_code, stdout: "{opening.printed}{printed}\n", stderr }
  })
}
