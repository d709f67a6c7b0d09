// These tests run whole scripts.
import random
import ./rings { pick }
import ./transcripts { instant_ring }

data Run { is_correct: Bool, output: Text }

fn run_script(text: Str) -> Run {
  var output = ""
  is_correct = run(script.parse(text), 1, piece => output.add(piece))
  Run { is_correct, output }
}

// The lines that come after the heading of the last of these commands, up to the next heading.
fn last_lines(commands: Str, settings: Str = "") -> List<Text> {
  output = run_script("{instant_ring(settings).script}{commands}\ncheck").output
  blocks = output.split_text("\n[").list()
  blocks[blocks.size - 2].lines()[1..].map(line => "{line.trim()}")
}

test "a put goes to the owner and then to its successor, each by a round trip" {
  expect last_lines("delay 20ms 20ms\nput 100 ann from 10") == [
    "+0ms  10 -> 60 by successor #1, distance to the key 90 -> 40",
    "+20ms  60 names its successor 120, as 100 is in (60, 120]",
    "+40ms  owner 120 after 1 hop: right",
    "+120ms  stored on 120 200",
  ]
}

fn last_line(settings: Str, commands: Str) -> Text { last_lines(commands, settings).last() else "" }

test last_line {
  "copies 1", "put 100 a from 60"                    => "+0ms  stored on 120"
  "copies 4", "put 100 a from 60"                    => "+0ms  stored on 120 200 10 60"
  "copies 9\nsuccessors 8", "put 250 a from 60"      => "+0ms  stored on 10 60 120 200"
  "copies 4", "crash 10\nput 100 a from 60"          => "+1200ms  stored on 120 200 60"
  "copies 4", "duplicate 100\nput 100 a from 60"     => "+0ms  stored on 120 200 10 60"
  "", "loss 100\nput 120 a from 120"                 => "+1200ms  stored on 120"
  "", "crash 200\ncrash 120 in 1s\nput 99 a from 60" => "+1200ms  stored on 120"
  "", "crash 200\ncrash 60 in 1s\nput 99 a from 60"  => "+1000ms  FAILED: the node that asked has crashed"
  "", "loss 100\njoin 5 via 10\nput 100 a from 5"    => "+75000ms  FAILED: no attempt got an answer"
}

test "a put looks its key up again while the owner is silent" {
  expect last_lines("crash 120\nwait 1s\nput 100 ann from 60") == [
    "+0ms  60 names its successor 120, as 100 is in (60, 120]",
    "+0ms  owner 120 after 0 hops: WRONG, the first live node is 200",
    "+1200ms  60 hears nothing from 120, and looks the key up again",
    "+1200ms  60 names its successor 200, as 100 is in (60, 200]",
    "+1200ms  owner 200 after 0 hops: right",
    "+1200ms  stored on 200 10",
  ]
}

test "the fourth silent owner fails a put" {
  // Each time that 60 finds a new successor, that one crashes too.
  lines = last_lines(
    "join 130 140 150 via 10\nwait 30s\ncrash 120\ncrash 130 in 2300ms\ncrash 140 in 4700ms\n"
      + "put 100 ann from 60"
  )
  expect lines.count(line => line.ends_with("and looks the key up again")) == 3
  expect lines.last() == "+4800ms  FAILED: no owner answered"
}

// 100 is put as ann first.
fn got_after(commands: Str) -> Text {
  last_line("", "put 100 ann from 60\n{commands}\nget 100 from 60")
}

test got_after {
  ""                          => "+0ms  120 has ann: right"
  "delay 20ms 20ms"           => "+40ms  120 has ann: right"
  "put 100 bob from 10"       => "+0ms  120 has bob: right"
  "crash 120"                 => "+2400ms  200 has ann: right"
  "crash 120 200\nwait 30s"   => "+0ms  10 has no entry: WRONG, the latest is ann"
  "crash 120\ncrash 60 in 1s" => "+1000ms  FAILED: the node that asked has crashed"
  "partition 10\nwait 30s\nput 100 bob from 10" => "+0ms  120 has ann: WRONG, the latest is bob"
}

test "a put that no node has taken leaves no latest value" {
  commands = "partition 60\ncrash 60 in 1s\nput 100 ann from 60\nwait 30s\nget 100 from 10"
  expect last_line("", commands) == "+0ms  120 has no entry: right"
}

test "a put that failed is the latest once a node takes it" {
  failed = "delay 500ms 500ms\ncrash 60 in 1ms\nput 120 ann from 60\ndelay 0ms 0ms\n"
  expect last_line("", failed + "get 120 from 120") == "+0ms  120 has no entry: right"
  expect last_line("", failed + "wait 499ms\nget 120 from 120") == "+0ms  120 has ann: right"
}

// 100 is put as ann first, and 10 is then cut off as a ring of one.
fn entries_after(commands: Str) -> List<Text> {
  last_lines("put 100 ann from 60\npartition 10\nwait 30s\n{commands}\nentries")
}

test entries_after {
  "put 61 bob from 60"            => ["61 = bob, on 120 200", "100 = ann, on 120 200"]
  "put 100 bob from 10"           => ["100 = bob, on 10, older on 120 200"]
  "put 100 bob from 10\ncrash 10" => ["100 = bob, LOST, older on 120 200"]
  "crash 120 200"                 => ["100 = ann, LOST"]
  "put 100 ann from 10\ncrash 10" => ["100 = ann, on 120 200"]
}

test "a word that's put again after another is a later value, but as right an answer" {
  puts = "put 100 bob from 10\nput 100 ann from 10"
  expect entries_after(puts) == ["100 = ann, on 10, older on 120 200"]
  expect got_after("partition 10\nwait 30s\n{puts}") == "+0ms  120 has ann: right"
}

test "a check counts the entries that are lost, even when no node is left" {
  expect run_script("start 1\nput 5 ann from 1\ncrash 1\nsettle").output
    .ends_with("settled after 0s: no nodes are running\n  ENTRIES: 0 to repair, 1 lost\n")
}

// 120 owns the key 100, and has a copy of 50 too if there's more than one.
fn left_after(settings: Str, commands: Str) -> Text {
  last_line(settings, "put 100 ann from 60\nput 50 bob from 60\n{commands}\nleave 120")
}

test left_after {
  "", ""                                    => "+0ms  120 has left, handing on 2 entries"
  "copies 1", ""                            => "+0ms  120 has left, handing on 1 entry"
  "successors 1", ""                        => "+0ms  120 has left, handing on 2 entries"
  "", "crash 200"                           => "+1200ms  120 has left, handing on 2 entries"
  "", "crash 120\nwait 9s\njoin 120 via 10" => "+0ms  120 has left"
  "copies 4", ""                            => "+0ms  FAILED: 120 stays, as its entries need 4 other nodes, and it found 3"
  "copies 1", "loss 100"                    => "+3600ms  FAILED: 120 stays, as its entries need 1 other node, and it found 0"
  "", "loss 100\ncrash 120 in 1s"           => "+1000ms  FAILED: the node that asked has crashed"
}

test "the last node stays while it has an entry, and goes on taking more" {
  result = run_script("start 1\nput 5 ann from 1\nleave 1\nput 6 bob from 1\nentries")
  expect result.output.contains("FAILED: 1 stays, as ") and result.is_correct
  expect result.output.contains("  5 = ann, on 1\n  6 = bob, on 1\n")
}

test "a leave doesn't let fewer crashes than there are copies lose an entry" {
  expect last_lines("put 100 ann from 60\nleave 120\ncrash 200\nentries") == ["100 = ann, on 10"]
}

test "a leave takes a round trip to the heirs, and then one to the predecessor" {
  expect left_after("", "delay 20ms 20ms") == "+80ms  120 has left, handing on 2 entries"
}

// Nobody has any entries.
fn leave_line(commands: Str) -> Text { last_line("", "{commands}\nleave 120") }

test leave_line {
  "crash 60"                             => "+1200ms  120 has left"
  "crash 200"                            => "+0ms  120 has left"
  "loss 100"                             => "+1200ms  120 has left"
  "leave 60"                             => "+0ms  120 has left"
  "leave 200"                            => "+0ms  120 has left"
  "crash 60\ncrash 120 in 1s"            => "+1000ms  FAILED: the node that asked has crashed"
  "crash 120\nloss 100\njoin 120 via 10" => "+0ms  120 has left"
}

// 60 is cut off, so it doesn't hear that 120 is leaving.
fn gap_after_leave(commands: Str) -> Text {
  last_lines("partition 60\ncrash 120 in 1300ms\nleave 120\n{commands}\ncheck").join("\n")
}

test gap_after_leave {
  ""                           => "GAP: 60 points to 120, which has left"
  "wait 200ms"                 => "GAP: 60 points to 120, which has left"
  "join 120 via 10\ncrash 120" => "GAP: 60 points to 120, which has crashed"
}

test "nodes can leave one straight after another, in any order" {
  ids = [10, 60, 120, 200]
  first = each(ids)
  second = each(ids.filter(id => id != first))
  third = each(ids.filter(id => id != first and id != second))
  leaves = "leave {first}\nleave {second}\nleave {third}\n"
  result = run_script("{instant_ring("copies 1").script}put 100 ann from 60\n{leaves}wait 1ms")
  expect result.output.count("has left") == 3 and not result.output.contains("ENTRIES")
  expect result.output.contains("[30.101s] end: the ring of 1 node is correct")
}

// 120 is cut off with ann. Later values go to other nodes, which give them up to 110.
fn survivor_of_loss(puts: Str, ending: Str) -> Text {
  cut = "put 100 ann from 10\npartition 120\nwait 10s"
  crash = "join 110 via 10\nwait 10s\ncrash 110\nheal\nwait 1m"
  last_line("copies 1", "delay 10ms 50ms\n{cut}\n{puts}\n{crash}\n{ending}")
}

test survivor_of_loss {
  "put 100 bob from 10\nput 100 ann from 10", "leave 120\nentries" => "100 = ann, LOST, older on 200"
  "join 115 via 10\nwait 10s\nput 100 bob from 10", "entries"      => "100 = bob, LOST, older on 115"
}

// `past` has to end with a ring that's settled. Then 120 leaves.
fn verdict_after_leave(past: Str) -> Text {
  output = run_script("{past}\ndelay 10ms 50ms\nsettle 0s\nleave 120\nwait 500ms").output
  expect output.contains("] settled after 0s") and output.contains("120 has left")
  if output.contains("BROKEN") { "BROKEN" } else { "correct" }
}

test "a leave reaches a predecessor that has yet to probe the node" {
  // 120 starts again, and a lookup leads it to its successor. 60's next probe is on its way.
  past = "delay 0ms 0ms\nstart 60\njoin 120 250 via 60\nwait 30001ms\ncrash 120\nstart 120\n"
    + "lookup 130 from 250\nwait 998ms\ndelay 50ms 50ms\nwait 1ms\ndelay 0ms 0ms\nwait 1ms"
  expect verdict_after_leave(past) == "correct"
}

test "a leave isn't upset by a farewell from an earlier life of the node that comes next" {
  // That farewell names 230, which has crashed since. It's sent 6 times, and reaches 60 from 90.1s.
  past = "delay 0ms 0ms\nstart 10\njoin 60 200 230 via 10\nwait 30100ms\ndelay 1m 1m\nleave 200\n"
    + "delay 0ms 0ms\ncrash 230\nwait 10s\njoin 120 via 10\nwait 10s\njoin 200 via 10\n"
    + "wait {38700 + 20 * each(0..10)}ms"
  expect verdict_after_leave(past) == "correct"
}

test "a command that ends with its node's crash doesn't spare another that's due with it" {
  command = each("lookup 130 from 10", "put 130 ann from 10", "get 50 from 10", "leave 10")
  output =
    run_script("{instant_ring().script}delay 20ms 20ms\ncrash 10 120 in 10ms\n{command}").output
  expect output.contains("[30.110s] end: the ring of 2 nodes is BROKEN")
}

// Its numbers are at the ends of their ranges, and of the ranges of the types that they go into.
fn extreme_script(edit rng: random.Rng) -> Text {
  counts = [1, 2, 1 << 32, 1 << 56, (1 << 56) + 1, Int.max_value() - 1, Int.max_value()]
  successors = pick(edit rng, counts)
  copies = pick(edit rng, counts.filter(count => count - 1 <= successors))
  bits = pick(edit rng, [1, 2, 63, 64])
  top = u64.max_value() >> (64 - bits)
  ids = [0, 1, top / 2, top - 1, top]
  times: List<Str> = ["0ms", "1ms", "3s", "10000y", "1152921504606846ms"]

  // A long wait is only quick while no node is running.
  var text = "bits {bits}\nsuccessors {successors}\ncopies {copies}\n"
  text.add("wait {pick(edit rng, ["0ms", "9999y", "10000y"])}\nstart 0\nsettle {times[4]}\n")
  for turn in 0..40 {
    (id, other) = (pick(edit rng, ids), pick(edit rng, ids))
    longest = rng.below(times.size)
    text.add(match rng.below(16) {
      0 => "start {id}"
      1..=3 => "join {id} via {other}"
      4 => "crash {id} in {times[longest]}"
      5 | 6 => "leave {id}"
      7 => "lookup {other} from {id}"
      8 | 9 => "put {other} {turn} from {id}"
      10 => "get {other} from {id}"
      11 => "delay {times[rng.below(longest + 1)]} {times[longest]}"
      12 => "{pick(edit rng, ["loss", "duplicate"])} {pick(edit rng, [0, 100])}"
      13 => "check\nshow\nentries"
      else => "{pick(edit rng, ["wait", "settle"])} 5s"
    })

    text.add("\n")
  }

  text
}

test "no number that a script accepts causes a panic" (seed: u64) {
  var rng = random.new(seed)
  parsed = script.parse(extreme_script(edit rng))
  var world = Simulation.new(parsed.settings, seed)
  for line in parsed.lines {
    // A command that's refused would stop the script, but the rest are still worth trying.
    _ = perform(edit world, line.command) catch mistake {
      expect mistake.message.ends_with(" running") or mistake.message.contains("10,000 years")
    }
  }

  expect check(world, "end").contains("end: ")
}
