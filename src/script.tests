fn command(line: Str) -> Command { parse(line).lines[0].command }

test command {
  "start 0"          => :start(0)
  "join 1 255 via 0" => :join([1, 255], 0)
  "crash 1 2"        => :crash([1, 2], none)
  "crash 1 in 30ms"  => :crash([1], 30ms)
  "leave 1"          => :leave(1)
  "lookup 9 from 1"  => :look_up(9, 1)
  "put 9 a from 1"   => :put(9, "a", 1)
  "get 9 from 1"     => :get(9, 1)
  "wait 1m30s"       => :wait(90s)
  "settle"           => :settle(2m)
  "settle 5s"        => :settle(5s)
  "check"            => :check
  "show"             => :show
  "entries"          => :entries
  "loss 20%"         => :loss(20)
  "duplicate 100"    => :duplicate(100)
  "delay 0ms 1s"     => :delay(Delay { shortest: 0s, longest: 1s })
  "partition 3 4"    => :partition([3, 4])
  "heal"             => :heal
}

test "settings come first, and comments and blank lines only count as lines" {
  script = parse("bits 64 # wide\r\n\nsuccessors 5\n\t start  18446744073709551615")
  expect script.settings == Settings { circle: Circle { bits: 64 }, successor_count: 5 }
  expect script.lines == [Line { number: 4, command: :start(u64.max_value()) }]
}

fn complaint(text: Str) -> Text {
  _ = parse(text) catch e { return "{e.line}: {e.message}" }
  "none"
}

test complaint {
  "\nquit 3"         => `2: "quit" isn't a command`
  "leave 3 4"        => "1: expected: leave NODE"
  "bits 0"           => "1: expected: bits N, from 1 to 64"
  "bits 65"          => "1: expected: bits N, from 1 to 64"
  "successors 0"     => "1: expected: successors N, from 1 up"
  "start 1\nbits 4"  => "2: bits has to come before the commands"
  "bits 4\nstart 16" => `2: "16" isn't an identifier from 0 to 15`
  "lookup -1 from 2" => `1: "-1" isn't an identifier from 0 to 255`
  "put 9 a b from 1" => "1: expected: put KEY VALUE from NODE"
  "get 9 a from 1"   => "1: expected: get KEY from NODE"
  "join via 2"       => "1: expected: join NODE... via NODE"
  "crash 4 4"        => "1: 4 is listed twice"
  "partition"        => "1: expected: partition NODE..."
  "loss 101%"        => "1: expected: loss PERCENT, from 0% to 100%"
  "delay 2s 1s"      => "1: the shortest delay has to come first"
  "wait -1s"         => `1: "-1s" isn't a time in whole milliseconds, such as 250ms, 5s or 2m`
  "wait 5us"         => `1: "5us" isn't a time in whole milliseconds, such as 250ms, 5s or 2m`
  "check now"        => "1: expected: check"
  "check\rcheck"     => "1: expected: check"
}

fn copies(text: Str) -> Int { parse(text).settings.copies }

test copies {
  "successors 1"                   => 2
  "copies 1"                       => 1
  "copies 4"                       => 4
  "copies 6\nbits 4\nsuccessors 5" => 6
  "successors 5\ncopies 6"         => 6
}

test "copies has to be from 1 to one more than successors" {
  (text, line) = each(
    ("copies 0", 1),
    ("copies", 1),
    ("bits 4\ncopies 5", 2),
    ("copies 3\nsuccessors 1\nstart 10", 1),
    ("successors 1\ncopies 3", 2),
  )
  expect complaint(text) == "{line}: expected: copies N, from 1 to one more than successors"
}

expect complaint("start 1\ncopies 1") == "2: copies has to come before the commands"
