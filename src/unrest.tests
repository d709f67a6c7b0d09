// Each character is a round, and names the successor, or is a dash for none. The result has an x
// for each round with no repair.
fn pauses(successors: Str) -> Text {
  var unrest = Unrest.new(), marks = ""
  for next in successors.bytes {
    unrest.on_round(Neighbors { previous: 0, next: if next == '-' { none } else { Id(next) } })
    marks.add(if unrest.allows_repair() { "." } else { "x" })
  }

  marks
}

test pauses {
  "aaaa-bbb"         => "....x..."
  "aaaabbbbccccdddd" => "................"
  "abcdeeeeeeee"     => "...xxxxxxx.."
  "abcdefgggggggg"   => "...xxxxxxxxx.."
  "abc--------d"     => "...xxxxxxxxx"
  "-----------a"     => "xxxxxxxxxxx."
}
