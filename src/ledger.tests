test "each change of a key's word makes a later version" {
  var ledger = Ledger.new(), versions = List<Int>()
  for word in ["ann", "ann", "bob", "ann"] { versions.push(ledger.stamp(7, word).version) }
  expect versions == [1, 1, 2, 3]
  expect ledger.stamp(8, "cy") == Entry { key: 8, value: "cy", version: 1 }
}
