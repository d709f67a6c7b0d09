test "each change of a key's word makes a later version" {
  var ledger = Ledger.new(), versions = List<Int>()
  for word in ["ann", "ann", "bob", "ann"] { versions.push(ledger.stamp(7, word).version) }
  expect versions == [1, 1, 2, 3]
  expect ledger.stamp(8, "cy") == Entry { key: 8, value: "cy", version: 1 }
}

test "the latest value is the last put that was taken, in whatever order they were" {
  var ledger = Ledger.new()
  ann = ledger.stamp(7, "ann")
  bob = ledger.stamp(7, "bob")
  _ = ledger.stamp(7, "cy")
  expect ledger.latest.is_empty()

  ledger.on_taken(bob)
  ledger.on_taken(ann)
  expect ledger.latest.values() == [bob]
}
