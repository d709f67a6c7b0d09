// These tests drive the repair of node 50 through its directory.
import ./directory { directory_with, errands, handed_keys, hear }

const neighbors = Neighbors { previous: 40, next: 60 }

test "an owner hands its own entries to its successor in one message" {
  var directory = directory_with([40, 41, 50, 51])
  expect directory.on_round(neighbors).is_empty()
  expect handed_keys(edit directory) == [(60, [41, 50])]
}

test "a copy becomes a stray unless its own value keeps being handed to it" {
  version = each(1, 2)
  var directory = directory_with([30]), strays = List<Id>()
  for _ in 0..stray_after {
    strays.extend(directory.on_round(neighbors))
    hear(edit directory, [Entry { key: 30, value: "ann", version }])
  }

  expect strays.has(30) == (version == 1)
}

test "one answer places all the strays up to the owner, even across zero" {
  var directory = directory_with([249, 250, 0, 10, 11])
  directory.on_found(250, 10)
  expect handed_keys(edit directory) == [(10, [250, 0, 10])]
}

test "lookups of strays begin few, and grow while they're answered" {
  var directory = directory_with(List.filled_by(100, at => Id(100 + at)), each(2, 20))
  for _ in 1..stray_after { _ = directory.on_round(neighbors) }
  expect directory.on_round(neighbors) == [100, 150]

  for key in [Id(100), 150] { directory.on_found(key, key) }
  expect directory.on_round(neighbors).size == 6
  expect directory.on_round(neighbors).size == 2
}

test "a stray is in one handover at a time" {
  var directory = directory_with([5, 6])
  for key in [Id(6), 5, 5] { directory.on_found(key, 10) }
  expect handed_keys(edit directory) == [(10, [6]), (10, [5])]
}

test "a surplus copy stays if the node has confirmed it during the handover" {
  var directory = directory_with([5, 6])
  directory.on_found(5, 10)
  to_owner = errands(edit directory)
  hear(edit directory, [Entry { key: 5, value: "ann", version: 2 }])
  directory.on_receipt(10, to_owner[0].1, :stored([20]))
  to_successor = errands(edit directory)
  directory.on_receipt(20, to_successor[0].1, :stored([]))
  expect directory.store.entries.keys() == [5] and directory.repair.custody.keys() == [5]
}
