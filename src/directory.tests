// These tests play the part of the node for one directory, whose identifier is 50.

const neighbors = Neighbors { previous: 40, next: 60 }

fn directory_with(keys: [Id], copies: Copies = 2) -> Directory {
  var directory = Directory.new(50, copies)
  directory.hear(keys.map(key => Entry { key, value: "ann", version: 2 }))
  directory
}

fn Directory.hear(edit self, take entries: List<Entry>) {
  _ = @serve(:store(0, Batch { entries: Frozen.of(entries) }), [])
  _ = @errands()
}

// What it has asked of other nodes since this was last called.
fn Directory.errands(edit self) -> List<(Id, Errand)> {
  var errands = List<(Id, Errand)>()
  while @next_chore([60, 70]) is some(chore) {
    if chore is :ask(peer, errand) { errands.push((peer, errand)) }
  }

  errands
}

fn Directory.handed_keys(edit self) -> List<(Id, List<Id>)> {
  @errands().filter_map(((peer, errand)) => {
    if errand is :store(_, batch) | :bequeath(_, batch) {
      (peer, batch.entries.value.map(entry => entry.key))
    } else {
      none
    }
  })
}

test "an owner hands its own entries to its successor in one message" {
  var directory = directory_with([40, 41, 50, 51])
  expect directory.on_round(neighbors).is_empty()
  expect directory.handed_keys() == [(60, [41, 50])]
}

test "a copy becomes a stray unless its own value keeps being handed to it" {
  version = each(1, 2)
  var directory = directory_with([30]), strays = List<Id>()
  for _ in 0..stray_after {
    strays.extend(directory.on_round(neighbors))
    directory.hear([Entry { key: 30, value: "ann", version }])
  }

  expect strays.has(30) == (version == 1)
}

test "one answer places all the strays up to the owner, even across zero" {
  var directory = directory_with([249, 250, 0, 10, 11])
  directory.on_found(250, 10)
  expect directory.handed_keys() == [(10, [250, 0, 10])]
}

test "a stray is only handed to nodes that are nearer to its key" {
  var directory = directory_with([5])
  directory.on_found(5, each(Id(50), 60, 4))
  expect directory.errands().is_empty()

  directory.on_found(5, 10)
  to_owner = directory.errands()
  directory.on_receipt(10, to_owner[0].1, :stored([20, 50, 60]))
  expect directory.handed_keys() == [(20, [5])]
}

test "lookups of strays begin few, and grow while they're answered" {
  var directory = directory_with(List.filled_by(100, at => Id(100 + at)), each(2, 20))
  for _ in 1..stray_after { _ = directory.on_round(neighbors) }
  expect directory.on_round(neighbors) == [100, 150]

  for key in [Id(100), 150] { directory.on_found(key, key) }
  expect directory.on_round(neighbors).size == 6
  expect directory.on_round(neighbors).size == 2
}

test "a surplus copy goes only once the owner and its successor have both confirmed" {
  last_receipt = each<Receipt?>(:stored([30]), none)
  var directory = directory_with([5])
  directory.on_found(5, 10)
  to_owner = directory.errands()
  directory.on_receipt(10, to_owner[0].1, :stored([20]))
  to_successor = directory.errands()
  expect to_successor[0].0 == 20 and directory.store.entries.has(5)

  directory.on_receipt(20, to_successor[0].1, last_receipt)
  expect directory.store.entries.has(5) == (last_receipt is none)
  expect directory.handovers.is_empty()
}

test "a stray is in one handover at a time" {
  var directory = directory_with([5, 6])
  for key in [Id(6), 5, 5] { directory.on_found(key, 10) }
  expect directory.handed_keys() == [(10, [6]), (10, [5])]
}

test "a surplus copy stays if the node has confirmed it during the handover" {
  var directory = directory_with([5, 6])
  directory.on_found(5, 10)
  to_owner = directory.errands()
  directory.hear([Entry { key: 5, value: "ann", version: 2 }])
  directory.on_receipt(10, to_owner[0].1, :stored([20]))
  to_successor = directory.errands()
  directory.on_receipt(20, to_successor[0].1, :stored([]))
  expect directory.store.entries.keys() == [5] and directory.custody.keys() == [5]
}

test "a leaving node hands each entry to those that should hold it afterward" {
  var directory = directory_with([45])
  copy_of_40 = Entry { key: 35, value: "bob", version: 1 }
  batch = Batch { entries: Frozen.of([copy_of_40]), holders: Frozen.of([40, 50]) }
  _ = directory.serve(:store(0, batch), [])
  directory.hand_on([60, 70, 80])
  expect directory.handed_keys() == [(60, [45]), (70, [45]), (40, [35]), (60, [35])]
}

test "a node confirms nothing while it's leaving, and does again if it has to stay" {
  receipt = each<Receipt?>(:stored([]), none)
  entry = Entry { key: 6, value: "bob", version: 1 }
  late = Errand.store(0, Batch { entries: Frozen.of([entry]) })
  var directory = directory_with([5])
  directory.hand_on([60, 70])
  asked = directory.errands()
  expect directory.serve(late, []) is none and not directory.store.entries.has(6)

  for (peer, errand) in asked { directory.on_receipt(peer, errand, receipt) }
  expect directory.has_handed_on() == (receipt is not none)
  expect (directory.serve(late, []) is none) == directory.has_handed_on()
}
