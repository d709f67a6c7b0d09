// These tests play the part of the node for one directory, whose identifier is 50.

pub fn directory_with(keys: [Id], copies: Copies = 2) -> Directory {
  var directory = Directory.new(50, copies)
  hear(edit directory, keys.map(key => Entry { key, value: "ann", version: 2 }))
  directory
}

pub fn hear(edit directory: Directory, take entries: List<Entry>) {
  _ = directory.serve(:store(0, Batch { entries: Frozen.of(entries) }), [])
  _ = errands(edit directory)
}

// What it has asked of other nodes since this was last called.
pub fn errands(edit directory: Directory) -> List<(Id, Errand)> {
  var asked = List<(Id, Errand)>()
  while directory.next_chore([60, 70]) is some(chore) {
    if chore is :ask(peer, errand) { asked.push((peer, errand)) }
  }

  asked
}

pub fn handed_keys(edit directory: Directory) -> List<(Id, List<Id>)> {
  errands(edit directory).filter_map(((peer, errand)) => {
    if errand is :store(_, batch) | :bequeath(_, batch) {
      (peer, batch.entries.value.map(entry => entry.key))
    } else {
      none
    }
  })
}

test "a stray is only handed to nodes that are nearer to its key" {
  var directory = directory_with([5])
  directory.on_found(5, each(Id(50), 60, 4))
  expect errands(edit directory).is_empty()

  directory.on_found(5, 10)
  to_owner = errands(edit directory)
  directory.on_receipt(10, to_owner[0].1, :stored([20, 50, 60]))
  expect handed_keys(edit directory) == [(20, [5])]
}

test "a surplus copy goes only once the owner and its successor have both confirmed" {
  last_receipt = each<Receipt?>(:stored([30]), none)
  var directory = directory_with([5])
  directory.on_found(5, 10)
  to_owner = errands(edit directory)
  directory.on_receipt(10, to_owner[0].1, :stored([20]))
  to_successor = errands(edit directory)
  expect to_successor[0].0 == 20 and directory.store.entries.has(5)

  directory.on_receipt(20, to_successor[0].1, last_receipt)
  expect directory.store.entries.has(5) == (last_receipt is none)
  expect directory.handovers.is_empty()
}
