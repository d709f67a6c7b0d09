const ann = Entry { key: 250, value: "ann", version: 1 }
const bob = Entry { key: 250, value: "bob", version: 2 }

// Node 50 has this entry, of which there should be two copies.
fn store_with(entry: Entry) -> Store {
  var store = Store.new(50, 2)
  expect store.accept(entry)
  store
}

test "the later put wins, whichever comes first" {
  (first, second) = each((ann, bob), (bob, ann), (bob, bob))
  var store = store_with(first)
  expect store.accept(second) == (first == ann)
  expect store.entries.values() == [bob]
}

fn is_released_by(keepers: List<Id>) -> Bool {
  var store = store_with(ann)
  store.release(ann, Set.of(keepers))
  store.entries.is_empty()
}

test is_released_by {
  [250, 49]    => true
  [255, 0, 60] => true
  [10]         => false
  [10, 50]     => false
  [10, 51]     => false
  [10, 249]    => false
}

test "a value isn't given up because an earlier one was confirmed" {
  var store = store_with(bob)
  store.release(ann, Set.of([Id(10), 20]))
  expect store.entries.values() == [bob]
}

test "a value that was given up can come back, but an earlier one can't" {
  var store = store_with(bob)
  store.release(bob, Set.of([Id(10), 20]))
  expect not store.accept(ann) and store.entries.is_empty()
  expect store.accept(bob)
}
