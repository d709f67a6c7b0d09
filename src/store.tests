const ann = Entry { key: 250, value: "ann", version: 1 }
const bob = Entry { key: 250, value: "bob", version: 2 }

// Node 50 has this entry, of which there should be two copies.
fn store_with(entry: Entry) -> Store {
  var store = Store.new(50, 2)
  expect store.accept(entry)
  store
}

test "the later put wins, whichever comes first" {
  (first, second) = each((ann, bob), (bob, ann), (bob, bob))
  var store = store_with(first)
  expect store.accept(second) == (first == ann)
  expect store.entries.values() == [bob]
}

fn is_released_by(keepers: List<Id>) -> Bool {
  var store = store_with(ann)
  store.release(ann, Set.of(keepers))
  store.entries.is_empty()
}

test is_released_by {
  [250, 49]    => true
  [255, 0, 60] => true
  [10]         => false
  [10, 50]     => false
  [10, 51]     => false
  [10, 249]    => false
}

test "a value isn't given up because an earlier one was confirmed" {
  var store = store_with(bob)
  store.release(ann, Set.of([Id(10), 20]))
  expect store.entries.values() == [bob]
}

test "a value that was given up can come back, and so can an earlier one" {
  entry = each(bob, ann)
  var store = store_with(bob)
  store.release(bob, Set.of([Id(10), 20]))
  expect store.entries.is_empty()
  expect store.accept(entry) and store.entries.values() == [entry]
}

// There are few of these, so that they often rely on each other.
type Peer = Int where 0 <= it < 5

type FewCopies = Int where 1 <= it <= 3

test "nodes that all give an entry up on each other's word still keep enough copies" (
  copies: FewCopies,
  key: u8,
  releases: List<(Peer, List<Peer>)>,
) {
  entry = Entry { key, value: "ann", version: 1 }
  var stores = List.filled_by(5, at => Store.new(Id(at * 60), copies))
  for edit store in stores { _ = store.accept(entry) }
  for (at, keepers) in releases {
    stores[at].release(entry, Set.of(keepers.map(peer => Id(peer * 60))))
  }

  expect stores.count(store => store.entries.has(key)) >= copies
}
