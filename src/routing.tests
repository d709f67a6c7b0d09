// Node 42 of the ring in the Chord paper, which has 1, 8, 14, 21, 32, 38, 42, 48, 51 and 56.
fn node_42() -> Successors {
  var successors = Successors.joining(42, 2)
  successors.on_answer(48, [51, 56])
  successors
}

const shortcuts_of_42: List<Id?> = [48, 48, 48, 51, 1, 14]

fn decision_at_42(key: Id, silent: [Id]) -> Decision {
  decide(node_42(), shortcuts_of_42, key, silent)
}

test decision_at_42 {
  42, []          => :own_id
  43, []          => :successor_owns(48)
  48, []          => :successor_owns(48)
  49, []          => :forward(48, :successor(0))
  0, []           => :forward(51, :successor(1))
  1, []           => :forward(51, :successor(1))
  2, []           => :forward(1, :shortcut(4))
  41, []          => :forward(14, :shortcut(5))
  41, [14]        => :forward(1, :shortcut(4))
  41, [14, 1, 51] => :forward(48, :successor(0))
  10, [1, 51, 48] => :stuck
}

test "a founder owns every key, and a node that's still joining owns none" {
  expect decide(Successors.founding(42, 2), [], 7, []) == :alone
  expect decide(Successors.joining(42, 2), [], 42, []) == :stuck
}

test "a node doesn't name a successor that has fallen silent" {
  var successors = node_42()
  successors.on_silence(48, [])
  expect decide(successors, shortcuts_of_42, 45, []) == :stuck
  expect decide(successors, shortcuts_of_42, 2, []) == :forward(1, :shortcut(4))
}

test "a node with a long list backs away from peers that ignore it" {
  var successors = Successors.joining(0, 200), tried = List<Id>()
  successors.on_answer(1, List.filled_by(199, i => Id(i + 2)))
  while decide(successors, [], 250, tried) is :forward(to, _) { tried.push(to) }
  expect tried[..6] == [200, 100, 50, 25, 16, 15] and tried.size == 20
}

type SmallId = u64 where it < 64

test "a hop goes to the known peer with the fewest steps left" (key: SmallId, far: [SmallId]) {
  if decide(node_42(), far.map(id => some(id)), key, []) is :forward(to, _) {
    left = (far + [48, 51]).filter(id => id != key).map(id => (key + 64 - id) % 64)
    expect (key + 64 - to) % 64 == left.min()
  }
}
