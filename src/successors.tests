// Node 50's list, after an answer from `peer`.
fn linked(peer: Id, theirs: [Id]) -> Successors {
  var successors = Successors.joining(50, 3)
  successors.on_answer(peer, theirs)
  successors
}

test "the list is the peer and then its own list, as far as there's room" {
  expect linked(60, [0, 10, 20]).list == [60, 0, 10]
}

test "the list stops before it comes round to the node" {
  expect linked(60, [50, 55]).list == [60]
  expect linked(60, [10, 55]).list == [60, 10]
}

test "a closer peer takes over, and a late answer from a farther one is ignored" {
  var successors = linked(10, [20])
  successors.on_answer(60, [10, 20])
  successors.on_answer(10, [20, 30])
  expect successors.list == [60, 10, 20]
}

test "the second successor only moves up once it has answered" {
  var successors = linked(60, [0, 10])
  successors.on_silence(60, [])
  expect successors.next() == 60 and successors.awaited() == 0

  successors.on_answer(0, [10, 20])
  expect successors.list == [0, 10, 20] and successors.standing == :linked
}

test "silence from some other peer changes nothing" {
  var successors = linked(60, [0, 10])
  successors.on_silence(55, [])
  expect successors == linked(60, [0, 10])
}

test "a node asks all that it knows, nearest first, and keeps its list if nobody answers" {
  var successors = linked(60, [0]), asked = List<Id>()
  while successors.awaited() is some(peer) {
    asked.push(peer)
    successors.on_silence(peer, [40, 0, 50, 20, 20, 60])
  }

  expect asked == [60, 0, 20, 40]
  expect successors.list == [60, 0] and successors.next() == 50
  expect successors.would_adopt(45) and not successors.would_adopt(50)
}
