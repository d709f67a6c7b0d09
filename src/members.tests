test "owners and neighbors wrap at zero" {
  members = Members.new([30, 10, 20])
  expect [Id(0), 10, 11, 30, 31].map(key => members.owner(key)) == [10, 10, 20, 30, 10]
  expect members.ids.map(id => members.next(id)) == [20, 30, 10]
  expect members.has(20) and not members.has(21) and not Members.new([]).has(0)
}

fn holders_of(key: Id, count: Copies) -> List<Id> { Members.new([60, 10, 200]).holders(key, count) }

test holders_of {
  60, 1  => [60]
  61, 2  => [200, 10]
  201, 2 => [10, 60]
  11, 9  => [60, 200, 10]
}

expect Members.new([]).holders(5, 2).is_empty()
