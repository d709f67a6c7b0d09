test "owners and neighbors wrap at zero" {
  members = Members.new([30, 10, 20])
  expect [Id(0), 10, 11, 30, 31].map(key => members.owner(key)) == [10, 10, 20, 30, 10]
  expect members.ids.map(id => members.next(id)) == [20, 30, 10]
  expect members.has(20) and not members.has(21) and not Members.new([]).has(0)
}
