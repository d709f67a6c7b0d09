test "one answer fills every shortcut that it covers, and those lose their turn" {
  var shortcuts = Shortcuts.new(Circle { bits: 6 }, 42)
  expect shortcuts.take_due() == 0
  shortcuts.on_found(0, 48)
  expect shortcuts.by_power == [48, 48, 48, none, none, none]

  expect shortcuts.take_due() == 3
  expect shortcuts.take_due() == 4  // A lookup that gets no answer doesn't hold up the rest.
  shortcuts.on_found(4, 10)
  expect shortcuts.by_power == [48, 48, 48, none, 10, 10]
  expect shortcuts.take_due() == 0
}

test "a silent peer is forgotten everywhere" {
  var shortcuts = Shortcuts.new(Circle { bits: 3 }, 0)
  shortcuts.on_found(0, 2)
  shortcuts.on_found(2, 5)
  shortcuts.forget(2)
  expect shortcuts.by_power == [none, none, 5] and shortcuts.peers() == [5]
}
