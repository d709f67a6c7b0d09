const first = Serial { life: 1, count: 1 }
const neighbors = Reply.neighbors(1, none, [])

fn probing_7() -> Outbox {
  var outbox = Outbox.new(3, 1)
  outbox.request(7, :probe)
  outbox
}

test "a request is sent six times, and then given up" {
  var outbox = probing_7()
  for sends in 1..=6 {
    expect outbox.take_actions()
      == [:send(7, :request(first, :probe)), :set_timer(200ms, :reply_due(first))]
    expect (outbox.on_reply_due(first) is not none) == (sends == 6)
  }

  expect outbox.take_actions().is_empty()
  expect outbox.accept_reply(7, first, neighbors) is none
}

test "a reply counts once, and ends the resending" {
  var outbox = probing_7()
  _ = outbox.take_actions()
  expect outbox.accept_reply(7, first, neighbors) == :probe
  expect outbox.accept_reply(7, first, neighbors) is none
  expect outbox.on_reply_due(first) is none
  expect outbox.take_actions().is_empty()
}

test "a reply from another peer, or to an earlier life, doesn't count" {
  var outbox = probing_7()
  expect outbox.accept_reply(8, first, neighbors) is none
  expect outbox.accept_reply(7, Serial { life: 0, count: 1 }, neighbors) is none
}
