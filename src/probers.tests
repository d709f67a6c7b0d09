// These are node 50's probers.
fn probed_by(peers: [Id]) -> Probers {
  var probers = Probers.new(50)
  for peer in peers { probers.on_probe(peer) }
  probers
}

test "the nearest prober is the predecessor, but a farewell names the last" {
  probers = probed_by([200, 40, 30])
  expect probers.predecessor == 40 and probers.likeliest() == 30
}

test "a predecessor that goes quiet is forgotten, and no other takes its place until it probes" {
  var probers = probed_by([40])
  for _ in 0..rounds_remembered { probers.on_round() }
  probers.on_probe(30)
  expect probers.predecessor == 40

  probers.on_round()
  expect probers.predecessor is none and probers.all() == [30]
}

fn predecessor_after_farewell(previous: Id?, next: Id) -> Id? {
  var probers = probed_by([40])
  probers.on_farewell(40, Farewell { previous, next })
  probers.predecessor
}

test predecessor_after_farewell {
  30, 50   => 30
  30, 45   => none
  50, 50   => none
  none, 50 => none
}
