import ./circle { Circle }

// The ring in the Chord paper, whose nodes all join at once.
fn paper_ring() -> Simulation {
  var simulation = Simulation.new(Settings { circle: Circle { bits: 6 } }, 1)
  simulation.start(8, none)
  for id in [Id(1), 14, 21, 32, 38, 42, 48, 51, 56] { simulation.start(id, 8) }
  simulation.wait(20s)
  simulation
}

test "nodes that join at once find their neighbors" {
  simulation = paper_ring()
  expect simulation.node(8).successors.list == [14, 21, 32]
  expect simulation.node(51).successors.list == [56, 1, 8]
  expect simulation.node(1).predecessor == 56
}

test "the ring closes over two neighbors that crash" {
  var simulation = paper_ring()
  simulation.crash(56)
  simulation.crash(1)
  simulation.wait(10s)
  expect simulation.node(51).successors.list == [8, 14, 21]
  expect simulation.node(42).successors.list == [48, 51, 8]
  expect simulation.node(8).predecessor == 51
}

test "a node that's cut off keeps its successors, and comes back with them" {
  var simulation = paper_ring()
  simulation.network.partition([21])
  simulation.wait(1m)
  expect simulation.node(21).successors.list == [32, 38, 42]
  expect simulation.node(14).successors.list == [32, 38, 42]

  simulation.network.heal()
  simulation.wait(10s)
  expect simulation.node(14).successors.list == [21, 32, 38]
}

test "a crash comes on time, and spares a later node with the same identifier" {
  var simulation = paper_ring()
  simulation.crash_later(14, 1s)
  simulation.crash_later(21, 1s)
  simulation.crash(21)
  simulation.start(21, 8)
  simulation.wait(999ms)
  expect simulation.is_running(14)

  simulation.wait(1ms)
  expect not simulation.is_running(14) and simulation.is_running(21)
}

test "shortcuts are found, and repaired after a crash and a join" {
  var simulation = paper_ring()
  expect simulation.node(8).shortcuts.by_power == [14, 14, 14, 21, 32, 42]
  expect simulation.node(42).shortcuts.by_power == [48, 48, 48, 51, 1, 14]

  simulation.crash(42)
  simulation.start(26, 1)
  simulation.wait(20s)
  expect simulation.node(8).shortcuts.by_power == [14, 14, 14, 21, 26, 48]
}

test "a lookup takes the longest shortcut that stops short of the key" {
  var simulation = paper_ring()
  trace = simulation.look_up(8, 54)
  expect hops_of(trace) == [(8, 42), (42, 51)] and trace.outcome == :found(56, 2)
}

fn hops_of(trace: Trace) -> List<(Id, Id)> {
  trace.steps.filter_map(step => {
    if step.note is :decided(:forward(to, _)) { (step.node, to) } else { none }
  })
}

test "a lookup is handed on across zero" {
  var simulation = paper_ring()
  trace = simulation.look_up(48, 10)
  expect hops_of(trace) == [(48, 1), (1, 8)] and trace.outcome == :found(14, 2)
}

test "a lookup steps round a node that has just crashed" {
  var simulation = paper_ring()
  simulation.crash(1)
  trace = simulation.look_up(48, 10)
  expect hops_of(trace) == [(48, 1), (48, 56), (56, 8)] and trace.outcome == :found(14, 2)
}

test "duplicated messages don't multiply a lookup" {
  var simulation = paper_ring()
  simulation.network.duplication = 100
  expect hops_of(simulation.look_up(48, 10)) == [(48, 1), (1, 8)]
}

test "a lookup that's lost with a node is tried again" {
  var simulation = paper_ring()
  simulation.crash(8)
  simulation.crash_later(1, 100ms)  // By then it has taken the lookup, and is waiting for 8.
  trace = simulation.look_up(48, 10)
  expect trace.steps.any(step => step.note == :retried(2))
  expect trace.outcome is :found(14, _)
}

test "a lookup ends if its origin crashes, or never gets into the ring" {
  var simulation = paper_ring()
  simulation.crash_later(48, 1ms)
  expect simulation.look_up(48, 10).outcome == :origin_crashed

  simulation.network.partition([60])
  simulation.start(60, 8)
  trace = simulation.look_up(60, 10)
  expect trace.outcome == :gave_up and trace.took == 75s
}

test "the two rings that a partition leaves become one again" {
  var simulation = paper_ring()
  simulation.network.partition([1, 21, 38, 42, 56])
  simulation.wait(1m)
  expect simulation.node(1).successors.list == [21, 38, 42]
  expect simulation.node(8).successors.list == [14, 32, 48]

  simulation.network.heal()
  simulation.wait(30s)
  ids = simulation.live_ids()
  for at, id in ids {
    expect simulation.node(id).successors.next() == ids[(at + 1) % ids.size]
  }
}

test "an answer to a node's old life isn't taken for the answer to its new lookup" {
  var simulation = paper_ring()
  simulation.network.delay = Delay { shortest: 500ms, longest: 500ms }
  simulation.crash_later(8, 600ms)
  first = simulation.look_up(8, 20)
  expect first.outcome == :origin_crashed
  expect first.steps.any(step => step.note == :decided(:successor_owns(21)))

  simulation.start(8, 32)
  expect simulation.look_up(8, 40).outcome is :found(42, _)
}
