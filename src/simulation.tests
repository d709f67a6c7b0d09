// The ring in the Chord paper, whose nodes all join at once.
fn paper_ring() -> Simulation {
  var simulation = Simulation.new(Settings {}, 1)
  simulation.start(8, none)
  for id in [Id(1), 14, 21, 32, 38, 42, 48, 51, 56] { simulation.start(id, 8) }
  simulation.wait(20s)
  simulation
}

test "nodes that join at once find their neighbors" {
  simulation = paper_ring()
  expect simulation.node(8).successors.list == [14, 21, 32]
  expect simulation.node(51).successors.list == [56, 1, 8]
  expect simulation.node(1).predecessor == 56
}

test "the ring closes over two neighbors that crash" {
  var simulation = paper_ring()
  simulation.crash(56)
  simulation.crash(1)
  simulation.wait(10s)
  expect simulation.node(51).successors.list == [8, 14, 21]
  expect simulation.node(42).successors.list == [48, 51, 8]
  expect simulation.node(8).predecessor == 51
}

test "a node that's cut off keeps its successors, and comes back with them" {
  var simulation = paper_ring()
  simulation.network.partition([21])
  simulation.wait(1m)
  expect simulation.node(21).successors.list == [32, 38, 42]
  expect simulation.node(14).successors.list == [32, 38, 42]

  simulation.network.heal()
  simulation.wait(10s)
  expect simulation.node(14).successors.list == [21, 32, 38]
}

test "a crash comes on time, and spares a later node with the same identifier" {
  var simulation = paper_ring()
  simulation.crash_later(14, 1s)
  simulation.crash_later(21, 1s)
  simulation.crash(21)
  simulation.start(21, 8)
  simulation.wait(999ms)
  expect simulation.is_running(14)

  simulation.wait(1ms)
  expect not simulation.is_running(14) and simulation.is_running(21)
}
