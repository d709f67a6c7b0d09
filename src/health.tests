import ./circle { Circle }
import ./network { Delay, Percent }
import ./node { Settings }

type ListSize = Int where 1 <= it <= 12

fn settled_ring(ids: [Id], seed: u64 = 1, successor_count: ListSize = 3) -> Simulation {
  var simulation = Simulation.new(Settings { circle: Circle { bits: 5 }, successor_count }, seed)
  simulation.start(ids[0], none)
  for id in ids[1..] { simulation.start(id, ids[0]) }
  expect settle(edit simulation, 1m).is_settled()
  simulation
}

test "a crash leaves a gap and stale pointers, until they're repaired" {
  var simulation = settled_ring([0, 8, 16, 24, 28])
  simulation.crash(16)
  expect survey(simulation) == Health {
    size: 4,
    rings: [],
    gaps: [:dead_successor(8, 16)],
    stale_lists: 3,
    stale_shortcuts: 6,
  }

  expect settle(edit simulation, 1m).rings == [[0, 8, 24, 28]]
}

test "rings that have never met stay split, and settling gives up on time" {
  var simulation = settled_ring([0, 16])
  simulation.start(8, none)
  began = simulation.now
  health = settle(edit simulation, 2500ms)
  expect health.rings == [[0, 16], [8]] and not health.is_correct()
  expect simulation.now - began == 2500ms
}

test "the last survivor owns every key, and a ring can grow from it again" {
  var simulation = settled_ring([0, 8, 16])
  simulation.crash(8)
  simulation.crash(16)
  expect settle(edit simulation, 1m).is_settled()
  expect simulation.node(0).successors.list == [8, 16]
  expect simulation.look_up(0, 5).outcome == :found(0, 0)

  simulation.start(4, 0)
  expect settle(edit simulation, 1m).is_settled()
}

test "shortcuts bridge a gap that's longer than the successor list" {
  var simulation = settled_ring([0, 2, 4, 6, 8, 10, 12, 20, 28])
  for id in [Id(2), 4, 6, 8, 10] { simulation.crash(id) }
  expect settle(edit simulation, 1m).rings == [[0, 12, 20, 28]]
}

type Point = u64 where it < 32
type Seconds = Int where 0 <= it <= 12

type Upset =
  | join(Point)
  | crash(Point)
  | cut_off(List<Point>)
  | heal
  | loss(Percent)
  | delay(Seconds)
  | wait(Seconds)

// Walks clockwise until it meets a live node.
fn first_live(simulation: Simulation, key: Id) -> Id {
  var at = key
  while not simulation.is_running(at) { at = (at + 1) % 32 }
  at
}

fn expect_right_lookups(edit simulation: Simulation) {
  origins = simulation.live_ids()
  for key in Id(0)..32 {
    trace = simulation.look_up(origins[Int(key) % origins.size], key)
    expect trace.outcome is :found(owner, _) and owner == first_live(simulation, key)
    for step in trace.steps {
      if step.note is :decided(:forward(to, _)) {
        expect (key + 32 - to) % 32 < (key + 32 - step.node) % 32
      }
    }
  }
}

// Node 0 is everyone's contact and never crashes, so no group can lose all trace of the others.
test "after any upsets, peace brings one correct ring" (
  seed: u64,
  list_size: ListSize,
  upsets: List<Upset>,
) {
  var simulation = settled_ring([0, 3, 7, 12, 13, 18, 22, 27, 31], seed, list_size)
  simulation.network.duplication = 10
  for upset in upsets {
    match upset {
      :join(id) => if not simulation.is_running(id) { simulation.start(id, 0) }
      :crash(near) => {
        id = first_live(simulation, near)
        if id != 0 { simulation.crash(id) }
      }
      :cut_off(near) => simulation.network.partition(near.map(key => first_live(simulation, key)))
      :heal => simulation.network.heal()
      :loss(percent) => simulation.network.loss = percent
      :delay(most) => simulation.network.delay = Delay { shortest: 0s, longest: most * 250ms }
      :wait(seconds) => simulation.wait(seconds * 1s)
    }
  }

  simulation.network.heal()
  simulation.network.loss = 0
  simulation.network.delay = Delay { shortest: 10ms, longest: 50ms }

  // Late messages, and requests that were being ignored, still have to run out.
  simulation.wait(5s)
  expect settle(edit simulation, 2m).is_settled()
  expect_right_lookups(edit simulation)
}

test "the ring outlasts steady churn on a lossy network" (seed: u64, turns: List<(Point, Point)>) {
  var simulation = settled_ring([1, 5, 9, 14, 20, 21, 26, 30], seed)
  simulation.network.loss = 10
  for (leaving, arriving) in turns {
    if simulation.live_ids().size > 2 { simulation.crash(first_live(simulation, leaving)) }
    if not simulation.is_running(arriving) {
      simulation.start(arriving, first_live(simulation, (arriving + 16) % 32))
    }

    expect settle(edit simulation, 1m).is_settled()
  }

  simulation.network.loss = 0
  simulation.wait(5s)
  expect_right_lookups(edit simulation)
}

test "a correct ring gives right answers while other pointers are still stale" (seed: u64) {
  var simulation = settled_ring([0, 3, 7, 12, 13, 18, 22, 27, 31], seed)
  for id in [Id(7), 18, 31] { simulation.crash(id) }
  simulation.start(16, 3)
  while not survey(simulation).is_correct() { simulation.wait(50ms) }
  expect not survey(simulation).is_settled()
  expect_right_lookups(edit simulation)
}
