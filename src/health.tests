import random
import ./network { Delay, Percent }
import ./rings { circle_of_32, make_peace, settled_ring }

test "a crash leaves a gap and stale pointers, until they're repaired" {
  var simulation = settled_ring([0, 8, 16, 24, 28], circle_of_32())
  simulation.crash(16)
  expect survey(simulation) == Health {
    size: 4,
    rings: [],
    gaps: [:dead_successor(8, 16)],
    stale_lists: 3,
    stale_shortcuts: 6,
  }

  expect settle(edit simulation, 1m).rings == [[0, 8, 24, 28]]
}

test "rings that have never met stay split, and settling gives up on time" {
  var simulation = settled_ring([0, 16], circle_of_32())
  simulation.start(8, none)
  began = simulation.now
  health = settle(edit simulation, 2500ms)
  expect health.rings == [[0, 16], [8]] and not health.is_correct()
  expect simulation.now - began == 2500ms
}

test "the last survivor owns every key, and a ring can grow from it again" {
  var simulation = settled_ring([0, 8, 16], circle_of_32())
  simulation.crash(8)
  simulation.crash(16)
  expect settle(edit simulation, 1m).is_settled()
  expect simulation.node(0).successors.list == [8, 16]
  expect simulation.look_up(0, 5).outcome == :found(0, 0)

  simulation.start(4, 0)
  expect settle(edit simulation, 1m).is_settled()
}

test "shortcuts bridge a gap that's longer than the successor list" {
  var simulation = settled_ring([0, 2, 4, 6, 8, 10, 12, 20, 28], circle_of_32())
  for id in [Id(2), 4, 6, 8, 10] { simulation.crash(id) }
  expect settle(edit simulation, 1m).rings == [[0, 12, 20, 28]]
}

type ListSize = Int where 1 <= it <= 12
type Point = u64 where it < 32
type Seconds = Int where 0 <= it <= 12

type Upset =
  | join(Point)
  | crash(Point)
  | cut_off(List<Point>)
  | heal
  | loss(Percent)
  | delay(Seconds)
  | wait(Seconds)

// Walks clockwise until it meets a live node.
fn first_live(simulation: Simulation, key: Id) -> Id {
  var at = key
  while not simulation.is_running(at) { at = (at + 1) % 32 }
  at
}

fn expect_right_lookups(edit simulation: Simulation) {
  origins = simulation.live_ids()
  for key in Id(0)..32 {
    trace = simulation.look_up(origins[Int(key) % origins.size], key)
    expect trace.outcome is some(:found(owner, _)) and owner == first_live(simulation, key)
    for step in trace.steps {
      if step.note is :decided(:forward(to, _)) {
        expect (key + 32 - to) % 32 < (key + 32 - step.node) % 32
      }
    }
  }
}

// Node 0 is everyone's contact and never crashes, so no group can lose all trace of the others.
test "after any upsets, peace brings one correct ring" (
  seed: u64,
  list_size: ListSize,
  upsets: List<Upset>,
) {
  var simulation = settled_ring([0, 3, 7, 12, 13, 18, 22, 27, 31], circle_of_32(list_size), seed)
  simulation.network.duplication = 10
  for upset in upsets {
    match upset {
      :join(id) => if not simulation.is_running(id) { simulation.start(id, 0) }
      :crash(near) => {
        id = first_live(simulation, near)
        if id != 0 { simulation.crash(id) }
      }
      :cut_off(near) => simulation.network.partition(near.map(key => first_live(simulation, key)))
      :heal => simulation.network.heal()
      :loss(percent) => simulation.network.loss = percent
      :delay(most) => simulation.network.delay = Delay { shortest: 0s, longest: most * 250ms }
      :wait(seconds) => simulation.wait(seconds * 1s)
    }
  }

  make_peace(edit simulation)
  expect settle(edit simulation, 2m).is_settled()
  expect_right_lookups(edit simulation)
}

test "the ring outlasts steady churn on a lossy network" (seed: u64, turns: List<(Point, Point)>) {
  var simulation = settled_ring([1, 5, 9, 14, 20, 21, 26, 30], circle_of_32(), seed)
  simulation.network.loss = 10
  for (leaving, arriving) in turns {
    if simulation.live_ids().size > 2 { simulation.crash(first_live(simulation, leaving)) }
    if not simulation.is_running(arriving) {
      simulation.start(arriving, first_live(simulation, (arriving + 16) % 32))
    }

    expect settle(edit simulation, 1m).is_settled()
  }

  simulation.network.loss = 0
  expect settle(edit simulation, 1m).is_settled()
  expect_right_lookups(edit simulation)
}

test "a correct ring gives right answers while other pointers are still stale" (seed: u64) {
  var simulation = settled_ring([0, 3, 7, 12, 13, 18, 22, 27, 31], circle_of_32(), seed)
  for id in [Id(7), 18, 31] { simulation.crash(id) }
  simulation.start(16, 3)
  while not survey(simulation).is_correct() { simulation.wait(50ms) }
  expect not survey(simulation).is_settled()
  expect_right_lookups(edit simulation)
}

type Mishap = cut | loss | lag | crash | visit | rebirth | leave

fn random_time(edit rng: random.Rng, most: Duration) -> Duration {
  Duration.from_ms(rng.between(0, most.ms()))
}

// The owner of a random key.
fn random_owner(edit rng: random.Rng, simulation: Simulation) -> Id {
  first_live(simulation, Id(rng.below(32)))
}

// Some range of delays under 600ms, which is often a single value.
fn calm_delay(edit rng: random.Rng) -> Delay {
  longest = [50ms, 100ms, 200ms, 599ms, random_time(edit rng, 599ms)][rng.below(5)]
  Delay { shortest: [0s, longest, random_time(edit rng, longest)][rng.below(3)], longest }
}

// A small ring whose rounds are out of step, just after some mishaps have ended. They last about as
// long as a node's patience, since that's when the successors may be right and yet doomed.
fn shaken_ring(edit rng: random.Rng, delay: Delay) -> Simulation {
  seed = u64(rng.below(1000))
  var simulation = settled_ring([0], circle_of_32(rng.between(1, 4)), seed)
  for _ in 0..rng.below(8) {
    simulation.wait(random_time(edit rng, 1s))
    id = Id(rng.below(32))
    if not simulation.is_running(id) { simulation.start(id, 0) }
  }

  expect settle(edit simulation, 1m).is_settled()
  for _ in 0..rng.between(1, 3) {
    simulation.network.delay = delay
    simulation.wait(random_time(edit rng, 1s))
    go_through_mishap(edit simulation, edit rng, Mishap.all[rng.below(Mishap.all.size)])
  }

  simulation.network.delay = delay
  simulation
}

fn go_through_mishap(edit simulation: Simulation, edit rng: random.Rng, mishap: Mishap) {
  victim = random_owner(edit rng, simulation)
  length = random_time(edit rng, 2s)
  match mishap {
    :cut => {
      simulation.network.partition([victim])
      simulation.wait(length)
      simulation.network.heal()
    }
    :loss => {
      simulation.network.loss = rng.between(50, 100)
      simulation.wait(length)
      simulation.network.loss = 0
    }
    :lag => {
      simulation.network.delay = Delay { shortest: 0s, longest: 3s }
      simulation.wait(length)
    }
    :crash => if victim != 0 {
      simulation.crash(victim)
      simulation.wait(2 * length)
    }
    // A node joins again at once, and so gets what was on its way to or from its old life. With
    // long delays before the crash, that arrives even after it's back in the ring.
    :rebirth => if victim != 0 {
      usual = simulation.network.delay
      simulation.network.delay = Delay {
        shortest: 0s,
        longest: [usual.longest, 2s, 10s][rng.below(3)],
      }

      simulation.crash_later(victim, length)
      while simulation.is_running(victim) {
        _ = simulation.look_up(victim, Id(rng.below(32)))
        simulation.wait(random_time(edit rng, 20ms))
      }

      simulation.network.delay = usual
      simulation.start(victim, 0)
      await_right_successors(edit simulation)
    }
    // A node leaves, or crashes as it does, and is back while its farewell may still be on its way.
    :leave => if victim != 0 {
      usual = simulation.network.delay
      longest = [usual.longest, 2s, 10s][rng.below(3)]
      simulation.network.delay = Delay { shortest: 0s, longest }
      if rng.below(2) == 0 { simulation.crash_later(victim, 0s) }
      _ = simulation.leave(victim)
      simulation.network.delay = usual

      // As a ring of its own, it's back soonest, but only if the others still remember it.
      simulation.start(victim, if rng.below(2) == 0 { 0 } else { none })
      await_right_successors(edit simulation)
      if simulation.node(victim).successors.list.is_empty() {
        simulation.crash(victim)
        simulation.start(victim, 0)
      }
    }
    // A newcomer crashes at about the time when it answers its predecessor's first probe.
    :visit => {
      id = Id(rng.below(32))
      if simulation.is_running(id) { return }
      simulation.start(id, 0)
      deadline = simulation.now + 10s
      while simulation.node(id).successors.next() is none and simulation.now < deadline {
        simulation.wait(10ms)
      }

      simulation.wait(random_time(edit rng, simulation.network.delay.longest))
      simulation.crash(id)
    }
  }
}

fn has_right_successor(simulation: Simulation, id: Id) -> Bool {
  simulation.node(id).successors.next() == first_live(simulation, (id + 1) % 32)
}

fn has_right_successors(simulation: Simulation) -> Bool {
  simulation.live_ids().all(id => has_right_successor(simulation, id))
}

fn await_right_successors(edit simulation: Simulation) {
  deadline = simulation.now + 20s
  while not has_right_successors(simulation) and simulation.now < deadline { simulation.wait(10ms) }
}

test "a ring that's called correct stays so, and its lookups are right" (seed: u64) {
  var rng = random.new(seed)
  for _ in 0..10 {
    delay = calm_delay(edit rng)
    var simulation = shaken_ring(edit rng, delay)
    simulation.network.duplication = [0, 50][rng.below(2)]
    deadline = simulation.now + 2m
    while not survey(simulation).is_correct() {
      expect simulation.now < deadline
      simulation.wait(random_time(edit rng, 100ms))
    }

    until = simulation.now + 3s
    while simulation.now < until {
      if rng.below(8) == 0 {
        key = Id(rng.below(32))
        trace = simulation.look_up(random_owner(edit rng, simulation), key)
        expect trace.outcome is some(:found(owner, _)) and owner == first_live(simulation, key)
      } else {
        simulation.wait(random_time(edit rng, 100ms))
      }

      expect has_right_successors(simulation)
      expect survey(simulation).is_correct()
    }
  }
}

test "every node that goes on to drop its successor is flagged, and none that rides it out" (
  seed: u64,
) {
  var rng = random.new(seed)
  for _ in 0..10 {
    delay = calm_delay(edit rng)
    var simulation = shaken_ring(edit rng, delay)
    ids = simulation.live_ids()
    if not has_right_successors(simulation) { continue }
    gaps = survey(simulation).gaps

    simulation.network.delay = Delay { shortest: delay.longest, longest: delay.longest }
    var dropped = Set<Id>(), searched = Set<Id>()
    until = simulation.now + 10s
    loop {
      dropped.extend(ids.filter(id => not has_right_successor(simulation, id)))
      searched.extend(ids.filter(id => simulation.node(id).successors.is_searching()))
      if simulation.run_next_by(until) is none { break }
    }

    for id in ids {
      is_flagged = gaps.has(:about_to_drop(id, first_live(simulation, (id + 1) % 32)))
      if dropped.has(id) { expect is_flagged }
      if is_flagged { expect dropped.has(id) or searched.has(id) }
    }
  }
}

test "an entry to repair keeps a ring from being settled, but not from being correct" {
  var simulation = settled_ring([0, 8, 16, 24], circle_of_32())
  entry = simulation.ledger.stamp(5, "ann")
  expect simulation.order(0, 16, :put(entry)) == :stored([16, 24])
  found = survey(simulation)
  expect found.entries_to_repair == 1 and found.is_correct() and not found.is_settled()
}
