// How far the pointers recover, when any node may be a contact and any may crash or leave. These
// tests judge the nodes by walking round the circle, and then check that the survey agrees.
import random
import ./circle { Id }
import ./health
import ./network { Delay }
import ./rings { circle_of_32, make_peace, pick, ring_of }
import ./simulation { Simulation }

// The members that you pass in one turn, beginning at `point`.
fn clockwise_from(members: [Id], point: Int) -> List<Id> {
  List.filled_by(32, steps => Id((point + steps) % 32)).filter(id => members.has(id))
}

fn is_repaired(simulation: Simulation, ring: [Id]) -> Bool {
  ring.all(id => {
    node = simulation.node(id)
    ahead = clockwise_from(ring, Int(id) + 1)
    list = ahead.first_items(min(ring.size - 1, simulation.settings.successor_count))
    node.successors.next() == ahead[0]
      and (ring.size == 1 or node.successors.list == list)
      and node.shortcuts.peers()
        == [1, 2, 4, 8, 16].map(steps => clockwise_from(ring, Int(id) + steps)[0])
  })
}

fn ring_with(rings: [List<Id>], id: Id) -> Int? { rings.find_where(ring => ring.has(id)) }

// Returns the contact that each node was last given.
fn riot_with_any_contact(edit simulation: Simulation, edit rng: random.Rng) -> Map<Id, Id?> {
  var contacts = Map<Id, Id?>()
  for _ in 0..rng.between(5, 40) {
    live = simulation.live_ids()
    chosen = pick(edit rng, live)
    other = pick(edit rng, live)
    match rng.below(14) {
      0..=5 => {
        // If that node is running, it crashes and comes back at once.
        id = if rng.below(4) == 0 { other } else { Id(rng.below(32)) }
        if simulation.is_running(id) { simulation.crash(id) }
        contacts[id] = if id == chosen { none } else { chosen }
        simulation.start(id, contacts[id])
      }
      6 | 7 => if live.size > 1 { simulation.crash(chosen) }
      8 => simulation.network.partition([chosen, other])
      9 => simulation.network.loss = rng.between(0, 100)
      10 => simulation.network.delay = Delay { shortest: 0s, longest: 3s }
      11 => make_peace(edit simulation)
      else => if live.size > 1 { expect simulation.leave(chosen) == :left(0) }
    }

    simulation.wait([0s, 100ms, 1s, 8s][rng.below(4)])
  }

  contacts
}

test "peace repairs every ring, and leaves apart only those who don't know each other" (seed: u64) {
  var rng = random.new(seed)
  var simulation = ring_of([Id(rng.below(32))], circle_of_32(rng.between(1, 4)), seed)
  contacts = riot_with_any_contact(edit simulation, edit rng)
  make_peace(edit simulation)
  simulation.wait(2m)

  found = health.survey(simulation)
  live = simulation.live_ids()
  expect found.rings.all(ring => is_repaired(simulation, ring))
  for id in live {
    node = simulation.node(id)
    own_ring = ring_with(found.rings, id)
    expect (own_ring is none) == (node.successors.standing is :joining)

    var known = copy node.lost
    if contacts.get(id) is some(some(contact)) { known.push(contact) }
    for peer in known {
      if ring_with(found.rings, peer) is some(theirs) { expect own_ring == theirs }
    }
  }

  expect found.is_correct() == (found.rings == [live])
  expect found.is_settled() == found.is_correct()
}

test "a ring is called settled just when all its pointers are right" (seed: u64) {
  var simulation = ring_of([30, 1, 2, 9, 17, 18], circle_of_32(), seed)
  for tick in 0..100 {
    if tick == 50 { simulation.crash(9) }
    found = health.survey(simulation)
    expect found.is_settled() == is_repaired(simulation, simulation.live_ids())
    simulation.wait(400ms)
  }

  expect health.survey(simulation).is_settled()
}

test "a joiner whose contact crashes stays out and is flagged, until that contact is back" {
  var simulation = ring_of([0, 8, 16], circle_of_32(), age: 20s)
  simulation.start(4, 8)
  simulation.start(20, 4)
  simulation.crash(8)
  found = health.settle(edit simulation, 5m)
  expect found.gaps == [:skips(0, 16, 4), :joining(4), :skips(16, 0, 20), :joining(20)]
  expect is_repaired(simulation, [0, 16])

  simulation.start(8, 16)
  expect health.settle(edit simulation, 1m).is_settled()
}

test "a joiner gets in if its contact passes its lookup on before crashing" {
  var simulation = ring_of([0, 8, 16], circle_of_32(), age: 20s)
  simulation.start(20, 8)
  simulation.crash_later(8, 51ms)
  expect health.settle(edit simulation, 1m).is_settled() and simulation.live_ids() == [0, 16, 20]
}

test "two joiners that are each other's contacts stay out" {
  var simulation = ring_of([0], circle_of_32(), age: 20s)
  simulation.start(8, 0)
  simulation.crash(0)
  simulation.start(0, 8)
  expect health.settle(edit simulation, 5m).gaps == [:joining(0), :joining(8)]
}

test "a split heals with no contact left, by the successors that fell silent" {
  var simulation = ring_of([0, 4, 8, 16, 20], circle_of_32(), age: 20s)
  simulation.crash(0)
  simulation.network.partition([4, 8])
  expect health.settle(edit simulation, 5m).rings == [[4, 8], [16, 20]]

  simulation.network.heal()
  expect health.settle(edit simulation, 1m).is_settled()
}

test "a split stays, and is flagged, once all who were known across it have crashed" {
  var simulation = ring_of([0, 16], circle_of_32(), age: 20s)
  simulation.network.partition([16, 20, 24])
  simulation.wait(20s)
  for id in [Id(4), 8] { simulation.start(id, 0) }
  for id in [Id(20), 24] { simulation.start(id, 16) }
  simulation.wait(20s)
  simulation.crash(0)
  simulation.crash(16)
  simulation.network.heal()
  found = health.settle(edit simulation, 5m)
  expect found.rings == [[4, 8], [20, 24]] and not found.is_correct()
  expect found.rings.all(ring => is_repaired(simulation, ring))

  // One side still remembers 16, so that's enough to bring it to the other.
  simulation.start(16, 4)
  expect health.settle(edit simulation, 1m).is_settled()
}

// A peer joins next to node 0, becomes its successor, and crashes.
fn come_and_go(edit simulation: Simulation, id: Id) {
  simulation.start(id, 0)
  simulation.wait(20s)
  simulation.crash(id)
  simulation.wait(20s)
}

test "a split heals by a successor that has just fallen silent for the second time" {
  var simulation = ring_of([0], circle_of_32(successor_count: 1))
  for id in [Id(16), 1, 2, 3] { come_and_go(edit simulation, id) }

  // 16 comes back, and never has 0 as its contact or its successor. So only 0 can mend a split.
  simulation.start(24, 0)
  simulation.start(16, 24)
  simulation.wait(20s)
  simulation.network.partition([16, 24])
  simulation.wait(20s)
  simulation.crash(24)
  come_and_go(edit simulation, 4)
  simulation.start(8, 0)
  simulation.wait(20s)

  simulation.network.heal()
  expect health.settle(edit simulation, 5m).rings == [[0, 8, 16]]
}
