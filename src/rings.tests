// What the tests that run a whole simulation have in common. The trouble that a test makes, and the
// slow model that it judges by, stay in its own file.
import random
import ./circle { Circle, Id }
import ./health
import ./network { Delay }
import ./node { Settings }
import ./protocol { Ending, Order }
import ./simulation { Simulation }

pub const usual_delay = Delay { shortest: 10ms, longest: 50ms }

pub fn fixed_delay(length: Duration) -> Delay { Delay { shortest: length, longest: length } }

// The slow models walk round this circle one identifier at a time.
pub fn circle_of_32(successor_count: Int = 3, copies: Int = 2) -> Settings {
  Settings { circle: Circle { bits: 5 }, successor_count, copies }
}

// The first node starts a ring, and all the others join it at once, with that one as their contact.
// Then they run for `age`.
pub fn ring_of(
  ids: [Id],
  settings: Settings,
  seed: u64 = 1,
  age: Duration? = none,
  delay: Delay = usual_delay,
) -> Simulation {
  var simulation = Simulation.new(settings, seed)
  simulation.network.delay = delay
  simulation.start(ids[0], none)
  for id in ids[1..] { simulation.start(id, ids[0]) }
  if age is some(length) { simulation.wait(length) }
  simulation
}

// The same, but they run until they've settled.
pub fn settled_ring(ids: [Id], settings: Settings, seed: u64 = 1) -> Simulation {
  var simulation = ring_of(ids, settings, seed)
  expect health.settle(edit simulation, 1m).is_settled()
  simulation
}

// Duplicates do no harm, so they go on as they were.
pub fn make_peace(edit simulation: Simulation) {
  simulation.network.heal()
  simulation.network.loss = 0
  simulation.network.delay = usual_delay
}

pub fn pick<T: Copy>(edit rng: random.Rng, choices: [T]) -> T { choices[rng.below(choices.size)] }

// Any running node, each as likely as another.
pub fn someone(edit rng: random.Rng, simulation: Simulation) -> Id {
  pick(edit rng, simulation.live_ids())
}

// Looks the key up, and takes the order to the owner that's named. Returns none if nobody is.
pub fn ask(edit simulation: Simulation, origin: Id, key: Id, order: Order) -> Ending? {
  some(:found(owner, _)) = simulation.look_up(origin, key).outcome else return none
  began = simulation.now
  ending = simulation.order(origin, owner, order)
  expect simulation.now - began <= 2400ms
  ending
}
