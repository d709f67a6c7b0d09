// What entries cost. These tests count copies and events, which is what memory and time go by.
import random
import ./circle { Circle, Id }
import ./health
import ./network { Delay }
import ./node { Settings }
import ./rings { fixed_delay, make_peace, settled_ring, usual_delay }
import ./simulation { Simulation }

const node_count = 80
const entry_count = 240

fn scattered_ring(copies: Int, edit rng: random.Rng) -> Simulation {
  settings = Settings { circle: Circle { bits: 12 }, successor_count: max(copies, 3), copies }
  seed = u64(rng.below(1000))
  var ids = Set.of([Id(0)])
  while ids.size < node_count { ids.add(Id(rng.below(4096))) }
  settled_ring(ids.keys(), settings, seed)
}

// This takes no simulated time.
fn fill(edit simulation: Simulation) {
  simulation.network.delay = fixed_delay(0s)
  for at in 0..entry_count {
    key = Id(at * 17)
    entry = simulation.ledger.stamp(key, "ann")
    some(:found(owner, _)) = simulation.look_up(0, key).outcome else panic("the ring is settled")
    expect simulation.order(0, owner, :put(entry)) is some(:stored(_))
  }

  simulation.network.delay = usual_delay
}

fn copy_count(simulation: Simulation) -> Int {
  simulation.live_ids().sum(id => simulation.node(id).directory.store.entries.size)
}

fn events_since(before: Simulation, after: Simulation) -> Int {
  after.scheduled_count - before.scheduled_count
}

test "no bad network multiplies the copies, or the work of keeping them" (seed: u64) {
  set_time_limit(120s)
  var rng = random.new(seed)
  copies = rng.between(2, 3)
  ring = scattered_ring(copies, edit rng)
  var bare = copy ring, full = copy ring
  fill(edit full)
  filled = copy full
  loss = rng.between(0, 100)
  longest = [50ms, 50ms, 1s, 3s][rng.below(4)]
  for _ in 0..12 {
    run_in_storm(edit bare, loss, longest)
    run_in_storm(edit full, loss, longest)
    expect copy_count(full) <= 3 * copies * entry_count
  }

  expect events_since(filled, full) <= 4 * events_since(ring, bare)
  make_peace(edit full)
  expect health.settle(edit full, 2m).is_settled() and copy_count(full) == copies * entry_count
}

fn run_in_storm(edit simulation: Simulation, loss: Int, longest: Duration) {
  simulation.network.loss = loss
  simulation.network.delay = Delay { shortest: 0s, longest }
  simulation.wait(5s)
}

test "leaves make few surplus copies, and cost about as much as crashes" (seed: u64) {
  set_time_limit(120s)
  var rng = random.new(seed)
  copies = rng.between(1, 12)
  var ring = scattered_ring(copies, edit rng)
  fill(edit ring)
  var ids = ring.live_ids()
  match rng.below(3) {
    0 => rng.shuffle(edit ids)
    1 => ids.reverse()
    else => {}
  }

  var leaving = copy ring, crashing = copy ring
  for id in ids[..20] {
    expect leaving.leave(id) is some(:left(_))
    expect copy_count(leaving) <= copies * entry_count * 11 / 10
    crashing.crash(id)
    crashing.wait(200ms)
  }

  // Each gets as long for repair, so a slow leave counts for the time that it takes.
  leaving.wait(15s)
  crashing.wait(15s)
  expect events_since(ring, leaving) <= 2 * events_since(ring, crashing)
  expect health.settle(edit leaving, 1m).is_settled()
    and copy_count(leaving) == copies * entry_count
}
