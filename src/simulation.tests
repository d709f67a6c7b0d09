import random
import ./circle { Circle, clockwise_rank }
import ./protocol { Lookup, Reply }
import ./rings { fixed_delay, ring_of }

// The ring in the Chord paper.
fn paper_ring() -> Simulation {
  ring_of([8, 1, 14, 21, 32, 38, 42, 48, 51, 56], Settings { circle: Circle { bits: 6 } }, age: 20s)
}

test "nodes that join at once find their neighbors" {
  simulation = paper_ring()
  expect simulation.node(8).successors.list == [14, 21, 32]
  expect simulation.node(51).successors.list == [56, 1, 8]
  expect simulation.node(1).probers.predecessor == 56
}

test "the ring closes over two neighbors that crash" {
  var simulation = paper_ring()
  simulation.crash(56)
  simulation.crash(1)
  simulation.wait(10s)
  expect simulation.node(51).successors.list == [8, 14, 21]
  expect simulation.node(42).successors.list == [48, 51, 8]
  expect simulation.node(8).probers.predecessor == 51
}

test "a node that's cut off keeps its successors, and comes back with them" {
  var simulation = paper_ring()
  simulation.network.partition([21])
  simulation.wait(1m)
  expect simulation.node(21).successors.list == [32, 38, 42]
  expect simulation.node(14).successors.list == [32, 38, 42]

  simulation.network.heal()
  simulation.wait(10s)
  expect simulation.node(14).successors.list == [21, 32, 38]
}

test "a crash comes on time, and spares a later node with the same identifier" {
  var simulation = paper_ring()
  simulation.crash_later(14, 1s)
  simulation.crash_later(21, 1s)
  simulation.crash(21)
  simulation.start(21, 8)
  simulation.wait(999ms)
  expect simulation.is_running(14)

  simulation.wait(1ms)
  expect not simulation.is_running(14) and simulation.is_running(21)
}

test "shortcuts are found, and repaired after a crash and a join" {
  var simulation = paper_ring()
  expect simulation.node(8).shortcuts.by_power == [14, 14, 14, 21, 32, 42]
  expect simulation.node(42).shortcuts.by_power == [48, 48, 48, 51, 1, 14]

  simulation.crash(42)
  simulation.start(26, 1)
  simulation.wait(20s)
  expect simulation.node(8).shortcuts.by_power == [14, 14, 14, 21, 26, 48]
}

test "a lookup takes the longest shortcut that stops short of the key" {
  var simulation = paper_ring()
  trace = simulation.look_up(8, 54)
  expect hops_of(trace) == [(8, 42), (42, 51)] and trace.outcome == :found(56, 2)
}

fn hops_of(trace: Trace) -> List<(Id, Id)> {
  trace.steps.filter_map(step => {
    if step.note is :decided(:forward(to, _)) { (step.node, to) } else { none }
  })
}

test "a lookup is handed on across zero" {
  var simulation = paper_ring()
  trace = simulation.look_up(48, 10)
  expect hops_of(trace) == [(48, 1), (1, 8)] and trace.outcome == :found(14, 2)
}

test "a lookup steps round a node that has just crashed" {
  var simulation = paper_ring()
  simulation.crash(1)
  trace = simulation.look_up(48, 10)
  expect hops_of(trace) == [(48, 1), (48, 56), (56, 8)] and trace.outcome == :found(14, 2)
}

test "duplicated messages don't multiply a lookup" {
  var simulation = paper_ring()
  simulation.network.duplication = 100
  expect hops_of(simulation.look_up(48, 10)) == [(48, 1), (1, 8)]
}

test "a lookup that's lost with a node is tried again" {
  var simulation = paper_ring()
  simulation.crash(8)
  simulation.crash_later(1, 100ms)  // By then it has taken the lookup, and is waiting for 8.
  trace = simulation.look_up(48, 10)
  expect trace.steps.any(step => step.note == :retried(2))
  expect trace.outcome is some(:found(14, _))
}

test "a lookup ends if its origin crashes, or never gets into the ring" {
  var simulation = paper_ring()
  simulation.crash_later(48, 1ms)
  expect simulation.look_up(48, 10).outcome is none

  simulation.network.partition([60])
  simulation.start(60, 8)
  trace = simulation.look_up(60, 10)
  expect trace.outcome == :gave_up and trace.took == 75s
}

test "the two rings that a partition leaves become one again" {
  var simulation = paper_ring()
  simulation.network.partition([1, 21, 38, 42, 56])
  simulation.wait(1m)
  expect simulation.node(1).successors.list == [21, 38, 42]
  expect simulation.node(8).successors.list == [14, 32, 48]

  simulation.network.heal()
  simulation.wait(30s)
  ids = simulation.live_ids()
  for at, id in ids {
    expect simulation.node(id).successors.next() == ids[(at + 1) % ids.size]
  }
}

test "an answer to a node's old life isn't taken for the answer to its new lookup" {
  var simulation = paper_ring()
  simulation.network.delay = fixed_delay(500ms)
  simulation.crash_later(8, 600ms)
  first = simulation.look_up(8, 20)
  expect first.outcome is none
  expect first.steps.any(step => step.note == :decided(:successor_owns(21)))

  simulation.start(8, 32)
  expect simulation.look_up(8, 40).outcome is some(:found(42, _))
}

// Gives a node its pointers by the messages that would have, and drops what it sends in return.
fn Node.teach(edit self, next: Id, rest: List<Id>, shortcuts: [(Size, Id)]) {
  serial = Serial { life: 0, count: 0 }
  @handle(:message(next, :request(serial, :probe)))
  @handle(:message(next, :reply(@outbox.last_serial(), Reply.neighbors(0, none, rest))))
  for (power, owner) in shortcuts {
    lookup = Lookup {
      origin: @id(),
      serial,
      key: @shortcuts.target(power),
      purpose: :shortcut(power),
    }

    @handle(:message(next, :request(serial, :answer(lookup, owner))))
  }

  _ = @take_actions()
}

// Nodes 0, 256, 512 and so on, whose first successors are right. Each has `stale` more successors
// and shortcuts, drawn from the whole circle, and does no upkeep, so those are never repaired.
fn unkempt_ring(size: Int, stale: Int, edit rng: random.Rng) -> Simulation {
  settings = Settings { circle: Circle { bits: 16 }, successor_count: 1 + stale }
  var simulation = Simulation.new(settings, u64(rng.below(1000)))
  for at in 0..size {
    id = Id(at * 256)
    next = Id((at + 1) % size * 256)
    rest =
      List.filled_by(stale, _ => Id(rng.below(65536))).sorted_by(peer => clockwise_rank(next, peer))
    shortcuts = List.filled_by(stale, _ => (Size(rng.below(16)), Id(rng.below(65536))))
    simulation.start(id, none)
    simulation.running[id].node.teach(next, rest, shortcuts)
  }

  simulation.agenda = Heap()
  simulation
}

test "right first successors are enough for an answer, however long the way" (seed: u64) {
  var rng = random.new(seed)
  size = rng.between(2, 256)
  var simulation = unkempt_ring(size, [0, 1, 3, 40][rng.below(4)], edit rng)
  longest = [50ms, 300ms, 599ms][rng.below(3)]
  simulation.network.delay = Delay { shortest: [0s, longest][rng.below(2)], longest }
  simulation.network.duplication = [0, 50][rng.below(2)]

  key = rng.below(65536)
  first_live = Id(if key > (size - 1) * 256 { 0 } else { key.round_up(256) })
  trace = simulation.look_up(Id(rng.below(size) * 256), Id(key))
  expect trace.outcome is some(:found(owner, _)) and owner == first_live
}

// Its nodes know only their successors, and each hop takes half a second.
fn slow_chain() -> Simulation {
  var rng = random.new(1)
  var simulation = unkempt_ring(256, 0, edit rng)
  simulation.network.delay = fixed_delay(500ms)
  simulation
}

fn waits_added(trace: Trace) -> List<Duration> {
  trace.steps.filter(step => step.note is :kept_waiting).map(step => step.after)
}

test "a lookup that's still on its way is waited for past its last attempt" {
  var simulation = slow_chain()
  trace = simulation.look_up(0, 255 * 256)
  expect trace.outcome == :found(255 * 256, 254) and trace.took == 127500ms
  expect waits_added(trace) == [75s, 115s]
}

test "a long lookup is given up once it's no longer heard from" {
  var simulation = slow_chain()
  simulation.crash(100 * 256)  // The last attempt reports from node 89 at 80s, and then sticks.
  trace = simulation.look_up(0, 255 * 256)
  expect trace.outcome == :gave_up and trace.took == 155s
  expect waits_added(trace) == [75s, 115s]
}

test "a node waits while it's still trying its own shortcuts" {
  var simulation = Simulation.new(Settings { circle: Circle { bits: 64 } }, 1)
  last = u64.max_value()
  for (id, next) in [(Id(0), Id(1)), (Id(1), last), (last, Id(0))] {
    simulation.start(id, none)
    simulation.running[id].node.teach(next, [], [])
  }

  simulation.running[0].node.teach(
    1,
    [],
    List.filled_by(64, power => (Size(power), u64(1) << power)),
  )
  simulation.agenda = Heap()
  trace = simulation.look_up(0, last)
  expect trace.outcome == :found(last, 1) and waits_added(trace) == [75s]
}

// The times are coarse, so that crashes are often due together, and with messages in between.
test "once a command has taken time, just the crashes that were due have happened" (seed: u64) {
  var simulation = paper_ring(), rng = random.new(seed), due = Map<Id, Duration>()
  simulation.network.delay = fixed_delay(20ms)
  ids = simulation.live_ids()
  began = simulation.now + 10ms * ids.size
  for id in ids {
    due[id] = began + [10ms, 20ms, 40ms, 1m][rng.below(4)]
    simulation.crash_later(id, due[id] - simulation.now)
    simulation.wait(10ms)
  }

  origin = ids[rng.below(ids.size)]
  owner = ids[rng.below(ids.size)]
  match rng.below(4) {
    0 => _ = simulation.look_up(origin, owner)
    1 => _ = simulation.order(origin, owner, :get(owner))
    2 => _ = simulation.order(origin, owner, :put(simulation.ledger.stamp(owner, "ann")))
    else => _ = simulation.leave(origin)
  }

  expect simulation.live_ids()
    == ids.filter(id => due[id] > simulation.now and not simulation.departed.has(id))
}
