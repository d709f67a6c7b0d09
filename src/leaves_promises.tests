// What a leave promises, on drawn rings that have a history of joins, leaves and crashes.
import random
import ./circle { Circle, Id }
import ./health
import ./network { Delay }
import ./node { Settings }
import ./rings { ask, make_peace, someone }
import ./simulation { Simulation }

// A ring, and the keys whose gets a leave mustn't spoil.
data LeaveTrial { simulation: Simulation, rng: random.Rng, keys: Set<Id> = Set() }

// A small circle settles sooner, and so more often while its nodes still remember one that's gone.
fn LeaveTrial.new(seed: u64) -> LeaveTrial {
  var rng = random.new(seed)
  successor_count = rng.between(1, 4)
  settings = Settings {
    circle: Circle { bits: rng.between(3, 6) },
    successor_count,
    copies: rng.between(1, successor_count + 1),
  }

  var trial = LeaveTrial { simulation: Simulation.new(settings, seed), rng }
  first = trial.any_point()
  trial.simulation.start(first, none)
  for _ in 0..trial.rng.between(1, 12) { trial.join() }
  trial.settle()
  for _ in 0..trial.rng.below(6) { trial.put() }
  trial
}

fn LeaveTrial.any_point(edit self) -> Id { Id(@rng.below(1 << @simulation.settings.circle.bits)) }

fn LeaveTrial.pause(edit self, most: Duration) {
  @simulation.wait(Duration.from_ms(@rng.below(most.ms())))
}

fn LeaveTrial.join(edit self) {
  contact = someone(edit @rng, @simulation)
  @join_via(contact)
  @pause(300ms)
}

fn LeaveTrial.join_via(edit self, contact: Id) {
  id = @any_point()
  if not @simulation.is_running(id) { @simulation.start(id, contact) }
}

// Stops far sooner than the command would, which only looks once a second.
fn LeaveTrial.settle(edit self) {
  deadline = @simulation.now + 2m
  while not health.survey(@simulation).is_settled() {
    expect @simulation.now < deadline
    @pause(200ms)
  }
}

fn LeaveTrial.put(edit self) {
  key = @any_point()
  entry = @simulation.ledger.stamp(key, "{@simulation.now}")
  origin = someone(edit @rng, @simulation)
  expect ask(edit @simulation, origin, key, :put(entry)) is some(:stored(_))
  @keys.add(key)
}

// Each get is made on a copy, so that they all begin now.
fn LeaveTrial.right_keys(self) -> Set<Id> {
  var right = Set<Id>()
  for key in @keys {
    var trial = copy self
    origin = someone(edit trial.rng, trial.simulation)
    ending = ask(edit trial.simulation, origin, key, :get(key))
    if ending == :fetched(@simulation.ledger.latest[key].value) { right.add(key) }
  }

  right
}

fn LeaveTrial.leave_tidily(edit self, id: Id) {
  right = @right_keys()
  entries = @simulation.node(id).directory.store.entries.size
  expect @simulation.leave(id) == :left(entries) and not @simulation.is_running(id)

  var later = copy self
  later.simulation.wait(500ms)
  expect health.survey(later.simulation).is_correct() and later.right_keys().has_all(right)
}

test "half a second after a leave from a settled ring, all is as right as it was" (seed: u64) {
  var trial = LeaveTrial.new(seed)
  for _ in 0..8 {
    trial.settle()
    id = someone(edit trial.rng, trial.simulation)
    size = trial.simulation.live_ids().size
    match trial.rng.below(5) {
      0 | 1 => trial.join()
      2 => if size > 2 { trial.simulation.crash(id) }
      else => if size > trial.simulation.settings.copies { trial.leave_tidily(id) }
    }
  }
}

// Each leave is made on a copy.
fn LeaveTrial.try_each_leave(self) {
  live = @simulation.live_ids()
  if live.size <= @simulation.settings.copies { return }
  for id in live {
    var other = copy self
    other.leave_tidily(id)
  }
}

// Makes one change to the network or the members, most often a slow network or a leave and a
// rejoin. `contact` never goes, so peace always brings one ring.
fn LeaveTrial.disturb(edit self, contact: Id) {
  id = someone(edit @rng, @simulation)
  edit network = @simulation.network
  match @rng.below(10) {
    0..=2 => {
      longest = [0s, 1s, 1150ms, 4s, 8s][@rng.below(5)]
      network.delay = Delay { shortest: [0s, longest / 2, longest][@rng.below(3)], longest }
    }
    3 => network.loss = [30, 60, 100][@rng.below(3)]
    4 => network.partition([id])
    5 => make_peace(edit @simulation)
    6 => @join_via(contact)
    else => if id != contact {
      if @rng.below(4) == 0 { @simulation.crash(id) } else { _ = @simulation.leave(id) }
      if @rng.below(2) == 0 { make_peace(edit @simulation) }
      if not @simulation.is_running(id) and @rng.below(4) != 0 { @simulation.start(id, contact) }
    }
  }

  @pause([1ms, 300ms, 2s][@rng.below(3)])
}

// The leaves are tried at many moments, while slow messages may still be arriving.
test "a leave from a settled ring is as tidy whatever happened to it earlier" (seed: u64) {
  set_time_limit(120s)
  var trial = LeaveTrial.new(seed)
  contact = someone(edit trial.rng, trial.simulation)
  for _ in 0..3 {
    for _ in 0..trial.rng.between(1, 6) { trial.disturb(contact) }
    make_peace(edit trial.simulation)
    for _ in 0..40 {
      if health.survey(trial.simulation).is_settled() { trial.try_each_leave() }
      trial.pause(400ms)
    }
  }
}

// Each put goes to any node at all, as it might after a wrong lookup. The words repeat, so a get
// can be right though the latest put is lost.
test "a leave from a settled ring keeps a get right, whatever is left of its entry" (seed: u64) {
  var trial = LeaveTrial.new(seed)
  key = trial.any_point()
  trial.keys = Set.of([key])
  for turn in 0..trial.rng.between(1, 4) {
    id = someone(edit trial.rng, trial.simulation)
    entry = trial.simulation.ledger.stamp(key, "{turn % 2}")
    expect trial.simulation.order(id, id, :put(entry)) is some(:stored(_))
  }

  // The ledger is told of one more, as if all who took it had crashed.
  lost = trial.simulation.ledger.stamp(key, "{trial.rng.below(2)}")
  trial.simulation.ledger.on_taken(lost)
  trial.settle()
  trial.try_each_leave()
}

test "a leave from a ring that's too small fails just if there are entries, and upsets nothing" (
  seed: u64,
) {
  var trial = LeaveTrial.new(seed)
  while trial.simulation.live_ids().size > trial.simulation.settings.copies {
    trial.settle()
    id = someone(edit trial.rng, trial.simulation)
    expect trial.simulation.leave(id) is some(:left(_))
  }

  trial.settle()
  id = someone(edit trial.rng, trial.simulation)
  others = trial.simulation.live_ids().size - 1
  departure = trial.simulation.leave(id)
  expect departure == if trial.keys.is_empty() { :left(0) } else { :stayed(others) }
  if departure is some(:left(_)) { return }
  for _ in 0..20 {
    expect health.survey(trial.simulation).is_settled()
    trial.pause(500ms)
  }

  expect trial.simulation.is_running(id) and trial.right_keys() == trial.keys
}

test "a leave ends in time, whoever crashes during it" (seed: u64) {
  var trial = LeaveTrial.new(seed)
  edit simulation = trial.simulation
  edit rng = trial.rng
  simulation.network.loss = [0, 50, 100][rng.below(3)]
  simulation.network.duplication = [0, 50][rng.below(2)]
  simulation.network.delay = Delay { shortest: 0s, longest: [50ms, 2s][rng.below(2)] }
  live = simulation.live_ids()
  for id in live {
    if rng.below(3) == 0 {
      simulation.crash_later(id, [1ms, 20ms][rng.below(2)] * rng.below(150))
    }
  }

  began = simulation.now
  id = live[rng.below(live.size)]
  departure = simulation.leave(id)
  expect simulation.is_running(id) == (departure is some(:stayed(_)))
  expect simulation.departed.has(id) == (departure is some(:left(_)))

  // At worst, it waits for each other node in turn, and then for its predecessor.
  expect simulation.now - began <= 1200ms * live.size
}
