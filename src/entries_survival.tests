// What becomes of entries through joins, leaves, crashes and a bad network. These tests watch the
// nodes' stores themselves, and then check that the ledger and the survey agree.
import random
import ./circle { Id }
import ./health
import ./network { Delay }
import ./node { Settings }
import ./protocol { Order }
import ./rings { ask, circle_of_32, fixed_delay, make_peace, ring_of, someone }
import ./simulation { Simulation }

const keys: [Id] = [0, 5, 6, 17, 31]

// A ring, and the history of its entries as seen in the nodes' stores.
// Each put's word is its number in the script, so a later value is a greater number.
data EntryTrial {
  simulation: Simulation,
  rng: random.Rng,
  puts: Int = 0,
  held: Map<(Id, Id), Int> = Map(),  // By node and key, when the node was last looked at.
  latest: Map<Id, Int> = Map(),
  takers: Map<Id, Set<Id>> = Map(),  // Who has had each key's latest value.
  casualties: Map<Id, Int> = Map(),  // How many have crashed with it.
  crashed_at: Duration = 0s,
  survivors: Map<Id, Int> = Map(),  // The newest value of each key that has outlasted the crashes.
}

fn EntryTrial.new(seed: u64) -> EntryTrial {
  var rng = random.new(seed)
  successor_count = rng.between(1, 4)
  copies = rng.between(1, successor_count + 1)
  EntryTrial { simulation: ring_of([9], circle_of_32(successor_count, copies), seed), rng }
}

fn EntryTrial.value(self, id: Id, key: Id) -> Int? {
  @simulation.node(id).directory.store.entries.get(key)?.value.to_int()
}

fn EntryTrial.with_latest(self, key: Id) -> List<Id> {
  latest = @latest.get(key) else return []
  @simulation.live_ids().filter(id => @value(id, key) == latest)
}

fn EntryTrial.newest(self, key: Id) -> Int? {
  @simulation.live_ids().filter_map(id => @value(id, key)).max()
}

// A copy can be given up on the word of a node that has just crashed, until its handover has ended.
fn EntryTrial.expect_survivors(edit self) {
  if @simulation.now <= @crashed_at + 2400ms { return }
  for key in keys {
    newest = @newest(key) else 0
    expect newest >= (@survivors.put(key, newest) else 0)
  }
}

// Looks at a node that something may just have happened to. Returns whether it has given up a copy.
fn EntryTrial.observe(edit self, id: Id) -> Bool {
  var has_given_up = false
  for key in keys {
    had = @held.swap_remove((id, key))
    value = @value(id, key) else {
      has_given_up = has_given_up or had is not none
      continue
    }

    expect value >= (had else 0)
    @held[(id, key)] = value
    if value > (@latest.get(key) else 0) { @begin_count(key, value) }
    if value == @latest[key] { @takers[key].add(id) }
  }

  has_given_up
}

// A put or a leave runs many steps unwatched, in which a node may give a value up and take another.
fn EntryTrial.catch_up(edit self) {
  @held.clear()
  for id in @simulation.live_ids() { _ = @observe(id) }
}

fn EntryTrial.begin_count(edit self, key: Id, latest: Int) {
  @latest[key] = latest
  @takers[key] = Set()
  @casualties[key] = 0
}

// Only a crash may leave a value with fewer copies than it should have, or than it has had.
fn EntryTrial.expect_enough_copies(self) {
  for key, takers in @takers {
    expect @with_latest(key).size + @casualties[key]
      >= min(@simulation.settings.copies, takers.size)
  }
}

fn EntryTrial.wait(edit self, length: Duration) {
  until = @simulation.now + length
  while @simulation.run_next_by(until) is some(id) {
    if @simulation.is_running(id) and @observe(id) { @expect_enough_copies() }
  }

  @simulation.wait(until - @simulation.now)
}

fn EntryTrial.crash(edit self, id: Id) {
  for key in keys {
    if @with_latest(key).has(id) { @casualties[key] += 1 }
    @held.swap_remove((id, key))
  }

  @crashed_at = @simulation.now
  @survivors.clear()
  @simulation.crash(id)
}

fn EntryTrial.leave(edit self, id: Id) {
  _ = @simulation.leave(id)
  @catch_up()
}

// Half of the puts go to any node at all, as they might after a wrong lookup.
fn EntryTrial.put(edit self) {
  @puts += 1
  key = keys[@rng.below(keys.size)]
  order = Order.put(@simulation.ledger.stamp(key, "{@puts}"))
  origin = someone(edit @rng, @simulation)
  anyone = someone(edit @rng, @simulation)
  ending = if @rng.below(2) == 0 {
    ask(edit @simulation, origin, key, order)
  } else {
    @simulation.order(origin, anyone, order)
  }

  @catch_up()
  if ending is some(:stored(holders)) {
    expect @latest[key] == @puts and @with_latest(key).size >= holders.size
  }
}

// Node 9 is everyone's contact and never goes, so peace always brings one ring.
fn EntryTrial.riot_with_puts(edit self, has_crashes: Bool, has_leaves: Bool) {
  for _ in 0..@rng.between(10, 60) {
    chosen = someone(edit @rng, @simulation)
    other = someone(edit @rng, @simulation)
    id = Id(@rng.below(32))
    match @rng.below(if has_leaves { 20 } else { 16 }) {
      0..=4 => if not @simulation.is_running(id) { @simulation.start(id, 9) }
      5 | 6 => if has_crashes and chosen != 9 {
        @crash(chosen)
        if @rng.below(2) == 0 { @simulation.start(chosen, 9) }
      }
      7..=10 => @put()
      11 => @simulation.network.partition([chosen, other])
      12 => @simulation.network.loss = @rng.between(0, 100)
      13 => @simulation.network.delay = Delay { shortest: 0s, longest: [500ms, 5s][@rng.below(2)] }
      14 | 15 => @relent()
      else => if chosen != 9 { @leave(chosen) }
    }

    @wait([0s, 100ms, 1s, 8s][@rng.below(4)])
    @expect_enough_copies()
    @expect_survivors()
  }
}

// The peace may have duplicates.
fn EntryTrial.relent(edit self) {
  make_peace(edit @simulation)
  @simulation.network.duplication = [0, 30][@rng.below(2)]
}

// Walks clockwise from the key.
fn EntryTrial.holders(self, key: Id) -> Set<Id> {
  live =
    List.filled_by(32, steps => (key + Id(steps)) % 32).filter(id => @simulation.is_running(id))
  Set.of(live.first_items(@simulation.settings.copies))
}

test "only crashes lose entries, and peace puts the rest on just their holders" (
  seed: u64,
  has_leaves: Bool,
) {
  has_crashes = seed % 3 != 0
  var trial = EntryTrial.new(seed)
  trial.riot_with_puts(has_crashes, has_leaves)
  trial.relent()
  for _ in 0..20 {
    trial.wait(3s)
    trial.expect_survivors()
  }

  var lost = 0
  for key in keys {
    latest = trial.latest.get(key)
    expect trial.simulation.ledger.latest.get(key)?.value.to_int() == latest

    // If the latest value is lost, the newest that was left takes its place.
    newest = trial.newest(key)
    if newest != latest { lost += 1 }
    having = trial.simulation.live_ids().filter(id => trial.value(id, key) is not none)
    expect having.all(id => trial.value(id, key) == newest)
    expect newest is none or Set.of(having) == trial.holders(key)
    origin = someone(edit trial.rng, trial.simulation)
    ending = ask(edit trial.simulation, origin, key, :get(key))
    expect ending == :fetched(newest.map(number => "{number}"))
  }

  found = health.survey(trial.simulation)
  expect found.is_settled() and found.entries_lost == lost and (has_crashes or lost == 0)
}

const five_nodes: [Id] = [10, 60, 120, 160, 200]

test "an order ends in time, whoever crashes during it" (seed: u64, is_put: Bool) {
  var simulation = ring_of(five_nodes, Settings { copies: 3 }, seed, age: 20s)
  var rng = random.new(seed)
  simulation.network.loss = [0, 50][rng.below(2)]
  live = simulation.live_ids()
  for id in live {
    if rng.below(3) == 0 { simulation.crash_later(id, Duration.from_ms(rng.below(300))) }
  }

  origin = live[rng.below(live.size)]
  order: Order = if is_put { :put(simulation.ledger.stamp(100, "ann")) } else { :get(100) }
  ending = simulation.order(origin, 120, order)
  expect (ending is none) == not simulation.is_running(origin)
  expect simulation.now <= 20s + 2400ms
}

// With a fixed delay and no loss, the network's random draws decide nothing.
test "keeping entries changes no node's pointers" (seed: u64) {
  var plain = ring_of(five_nodes, Settings { copies: 3 }, seed, age: 20s)
  var rng = random.new(seed)
  plain.network.delay = fixed_delay(20ms)
  var keeping = copy plain
  for key in [Id(5), 100, 130, 190] {
    entry = keeping.ledger.stamp(key, "ann")
    _ = keeping.order(10, 60, :put(entry))
  }

  plain.wait(keeping.now - plain.now)
  for _ in 0..60 {
    id = Id(rng.between(1, 12) * 20)
    upset = rng.below(8)
    length = Duration.from_ms(rng.below(1500))
    apply_upset(edit plain, upset, id, length)
    apply_upset(edit keeping, upset, id, length)
    for live in plain.live_ids() {
      expect keeping.node(live).successors == plain.node(live).successors
      expect keeping.node(live).shortcuts.by_power == plain.node(live).shortcuts.by_power
    }
  }
}

// It draws nothing itself, so two rings can be given the very same upset.
fn apply_upset(edit simulation: Simulation, upset: Int, id: Id, length: Duration) {
  match upset {
    0 => if simulation.is_running(id) { simulation.crash(id) }
    1 | 2 => if not simulation.is_running(id) { simulation.start(id, 10) }
    3 => simulation.network.partition([id])
    else => simulation.network.heal()
  }

  simulation.wait(length)
}
