import ./health
import ./network { Delay }
import ./node { Settings }
import ./rings { fixed_delay, ring_of, usual_delay }

// Its nodes probe on each whole second, and the first of those is now.
fn ring_in_step(ids: [Id]) -> Simulation {
  ring_of(ids, Settings {}, age: 10s, delay: fixed_delay(20ms))
}

fn cut_off(edit simulation: Simulation, id: Id, length: Duration) {
  simulation.network.partition([id])
  simulation.wait(length)
  simulation.network.heal()
}

fn flagged(simulation: Simulation) -> List<Id> {
  about_to_drop(simulation, Members.new(simulation.live_ids()))
}

// After a cut of 900ms, a probe has one try left, with 200ms for its round trip.
fn flagged_after_short_cut(shortest: Duration, longest: Duration) -> List<Id> {
  var simulation = ring_in_step([10, 60, 120, 200])
  cut_off(edit simulation, 120, 900ms)
  simulation.network.delay = Delay { shortest, longest }
  flagged(simulation)
}

test flagged_after_short_cut {
  0ms, 99ms    => []
  0ms, 100ms   => [60, 120]
  100ms, 100ms => [60, 120]
  0ms, 5s      => [60, 120]
}

fn flagged_after_lag(length: Duration) -> List<Id> {
  var simulation = ring_in_step([10, 60])
  simulation.network.delay = fixed_delay(2s)
  simulation.wait(length)
  simulation.network.delay = usual_delay
  flagged(simulation)
}

test flagged_after_lag {
  999ms => []
  1s    => [10, 60]
}

test "the last survivor is flagged while a crashed peer's answer is on its way" {
  var simulation = ring_in_step([10])
  simulation.start(60, 10)
  while simulation.node(60).probers.predecessor is none { simulation.wait(1ms) }
  simulation.crash(60)
  expect simulation.node(10).successors.next() == 10 and flagged(simulation) == [10]
}

test "a node that probes a crashed newcomer in vain isn't flagged" {
  var simulation = ring_in_step([10, 60, 120, 200])
  simulation.start(90, 60)
  simulation.wait(30ms)
  simulation.crash(90)
  for _ in 0..50 {
    expect flagged(simulation).is_empty()
    simulation.wait(100ms)
  }
}

// 120 gives up on 200, and asks its crashed contact next. That leaves 200 time to get in touch.
fn ring_with_a_rescue_ahead() -> Simulation {
  var simulation = ring_in_step([10, 60, 120, 200])
  simulation.crash(10)
  simulation.wait(20s)
  cut_off(edit simulation, 200, 1s)
  simulation
}

test "a node that's sure to win its successor back isn't flagged" {
  var simulation = ring_with_a_rescue_ahead()
  expect flagged(simulation) == [200]

  var has_searched = false
  until = simulation.now + 5s
  while simulation.run_next_by(until) is not none {
    expect simulation.node(120).successors.next() == 200
    if simulation.node(120).successors.is_searching() { has_searched = true }
  }

  expect has_searched
}

test "a node that would have to win a race for its successor is flagged" {
  var simulation = ring_with_a_rescue_ahead()
  simulation.network.delay = Delay { shortest: 10ms, longest: 20ms }
  expect flagged(simulation) == [120, 200]
}

test "a node that joins again at once is never called correct too soon" {
  delay = each(20ms, 150ms, 599ms)
  contact = each(Id(10), 60, 200)
  var ring = ring_in_step([10, 60, 120, 200])
  ring.network.delay = fixed_delay(delay)
  ring.wait(2s)

  // The crash comes at each point of a round, so each kind of message gets left over.
  for _ in 0..20 {
    ring.wait(51ms)
    var simulation = copy ring
    simulation.crash(120)
    simulation.start(120, contact)
    var was_called_correct = false
    until = simulation.now + 15s
    while simulation.run_next_by(until) is not none {
      is_right =
        simulation.live_ids().map(id => simulation.node(id).successors.next()) == [60, 120, 200, 10]
      expect is_right or not was_called_correct
      was_called_correct = was_called_correct or (is_right and flagged(simulation).is_empty())
    }

    expect was_called_correct
  }
}

test "a reply from a node's old life can't hide that its new one is still joining" {
  var simulation = ring_in_step([10])
  simulation.start(60, 10)
  while simulation.node(60).probers.predecessor is none { simulation.wait(1ms) }
  simulation.crash(60)
  simulation.start(60, 10)
  simulation.wait(20ms)
  expect simulation.node(10).successors.next() == 60
  expect health.survey(simulation).gaps == [:joining(60)]
  expect health.settle(edit simulation, 1m).is_settled()
}

// 120 crashes just after saying a farewell that takes `delay`. It starts again, and a lookup that
// reaches it leads it to its successor. 60 next probes it in 900ms, and learns that it's a new
// node.
fn flagged_by_late_farewell(delay: Duration, later_delay: Duration) -> List<Id> {
  var simulation = ring_in_step([10, 60, 120, 200])
  simulation.wait(100ms)
  simulation.network.delay = fixed_delay(delay)
  simulation.crash_later(120, 0s)
  expect simulation.leave(120) is none
  simulation.network.delay = fixed_delay(0s)
  simulation.start(120, none)
  _ = simulation.look_up(10, 150)
  simulation.wait(0s)
  expect simulation.live_ids().map(id => simulation.node(id).successors.next())
    == [60, 120, 200, 10]
  simulation.network.delay = fixed_delay(later_delay)
  flagged(simulation)
}

test flagged_by_late_farewell {
  899ms, 0ms    => [60]
  901ms, 0ms    => []
  1899ms, 500ms => [60]
  1901ms, 500ms => []
  1m, 599ms     => []
}
