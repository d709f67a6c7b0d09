// Finds the nodes whose first successor is right, but that may yet drop it for what has already
// happened: a probe may go unanswered for too long, a peer that has crashed may have answered one,
// or a successor's farewell may have outlasted it. It runs a copy of the simulation ahead, so
// asking changes nothing.
import ./circle { Id }
import ./members { Members }
import ./node { round }
import ./outbox { patience }
import ./simulation { Simulation, end_of_time, longest_calm_delay, steady_ring_is_secure }

type Forecast {
  dropping: Set<Id> = Set(),
  searching: Set<Id> = Set(),  // These take their successor for silent, if only for a while.
}

spec fn Forecast.is_clear(self) -> Bool { @dropping.is_empty() and @searching.is_empty() }

// Every node's first successor has to be right. The result is in ascending order.
pub fn about_to_drop(simulation: Simulation, members: Members) -> List<Id> {
  proved require every id: Id { members.ids.has(id) == simulation.is_running(id) }

  // The forecast is skipped only where no node can ever drop its successor.
  claim if simulation.is_calm() and simulation.is_one_ring() and not simulation.is_secure() {
    run_ahead called
  }

  // And there, nobody is flagged, whether it's skipped or not.
  claim if simulation.is_secure() and simulation.now + patience <= end_of_time { result.is_empty() }

  proof steady_ring_is_secure(simulation)

  // A probe that's answered in time when every message is at its slowest is sure to be.
  delay = min(simulation.network.delay.longest, longest_calm_delay)

  // Running ahead is slow, and most rings don't need it.
  are_steady = members.ids.all(id => simulation.node(id).is_steady(delay * 2))
  if are_steady and not simulation.has_farewell_ahead() { return [] }

  Forecast { dropping, searching } = run_ahead(simulation.at_peace(delay), members)

  // A searching node keeps its successor if that peer happens to get in touch first. That's only
  // sure if delays don't vary. Nor is a ring called correct on two such rescues, since a lookup
  // could end one search early, and so change the messages that the other depends on.
  delays_vary = simulation.network.delay.shortest < delay
  needs_two_rescues = dropping.is_empty() and searching.size > 1
  at_risk = if delays_vary or needs_two_rescues { dropping.union(searching) } else { dropping }
  at_risk.keys().sorted()
}

fn run_ahead(take future: Simulation, members: Members) -> Forecast {
  proved require every id: Id { members.ids.has(id) == future.is_running(id) }
  spec is_safe = (old future).is_secure()
    and not (old future).has_crash_ahead()
    and old future.now + patience <= end_of_time
  claim if is_safe { result.is_clear() }

  var forecast = Forecast {}
  for id in members.ids {
    invariant if is_safe { forecast.is_clear() }

    forecast.observe(future, members, id)
  }

  // By then, each probe that's out has ended. A later one to a node's successor is answered, and
  // one to a crashed peer isn't, so neither does any harm.
  horizon = future.now + patience
  while future.run_next_by(horizon) is some(id) {
    invariant future.keeps_promise_of(old future) and future.now <= horizon

    if future.is_running(id) { forecast.observe(future, members, id) }
  }

  // Beyond here, a lookup that meets a crashed node can change the routes, so no rescue is sure.
  forecast.dropping.extend(members.ids.filter(id => future.node(id).successors.is_searching()))
  forecast.dropping.add_all(misled_by_farewells(future))
  forecast
}

// A farewell from a successor's earlier life can come at any time. But it's ignored once the new
// node has answered a probe, so it has to come before the next round's answer does.
fn misled_by_farewells(take future: Simulation) -> Set<Id> {
  claim if (old future).is_secure() { result.is_empty() }

  exposed = Set.of(future.due_to_move_on())
  var misled = Set<Id>()
  if exposed.is_empty() { return misled }
  horizon = future.now + round + patience
  while future.run_next_by(horizon) is some(id) {
    if exposed.has(id) and future.node(id).successors.standing is not :linked { misled.add(id) }
  }

  misled
}

fn Forecast.observe(edit self, future: Simulation, members: Members, id: Id) {
  claim if future.is_secure()
      and every other: Id { members.ids.has(other) == future.is_running(other) } {
    identical(self, old self)
  }

  successors = future.node(id).successors
  right = members.next(id)
  if successors.next() != right { @dropping.add(id) }
  if successors.is_searching() {
    @searching.add(id)

    // If it has passed over a live peer, then any lookup could bring that one in.
    rival = members.next(right)
    if successors.would_adopt(rival) and successors.awaited() != rival { @dropping.add(id) }
  }
}
