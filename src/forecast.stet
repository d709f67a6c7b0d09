// Finds the nodes whose first successor is right, but that may yet drop it for what has already
// happened: a probe may go unanswered for too long, or a peer that has crashed may have answered
// one. It runs a copy of the simulation ahead, so asking changes nothing.
import ./circle { Id }
import ./members { Members }
import ./outbox { patience }
import ./simulation { Simulation }

// With no longer delays than this, a live peer's reply always comes in time.
const longest_calm_delay = patience / 2 - 1ms

// Every node's first successor has to be right. The result is in ascending order.
pub fn about_to_drop(simulation: Simulation, members: Members) -> List<Id> {
  // A probe that's answered in time when every message is at its slowest is sure to be.
  delay = min(simulation.network.delay.longest, longest_calm_delay)

  // Running ahead is slow, and most rings don't need it.
  if members.ids.all(id => simulation.node(id).is_steady(delay * 2)) { return [] }

  var future = simulation.at_peace(delay)
  var dropping = Set<Id>()

  // By then, each probe that's out has ended. A later one gets an answer if its peer is alive, and
  // none if it isn't, so it can do no harm.
  horizon = future.now + patience
  for id in members.ids {
    if not holds_on(future, members, id) { dropping.add(id) }
  }

  while future.step_until(horizon) is some(id) {
    if future.is_running(id) and not holds_on(future, members, id) { dropping.add(id) }
  }

  dropping.keys().sorted()
}

fn holds_on(future: Simulation, members: Members, id: Id) -> Bool {
  successors = future.node(id).successors
  successors.next() == members.next(id) and successors.standing is not :searching(_, _)
}
