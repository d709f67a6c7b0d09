// The terms of the proof that a lookup on a right ring ends with the right owner.
part of simulation

// Whether no wrong key or owner is in any node, on its way to one, or already reported.
spec fn Simulation.agrees_with(self, truth: Truth) -> Bool {
  (every _, process in @running { process.node.agrees_with(truth) })
    and (every each in @agenda.items() { each.occurrence.agrees_with(truth) })
    and if @watch is some(watch) and watch.conclusion is some(:found(owner, _)) {
      truth.allows_owner(watch.ticket, owner)
    }
}

spec fn Occurrence.agrees_with(self, truth: Truth) -> Bool {
  if self is :delivery(_, :request(_, request)) { truth.allows_request(request) }
}

// Whether it agrees, and no node would name a wrong owner.
spec fn Simulation.is_reliable(self, truth: Truth) -> Bool {
  @agrees_with(truth)
    and every _, process in @running { truth.allows_successors(process.node.successors) }
}

proof fn one_ring_is_reliable(simulation: Simulation, truth: Truth) {
  claim if simulation.is_one_ring()
      and truth.ownership is some(right)
      and is_owner(simulation.live(), right.key, right.owner) {
    every _, process in simulation.running { truth.allows_successors(process.node.successors) }
  } by {
    prove every id, process in simulation.running {
      truth.allows_successors(process.node.successors)
    }
  }
}
