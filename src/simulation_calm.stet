// The proof that a ring of steady nodes keeps its successors for good, on a calm network.
part of simulation

// The nodes' own state is enough to tell, whatever is on its way to them but a farewell.
pub proof fn steady_ring_is_secure(simulation: Simulation) {
  claim if simulation.is_calm() and simulation.is_one_ring() and simulation.is_steady() {
    simulation.is_secure()
  }
}

// `agenda` is all that's still to happen.
spec fn Simulation.is_secure_with(self, agenda: [Scheduled]) -> Bool {
  @is_calm()
    and @is_one_ring()
    and (every _, process in @running { process.node.successors.standing is :linked | :alone })
    and (every _, process in @running { not process.node.outbox.is_parting })
    and are_harmless(@running, agenda, @network.delay.longest)
}

spec fn are_harmless(running: Map<Id, Process>, agenda: [Scheduled], delay: Duration) -> Bool {
  opaque

  every each in agenda { is_harmless(running, agenda, delay, each) }
}

// No reply would be from a nearer peer, no farewell from the successor, and no timer would give
// the successor up.
spec fn is_harmless(
  running: Map<Id, Process>,
  agenda: [Scheduled],
  delay: Duration,
  each: Scheduled,
) -> Bool {
  process = running.get(each.node) else return true
  node = process.node
  match each.occurrence {
    :delivery(from, message) => not node.is_upset_by(:message(from, message))
    :alarm(_, :reply_due(serial)) => if node.successors.awaited() is some(peer)
        and node.outbox.is_probing(peer, serial) {
      left = node.outbox.pending[serial].time_left()
      left > delay * 2
        or is_answered_before(
          agenda,
          delay,
          Probe { from: each.node, to: peer, serial },
          each.at + left,
        )
    }
    else => true
  }
}

data Probe { from: Id, to: Id, serial: Serial }

// Whether the probe or its answer is on its way, and early enough.
spec fn is_answered_before(
  agenda: [Scheduled],
  delay: Duration,
  probe: Probe,
  deadline: Duration,
) -> Bool {
  any each in agenda {
    (each.brings(probe) and each.at + delay < deadline)
      or (each.answers(probe) and each.at < deadline)
  }
}

spec fn Scheduled.brings(self, probe: Probe) -> Bool {
  @node == probe.to and @occurrence == :delivery(probe.from, :request(probe.serial, :probe))
}

spec fn Scheduled.answers(self, probe: Probe) -> Bool {
  @node == probe.from
    and @occurrence is :delivery(from, :reply(serial, :neighbors(_, _, _)))
    and from == probe.to
    and serial == probe.serial
}

// Of all that's on the agenda, a secure ring needs only the messages to its nodes.
proof fn needs_only_messages(simulation: Simulation, kept: [Scheduled]) {
  claim if simulation.is_secure()
      and (every each in kept { simulation.agenda.items().has(each) })
      and (every each in simulation.agenda.items() {
        if each.occurrence is :delivery(_, _) and simulation.is_running(each.node) {
          kept.has(each)
        }
      }) {
    are_harmless(simulation.running, kept, simulation.network.delay.longest)
  }
}

pub proof fn promise_carries_on(first: Simulation, second: Simulation, third: Simulation) {
  about second.keeps_promise_of(first), third.keeps_promise_of(second)
  claim if second.keeps_promise_of(first) and third.keeps_promise_of(second) {
    third.keeps_promise_of(first)
  }
}

spec fn Scheduled.is_event(self, at: Duration, id: Id, event: Event) -> Bool {
  @at == at and @node == id and match @occurrence {
    :delivery(from, message) => event == :message(from, message)
    :alarm(_, timer) => event == :timer(timer)
    :crash(_) => false
  }
}

// Whether the event is a user's, or has just come off `agenda`, and nothing else has.
spec fn Simulation.has_taken(self, agenda: [Scheduled], id: Id, event: Event) -> Bool {
  (event is :look_up(_, _) | :order(_, _, _) | :bequeath
      or any each in agenda { each.is_event(@now, id, event) })
    and (every each in @agenda.items() { agenda.has(each) })
    and every each in agenda { @agenda.items().has(each) or each.is_event(@now, id, event) }
}

// Whether all that's changed since `before` is that node `id` has had some of its actions
// scheduled.
spec fn Simulation.adds_to(self, before: Simulation, id: Id, actions: [Action]) -> Bool {
  @now == before.now
    and @network.is_set_like(before.network)
    and (every each in before.agenda.items() { @agenda.items().has(each) })
    and every each in @agenda.items() {
      before.agenda.items().has(each) or each.comes_from(@now, id, actions)
    }
}

spec fn Scheduled.comes_from(self, now: Duration, id: Id, actions: [Action]) -> Bool {
  match @occurrence {
    :delivery(from, message) => from == id and actions.has(:send(@node, message))
    :alarm(_, :reply_due(serial)) =>
      @node == id and @at == now + resend_after and timer_count(actions, serial) > 0
    :alarm(_, _) => true
    :crash(_) => false
  }
}

spec fn Simulation.will_deliver(self, from: Id, action: Action) -> Bool {
  if @is_calm() and action is :send(to, message) {
    any each in @agenda.items() {
      each.node == to
        and each.occurrence == :delivery(from, message)
        and each.at <= @now + @network.delay.longest
    }
  }
}

// Whether `after` is what `before` becomes when node `id` gets the event. `handled` is that node,
// before its actions are taken.
spec fn is_delivery(
  before: Simulation,
  id: Id,
  event: Event,
  handled: Node,
  after: Simulation,
) -> Bool {
  before.is_running(id)
    and before.may_deliver(id, event)
    and after.live() == before.live()
    and (every other, process in after.running {
      other == id or identical(process, before.running[other])
    })
    and handled.has_handled(before.node(id), event)
    and after.node(id).successors == handled.successors
    and after.node(id).outbox.is_parting == handled.outbox.is_parting
    and identical(after.node(id).outbox.pending, handled.outbox.pending)
    and after.adds_to(before, id, handled.outbox.actions)
    and every action in handled.outbox.actions { after.will_deliver(id, action) }
}

proof fn stays_secure(
  before: Simulation,
  agenda: [Scheduled],
  id: Id,
  event: Event,
  handled: Node,
  after: Simulation,
) {
  require is_delivery(before, id, event, handled, after)
  require before.has_taken(agenda, id, event),
    before.is_secure_with(agenda),
    before.now <= end_of_time
  claim after.is_secure()

  prove not before.node(id).is_upset_by(event)
  prove every other in after.live() {
    after.node(other).successors.next() == before.node(other).successors.next()
  }

  prove after.is_one_ring()
  prove every each in after.agenda.items() {
    is_harmless(after.running, after.agenda.items(), after.network.delay.longest, each)
  } by {
    stays_harmless(before, agenda, id, event, handled, after, each)
  }
}

proof fn stays_harmless(
  before: Simulation,
  agenda: [Scheduled],
  id: Id,
  event: Event,
  handled: Node,
  after: Simulation,
  each: Scheduled,
) {
  require is_delivery(before, id, event, handled, after)
  require before.has_taken(agenda, id, event),
    before.is_secure_with(agenda),
    before.now <= end_of_time
  require not before.node(id).is_upset_by(event), after.agenda.items().has(each)
  claim is_harmless(after.running, after.agenda.items(), after.network.delay.longest, each)

  if not after.is_running(each.node) { return }
  was = before.node(each.node)
  node = after.node(each.node)
  delay = before.network.delay.longest
  is_new = not before.agenda.items().has(each)
  prove node.successors.awaited() == was.successors.awaited()
  if each.occurrence is :delivery(from, :reply(serial, _))
      and node.outbox.is_probing(from, serial) {
    if is_new {
      // It's from a live node, and none of those is nearer than the right successor.
      prove before.live().has(from) and before.live().has(each.node)
    } else {
      // Its serial was spent, so it can't answer a new probe.
      prove was.outbox.is_probing(from, serial)
    }
  }

  if each.occurrence is :delivery(_, :request(_, :farewell(_))) {
    // Nobody is leaving, so it was on its way already.
    prove not handled.outbox.is_parting
    prove not is_new
  }

  if each.occurrence is :alarm(_, :reply_due(serial))
      and node.successors.awaited() is some(peer)
      and node.outbox.is_probing(peer, serial) {
    probe = Probe { from: each.node, to: peer, serial }
    left = node.outbox.pending[serial].time_left()
    deadline = each.at + left
    if is_answered_before(agenda, delay, probe, deadline) {
      // What was on its way still is, or else the probe has just arrived and been answered.
      prove is_answered_before(after.agenda.items(), delay, probe, deadline)
    } else if is_new {
      // The probe has just been sent, with more than a round trip to go.
      prove handled.outbox.actions.has(:send(peer, :request(serial, :probe)))
      prove left + resend_after > delay * 2
      prove is_answered_before(after.agenda.items(), delay, probe, deadline)
    } else {
      // This is the probe's only timer, so none of its sends has been used up.
      prove was.outbox.is_probing(peer, serial) and was.outbox.pending[serial].time_left() == left
    }
  }
}
