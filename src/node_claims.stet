// The terms of a node's claims.
//
// Two proofs about the whole simulation rest on what `Node.handle` claims of each event:
// - That a lookup names the right owner (src/truth.stet) needs `agrees_with` to be kept.
// - That a steady ring stays correct (src/simulation_calm.stet) needs `has_handled`.
//
// `handle` is too large to prove in one piece. So the methods that it calls claim their share, in
// one of the three ways below. If a proof stalls on a new method, give it one of them too.
part of node

// The node has sent no reply since `before`, has resent nothing and hasn't begun to say farewell.
// Each request that it has added was really sent, with one timer.
spec fn Node.only_asks(self, before: Node) -> Bool { @outbox.follows(before.outbox, none) }

// The share of a method that routes no lookup, and so can't bring in a wrong owner.
spec fn Node.is_sound_step(self, before: Node) -> Bool {
  @only_asks(before) and every truth: Truth {
    if before.agrees_with(truth) { @agrees_with(truth) }
  }
}

// The share of one that routes the node's own lookups, which also takes a right successor. A method
// that's given a lookup claims `only_asks`, and spells out what it needs of that lookup.
spec fn Node.is_sound_routing(self, before: Node) -> Bool {
  @only_asks(before) and every truth: Truth {
    if before.is_reliable(truth) { @agrees_with(truth) }
  }
}

// Whether the node has no lookup with a wrong key, and no wrong answer to send or to report.
pub spec fn Node.agrees_with(self, truth: Truth) -> Bool {
  (every ticket, asked in @asked { truth.allows_key(ticket, asked.key) })
    and (every _, each in @outbox.pending { truth.allows_request(each.request) })
    and truth.allows_actions(@outbox.actions)
}

// Whether it agrees, and its successor wouldn't lead it to name a wrong owner.
pub spec fn Node.is_reliable(self, truth: Truth) -> Bool {
  @agrees_with(truth) and truth.allows_successors(@successors)
}

// Whether the event is one of the three that can cost a node its successor: a nearer peer answers a
// probe, the successor's time to answer one runs out, or it says farewell.
pub spec fn Node.is_upset_by(self, event: Event) -> Bool {
  match event {
    :message(from, :reply(serial, _)) => @outbox.is_probing(from, serial)
      and @successors.would_adopt(from)
      and @successors.awaited() != from
    :message(from, :request(_, :farewell(_))) => @successors.awaited() == from
    :timer(:reply_due(serial)) => @successors.awaited() is some(peer)
      and @outbox.is_probing(peer, serial)
      and @outbox.pending[serial].sends >= max_sends
    else => false
  }
}

// What the other nodes rely on. A node that's in a ring answers every probe, an answer ends its
// probe, and only an upset costs a node its successor.
pub spec fn Node.has_handled(self, before: Node, event: Event) -> Bool {
  @outbox.follows(before.outbox, event)
    and match event {
      :message(from, :request(serial, :probe)) =>
        before.is_outside() or @has_answered_probe(from, serial)
      :message(from, :reply(serial, :neighbors(_, _, _))) => not @outbox.is_probing(from, serial)
      else => true
    }
    and if before.successors.standing is :linked | :alone and not before.is_upset_by(event) {
      @successors.standing == before.successors.standing
        and @successors.next() == before.successors.next()
    }
}

spec fn Node.has_answered_probe(self, from: Id, serial: Serial) -> Bool {
  any action in @outbox.actions {
    action is :send(to, :reply(answered, :neighbors(_, _, _))) and to == from and answered == serial
  }
}
