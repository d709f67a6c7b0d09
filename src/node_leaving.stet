// Saying farewell, which a leaving node does once it has bequeathed its entries, and hearing one.
part of node

// The predecessor that the node has on record may have gone, or may just have been forgotten. The
// real one probes every round, so the node tells all who have lately. It also tells its successor,
// which would otherwise go on taking it for its predecessor.
// allow(slow-guard): it's only called once.
fn Node.say_farewell(edit self) {
  require @directory.leave is :bequeathed
  claim @outbox.follows(old @outbox, Event.say_farewell)
  claim every truth: Truth {
    if (old self).agrees_with(truth) { @agrees_with(truth) }
  }

  next = @successors.awaited()
  var peers = Set<Id>()
  if next is some(successor) { peers.add(successor) }
  peers.extend(@probers.all())

  next_life = if next is some(successor) { @lives.latest_of(successor) } else { none }
  farewell = Farewell { previous: @probers.likeliest(), next, next_life }
  @outbox.say_farewell(peers.keys(), farewell)

  // A node that has a successor is probably someone's too.
  if next is not none {
    @own_farewell = farewell
    @outbox.set_timer(outbox.patience, :predecessor_due)
  }
}

// The predecessor may not have got through lately, but its next probe is less than a round away.
fn Node.repeat_farewell(edit self, prober: Id) {
  proved require @outbox.is_parting
  claim @is_sound_step(old self)

  if @own_farewell is some(farewell) and not @probers.has(prober) {
    @outbox.request(prober, :farewell(farewell))
  }
}

// Whether the node is still waiting for a peer to move on, or for one that may be the predecessor
// to confirm the farewell or fall silent.
pub fn Node.is_saying_farewell(self) -> Bool {
  @own_farewell is not none
    or @outbox.pending.any((_, each) => each.request is :farewell(_) and @probers.has(each.to))
}

// A node moves on when its successor says farewell. But a farewell can be so late that its sender
// has joined again, and is a neighbor once more.
pub fn Node.moves_on_at_farewell(self, from: Id, serial: Serial) -> Bool {
  @successors.awaited() == from and not @lives.is_over(from, serial.life)
}

fn Node.on_farewell(edit self, from: Id, serial: Serial, farewell: Farewell) {
  claim if (old @successors).awaited() != from { @successors == old @successors }
  claim @outbox.follows(old @outbox, Event.message(from, :request(serial, :farewell(farewell))))
  claim every truth: Truth {
    if (old self).agrees_with(truth) { @agrees_with(truth) }
  }

  moves_on = @moves_on_at_farewell(from, serial)
  @outbox.reply(from, serial, if moves_on { :moved_on } else { :received })
  if @lives.is_over(from, serial.life) { return }
  @probers.on_farewell(from, farewell)

  // The peer answers no more probes, but an answer that's on its way would bring it back.
  @withdraw_probe(from)
  if moves_on { @move_on(from, farewell) }
}

fn Node.move_on(edit self, leaver: Id, farewell: Farewell) {
  claim @is_sound_step(old self)

  // Any probe that's out may be about to run out of time, or to bring in a peer that has crashed.
  for peer in @probing.keys() { @withdraw_probe(peer) }

  // Like any other successor, the one that's named has to answer a probe first.
  if farewell.next is some(peer) {
    if farewell.next_life is some(life) { @lives.remember(peer, life) }
    @successors.move_on(peer)
  } else {
    @successors.on_silence(leaver, @other_peers())
  }

  @probe_ahead()
}

fn Node.withdraw_probe(edit self, peer: Id) {
  claim @is_sound_step(old self)

  @probing.swap_remove(peer)
  @outbox.withdraw_probe(peer)
}
