// Saying farewell, which a leaving node does once it has handed on its entries, and hearing one.
part of node

// The predecessor that the node has on record may have gone, or may just have been forgotten. The
// real one probes every round, so the node tells all who have lately. It also tells its successor,
// which would otherwise go on taking it for its predecessor.
fn Node.say_farewell(edit self) {
  require @directory.has_handed_on()

  next = @successors.awaited()
  var peers = Set<Id>()
  if next is some(successor) { peers.add(successor) }
  peers.extend(@probers.keys())
  @outbox.say_farewell(peers.keys(), next)
}

// Whether a peer that may be the predecessor has yet to confirm the farewell, or to fall silent.
pub fn Node.is_saying_farewell(self) -> Bool {
  @outbox.pending.any((_, each) => each.request is :farewell(_) and @probers.has(each.to))
}

// `next` is only hearsay, so like any other successor it has to answer a probe first.
fn Node.on_farewell(edit self, from: Id, next: Id?) {
  @probers.swap_remove(from)
  if @predecessor == from { @predecessor = none }

  // The peer answers no more probes, but an answer that's on its way would bring it back.
  @probing.swap_remove(from)
  @outbox.withdraw_probe(from)

  if @successors.awaited() != from { return }
  if next is some(peer) {
    @successors.move_on(peer)
  } else {
    @successors.on_silence(from, @other_peers())
  }

  @probe_ahead()
}
