// Who is behind a node. Each node probes its successor every round, so the nearest peer that has
// probed this one lately is its predecessor, and any of the others may really be.
import ./circle { Id, is_between }
import ./protocol { Farewell }

// A prober that misses this many rounds is forgotten.
pub const rounds_remembered = 3

pub type Probers {
  node: Id,
  rounds: Int = 0,
  heard_in: Map<Id, Int> = Map(),  // The round of each recent prober's last probe.
  pub readonly predecessor: Id? = none,
  last: Id? = none,
}

pub fn Probers.new(node: Id) -> Probers { Probers { node } }

pub fn Probers.has(self, peer: Id) -> Bool { @heard_in.has(peer) }

pub fn Probers.all(self) -> List<Id> { @heard_in.keys() }

// The one for a farewell to name. If that were always the predecessor on record, one that has gone
// would be passed from leaver to leaver.
pub fn Probers.likeliest(self) -> Id? {
  if @last is some(peer) and @has(peer) { peer } else { @predecessor }
}

pub fn Probers.on_probe(edit self, peer: Id) {
  @heard_in[peer] = @rounds
  @last = peer
  known = @predecessor else peer
  if peer == known or is_between(known, peer, @node) { @predecessor = peer }
}

pub fn Probers.on_round(edit self) {
  @rounds += 1
  @heard_in.retain((_, round) => @rounds - round <= rounds_remembered)
  if @predecessor is some(peer) and not @has(peer) { @predecessor = none }
}

pub fn Probers.on_farewell(edit self, from: Id, farewell: Farewell) {
  @heard_in.swap_remove(from)
  if @predecessor == from { @predecessor = none }

  // This node may be the next to leave, before its new predecessor's first probe has arrived.
  if farewell.next == @node and farewell.previous is some(peer) and peer != @node {
    @on_probe(peer)
  }
}
