// A leaving node's search for others to take some of its entries. It asks the holders that come
// before it and then its successors, and in place of one that's silent, the next node that it has
// heard of.
import ./circle { Id }

pub type Heirs {
  pub readonly node: Id,
  pub readonly wanted: Size,
  heard_of: Set<Id> = Set(),
  unasked: Deque<Id> = Deque(),
  awaited: Set<Id> = Set(),
  pub readonly confirmed: Set<Id> = Set(),
}
  // A node never counts on itself.
  claim not @confirmed.has(@node) and not @awaited.has(@node)
  claim every peer in @unasked.items() { peer != @node }

pub fn Heirs.new(node: Id, wanted: Size, nearer: [Id], successors: [Id]) -> Heirs {
  var heirs = Heirs { node, wanted }
  heirs.hear_of(nearer + successors)
  heirs
}

fn Heirs.hear_of(edit self, peers: [Id]) {
  for peer in peers {
    if peer != @node and @heard_of.add(peer) { @unasked.push_back(peer) }
  }
}

// Returns a peer to hand the entries to, unless enough may yet confirm or there's nobody left.
pub fn Heirs.next_to_ask(edit self) -> Id? {
  if @confirmed.size + @awaited.size >= @wanted { return none }
  peer = try @unasked.pop_front()
  @awaited.add(peer)
  peer
}

// A list can be one short of the copies that are wanted, so each heir names its own successors.
pub fn Heirs.on_confirmed(edit self, peer: Id, successors: [Id]) {
  require @awaited.has(peer)

  @awaited.swap_remove(peer)
  @confirmed.add(peer)
  @hear_of(successors)
}

pub fn Heirs.on_silence(edit self, peer: Id) { @awaited.swap_remove(peer) }

pub fn Heirs.is_waiting(self) -> Bool { not @awaited.is_empty() }

pub fn Heirs.are_enough(self) -> Bool { @confirmed.size >= @wanted }
