// A leaving node's search for others to take some of its entries. It asks the holders that come
// before it and then its successors. In place of one that's silent, or that has probably gone, it
// asks the next node that it has heard of.
import ./circle { Id, is_between }
import ./store { Copies }

pub type Heirs {
  pub readonly node: Id,
  pub readonly wanted: Copies,
  heard_of: Set<Id> = Set(),
  unasked: List<Id> = [],
  awaited: Set<Id> = Set(),
  pub readonly confirmed: Set<Id> = Set(),
  links: List<(Id, Id)> = [],  // The node and each heir, with its first successor.
  doubted: Set<Id> = Set(),    // Those that one of the links passes over.
}
  // A node never counts on itself.
  claim not @confirmed.has(@node) and not @awaited.has(@node)
  claim every peer in @unasked { peer != @node }

pub fn Heirs.new(node: Id, wanted: Copies, nearer: [Id], successors: [Id]) -> Heirs {
  var heirs = Heirs { node, wanted }
  heirs.hear_of(nearer)
  heirs.hear_from(node, successors)
  heirs
}

fn Heirs.hear_of(edit self, peers: [Id]) {
  for peer in peers {
    if peer == @node or not @heard_of.add(peer) { continue }
    @unasked.push(peer)
    if @links.any(((from, to)) => is_between(from, peer, to)) { @doubted.add(peer) }
  }
}

// A list goes on naming a peer for some rounds after it has gone, but its predecessor knows at
// once. A run of leaves would be slow if each had to wait for such a peer's silence.
fn Heirs.hear_from(edit self, sender: Id, successors: [Id]) {
  next = successors.first() else return
  @links.push((sender, next))
  @doubted.add_all(@heard_of.filter(peer => is_between(sender, peer, next)))
  @hear_of(successors)
}

// Returns a peer to hand the entries to, unless enough are likely to confirm or there's nobody
// left.
pub fn Heirs.next_to_ask(edit self) -> Id? {
  likely = @confirmed.size + @awaited.count(peer => not @doubted.has(peer))
  if likely >= @wanted or @unasked.is_empty() { return none }
  peer = @unasked.remove(@unasked.find_where(other => not @doubted.has(other)) else 0)
  @awaited.add(peer)
  peer
}

// A list can be one short of the copies that are wanted, so each heir names its own successors.
pub fn Heirs.on_confirmed(edit self, peer: Id, successors: [Id]) {
  require @awaited.has(peer)

  @awaited.swap_remove(peer)
  @confirmed.add(peer)
  @hear_from(peer, successors)
}

pub fn Heirs.on_silence(edit self, peer: Id) { @awaited.swap_remove(peer) }

pub fn Heirs.is_waiting(self) -> Bool { not @awaited.is_empty() }

pub fn Heirs.are_enough(self) -> Bool { @confirmed.size >= @wanted }
