// A node's list of its next few neighbors. Only the first has been heard from directly. The rest
// are on its word, so each has to answer for itself before it can become the first.
import ./circle { Id, clockwise_rank, is_between, is_up_to }

pub type Capacity = Int where it >= 1

pub type Standing =
  // It has never had a successor.
  | joining
  // Its first successor answers.
  | linked
  // That one fell silent, so it asks others in turn.
  | searching(asking: Id, later: List<Id>, silent: List<Id>)
  // It started the ring, or nobody that it knows answers.
  | alone

pub type Successors {
  pub readonly node: Id,
  pub readonly capacity: Capacity,
  pub readonly standing: Standing,
  pub readonly list: List<Id> = [],
}
  claim @list.size <= @capacity
  claim if @standing is :linked | :searching(_, _, _) { @list.size > 0 }
  claim if @standing is :joining { @list.size == 0 }
  // The list runs clockwise, and stops short of the node itself.
  claim every peer in @list { peer != @node }
  claim every i in 1..@list.size { is_between(@list[i - 1], @list[i], @node) }

pub fn Successors.founding(node: Id, capacity: Capacity) -> Successors {
  Successors { node, capacity, standing: :alone }
}

pub fn Successors.joining(node: Id, capacity: Capacity) -> Successors {
  Successors { node, capacity, standing: :joining }
}

// The node that this one takes to be next on the ring.
pub fn Successors.next(self) -> Id? {
  match @standing {
    :joining => none
    :linked | :searching(_, _, _) => @list[0]
    :alone => @node
  }
}

// The peer that has to answer if it's to stay, or become, the first successor.
pub fn Successors.awaited(self) -> Id? {
  match @standing {
    :joining | :alone => none
    :linked => @list[0]
    :searching(asking, _, _) => asking
  }
}

pub fn Successors.is_searching(self) -> Bool { @standing is :searching(_, _, _) }

pub fn Successors.would_adopt(self, peer: Id) -> Bool {
  if peer == @node { return false }
  awaited = @awaited() else return true
  is_up_to(@node, peer, awaited)
}

// The awaited peer, and the rest of the list from there on.
pub fn Successors.prospects(self) -> List<Id> {
  awaited = @awaited() else return []
  [awaited] + @list.filter(peer => not @would_adopt(peer))
}

// `peer` has answered a probe, and `theirs` is its own list.
pub fn Successors.on_answer(edit self, peer: Id, theirs: [Id]) {
  claim @node == old @node
  claim if (old self).would_adopt(peer) {
    @standing is :linked and @list[0] == peer
  } else {
    self == old self
  }

  if not @would_adopt(peer) { return }
  var list: List<Id> = [peer]
  for next in theirs {
    if list.size == @capacity or not is_between(list[list.size - 1], next, @node) { break }
    list.push(next)
  }

  @list = list
  @standing = :linked
}

// `peer` has ignored a probe. If the whole list does, the node falls back on the `others` that it
// knows. Silence may be the network's fault, so it never takes anyone off the list.
pub fn Successors.on_silence(edit self, peer: Id, others: [Id]) {
  claim @node == old @node and @list == old @list
  claim @next() == (old self).next() or @next() == @node

  if @awaited() != peer { return }
  (rest, earlier) = match @standing {
    :searching(_, later, silent) => (copy later, copy silent)
    else => (copy @list[1..], List<Id>())
  }

  // The node may have come to know more peers since it began to ask.
  silent = earlier + [peer]
  var untried = @nearest_first(rest + others.filter(other => not silent.has(other)))
  if untried.is_empty() {
    @standing = :alone
  } else {
    asking = untried.remove(0)
    @standing = :searching(asking, untried, silent)
  }
}

// The awaited peer is leaving, and says that `next` comes after it. The list stays as it is until
// someone answers.
pub fn Successors.move_on(edit self, next: Id) {
  claim @node == old @node and @list == old @list
  claim @next() == (old self).next() or @next() == @node

  leaver = @awaited() else return
  later = @list.filter(peer => peer != leaver and peer != next)
  @standing = if next == @node { :alone } else { :searching(next, later, [leaver]) }
}

// Each of these once, apart from the node itself.
fn Successors.nearest_first(self, peers: [Id]) -> List<Id> {
  var sorted = peers.filter(peer => peer != @node)
  sorted.sort_by(peer => clockwise_rank(@node, peer))
  sorted.dedup()
  sorted
}
