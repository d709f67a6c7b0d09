// What a node does with a lookup, going only by its own pointers.
import ./circle { Id, is_between, is_up_to, steps }
import ./successors { Successors }

// Where in its tables a node found a peer.
pub type Pointer = successor(position: Size) | shortcut(power: Size)

pub type Decision =
  | own_id                     // The key is the node's own identifier.
  | alone                      // The node is a ring of one, so it owns every key.
  | successor_owns(owner: Id)  // The key is after the node, and no later than its successor.
  | forward(to: Id, Pointer)
  | stuck  // Nobody who could help is answering.

// Whether a hop leaves fewer clockwise steps to the key, on a circle of `size` points.
pub spec fn gets_closer(size: Int, from: Id, to: Id, key: Id) -> Bool {
  if from < size and to < size and key < size { steps(size, to, key) < steps(size, from, key) }
}

// Whether `owner` is the first of the `live` nodes at or after `key`.
pub spec fn is_owner(live: [Id], key: Int, owner: Id) -> Bool {
  live.has(owner)
    and if any id in live { id >= key } {
      owner >= key and every id in live { id < key or id >= owner }
    } else {
      every id in live { id >= owner }
    }
}

// Every key has an owner, so long as anyone is alive.
pub spec fn owner_among(live: [Id], key: Id) -> Id {
  claim if live.size > 0 { is_owner(live, key, result) }

  live.filter(id => id >= key).min() else live.min() else key
}

// Whether `next` is the first of the `live` nodes after `node`.
pub spec fn is_next(live: [Id], node: Id, next: Id) -> Bool { is_owner(live, node + 1, next) }

// The owner that `node` names by making this decision, if it names one.
pub fn Decision.owner(self, node: Id) -> Id? {
  match self {
    :own_id | :alone => node
    :successor_owns(owner) => owner
    :forward(_, _) | :stuck => none
  }
}

// A node that's been ignored still tries at least this much of its list.
const min_reach = 16

// A long list can name more crashed peers than a lookup has time to wait for, so each peer that
// ignores the lookup halves the part that's tried. The nearer nodes' lists are repaired sooner.
fn reach(list_size: Size, silent_count: Size) -> Size {
  max(min_reach, list_size >> min(silent_count, 63))
}

// `silent` has the peers that were already offered this lookup, and didn't take it.
pub fn decide(successors: Successors, shortcuts: [Id?], key: Id, silent: [Id]) -> Decision {
  claim if result is :forward(to, _) {
    key != successors.node and is_between(successors.node, to, key) and not silent.has(to)
  }

  // A node whose successor is answering always has something to do with a lookup.
  claim if successors.standing is :linked and not silent.has(successors.list[0]) {
    result is not :stuck
  }

  claim if successors.standing is :alone { result is :own_id | :alone }
  claim if result.owner(successors.node) is some(owner) {
    (owner == successors.node and key == owner)
      or (owner == successors.next() and is_up_to(successors.node, key, owner))
  }

  node = successors.node
  next = successors.next() else return :stuck
  if key == node { return :own_id }
  if next == node { return :alone }
  if is_up_to(node, key, next) {
    return if successors.standing is :linked { :successor_owns(next) } else { :stuck }
  }

  var best = Decision.stuck, reached = node
  for position, peer in successors.list.first_items(reach(successors.list.size, silent.size)) {
    invariant position == 0 or silent.has(next) or reached != node

    if is_between(reached, peer, key) and not silent.has(peer) {
      best = :forward(peer, :successor(position))
      reached = peer
    }
  }

  for power, entry in reverse shortcuts {
    invariant is_best_so_far(best, node, reached, key, silent)

    if entry is some(peer) and is_between(reached, peer, key) and not silent.has(peer) {
      best = :forward(peer, :shortcut(power))
      reached = peer
    }
  }

  best
}

spec fn is_best_so_far(best: Decision, node: Id, reached: Id, key: Id, silent: [Id]) -> Bool {
  if best is :forward(to, _) {
    to == reached and is_between(node, to, key) and not silent.has(to)
  } else {
    best is :stuck and reached == node
  }
}

// A live node whose successor is right never names the wrong owner, however stale the rest of its
// pointers are. The claim on `Simulation.look_up` needs every node's successor to be right, so this
// adds that a gap elsewhere in the ring can't spoil what this node names. No other proof uses it.
pub proof fn names_the_first_live_node(
  live: [Id],
  successors: Successors,
  shortcuts: [Id?],
  key: Id,
  silent: [Id],
) {
  require live.has(successors.node)
  require successors.next() is some(next) and is_next(live, successors.node, next)
  claim if decide(successors, shortcuts, key, silent).owner(successors.node) is some(owner) {
    is_owner(live, key, owner)
  }
}
