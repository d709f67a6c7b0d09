// Tells a node when its neighbors are changing too often to be believed.
//
// On a bad network, nodes keep taking themselves for the owners of keys that aren't theirs, and far
// nodes for their successors. Repair would then make copies much faster than it can remove them.
import ./circle { Id }

// A node looks at these once a round. It has no `next` unless its successor is answering.
pub data Neighbors { previous: Id? = none, next: Id? = none }

// It takes this many quiet rounds to make up for one with a change.
const rounds_per_change = 3

// A join or a crash nearby makes a change or two, and mustn't hold repair up.
const tolerated = 3 * rounds_per_change

// However long the trouble was, repair begins again soon after it.
const highest = 5 * rounds_per_change

pub type Unrest { last: Neighbors = Neighbors {}, level: Int = 0 }
  claim 0 <= @level <= highest

pub fn Unrest.new() -> Unrest { Unrest {} }

pub fn Unrest.on_round(edit self, neighbors: Neighbors) {
  if neighbors != @last {
    @level = min(@level + rounds_per_change, highest)
  } else if neighbors.next is not none {
    @level = max(@level - 1, 0)
  }

  @last = neighbors
}

pub fn Unrest.allows_repair(self) -> Bool { @last.next is not none and @level <= tolerated }
