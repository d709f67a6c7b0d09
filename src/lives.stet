// The latest life of each of a node's peers, as probes, their answers and farewells tell it. An
// identifier has a new life each time that it's started.
import ./circle { Id }

pub type Lives { latest: Map<Id, Int> = Map() }

pub fn Lives.new() -> Lives { Lives {} }

// Returns none if the node has heard of no life of this peer.
pub fn Lives.latest_of(self, peer: Id) -> Int? { @latest.get(peer) }

pub fn Lives.remember(edit self, peer: Id, life: Int) {
  edit known = @latest.get_or_insert(peer, life)
  known = max(known, life)
}

// Whether the peer is known to have started again since that life.
pub fn Lives.is_over(self, peer: Id, life: Int) -> Bool {
  @latest.get(peer) is some(known) and life < known
}
