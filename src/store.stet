// The directory entries that one node has.
import ./circle { Id, clockwise_rank, is_between }

// Of two values of a key, the one that was put later has the higher version.
pub type Version = Int where it >= 1

pub data Entry { key: Id, value: Text, version: Version }

// How many nodes should have each entry.
pub type Copies = Int where it >= 1

pub type Store {
  pub readonly node: Id,
  pub readonly copies: Copies,
  pub readonly entries: Map<Id, Entry> = Map(),
}
  claim every key, entry in @entries { entry.key == key }

  // A node that holds a value never swaps it for an earlier one.
  claim every method {
    every key, entry in @entries { entry.version >= (old self).version(key) }
  }

pub fn Store.new(node: Id, copies: Copies) -> Store { Store { node, copies } }

// The version of the key that the node has, or 0 if it has none.
pub fn Store.version(self, key: Id) -> Int {
  claim if @entries.get(key) is some(entry) { result == entry.version } else { result == 0 }

  @entries.get(key)?.version else 0
}

// Takes the entry, unless the node has it already or has a later value. Returns whether it did.
//
// It makes no difference that the node once gave up a later value, since that may now be lost.
pub fn Store.accept(edit self, entry: Entry) -> Bool {
  claim @version(entry.key) >= entry.version
  claim if entry.version > (old self).version(entry.key) { @entries.get(entry.key) == entry }
  claim every key, _ in old @entries { @entries.has(key) }

  if entry.version <= @version(entry.key) { return false }
  @entries[entry.key] = entry
  true
}

// Whether you meet `peer` before `node`, going clockwise from the key.
pub spec fn is_nearer(key: Id, peer: Id, node: Id) -> Bool {
  node != key and (peer == key or is_between(key, peer, node))
}

// Gives the entry up if enough of `keepers`, who have all confirmed it, are nearer to its key.
//
// It wouldn't do to count just any of them, since two nodes could each give it up on the other's
// word. This way, the nearest nodes that ever take a value keep it, however stale anyone's news is.
pub fn Store.release(edit self, entry: Entry, keepers: Set<Id>) {
  claim every key, had in old @entries {
    @entries.get(key) == had
      or (key == entry.key
        and had.version == entry.version
        and keepers.count(peer => is_nearer(key, peer, @node)) >= @copies)
  }

  own_rank = clockwise_rank(entry.key, @node)
  if keepers.count(peer => clockwise_rank(entry.key, peer) < own_rank) < @copies { return }
  if @version(entry.key) == entry.version { @entries.swap_remove(entry.key) }
}
