// The directory entries that one node has.
import ./circle { Id, clockwise_rank, is_between }

// Of two values of a key, the one that was put later has the higher version.
pub type Version = Int where it >= 1

pub data Entry { key: Id, value: Text, version: Version }

// How many nodes should have each entry.
pub type Copies = Int where it >= 1

pub type Store {
  pub readonly node: Id,
  pub readonly copies: Copies,
  pub readonly entries: Map<Id, Entry> = Map(),
  released: Map<Id, Version> = Map(),  // The last version of each key that was given up as surplus.
}
  claim every key, entry in @entries { entry.key == key }

// Whether each value that the node has is as late as any that it had by `before`.
pub spec fn Store.has_not_gone_back(self, before: Store) -> Bool {
  every key: Id { @highest(key) >= before.highest(key) }
}

pub fn Store.new(node: Id, copies: Copies) -> Store { Store { node, copies } }

// The latest version of the key that the node has ever had, or 0 if it has had none.
pub fn Store.highest(self, key: Id) -> Int {
  claim if @entries.get(key) is some(entry) { result == entry.version }

  @entries.get(key)?.version else @released.get(key) else 0
}

// Takes the entry, unless the node has it already or has had a later value. Returns whether it did.
pub fn Store.accept(edit self, entry: Entry) -> Bool {
  claim @has_not_gone_back(old self) and @highest(entry.key) >= entry.version
  claim if entry.version > (old self).highest(entry.key) { @entries.get(entry.key) == entry }
  claim every key, _ in old @entries { @entries.has(key) }

  if @entries.get(entry.key)?.version == entry.version or entry.version < @highest(entry.key) {
    return false
  }

  @entries[entry.key] = entry
  true
}

// Whether you meet `peer` before `node`, going clockwise from the key.
pub spec fn is_nearer(key: Id, peer: Id, node: Id) -> Bool {
  node != key and (peer == key or is_between(key, peer, node))
}

// Gives the entry up if enough of `keepers`, who have all confirmed it, are nearer to its key.
//
// It wouldn't do to count just any of them, since two nodes could each give it up on the other's
// word. This way, the nearest nodes that ever take a value keep it, however stale anyone's news is.
pub fn Store.release(edit self, entry: Entry, keepers: Set<Id>) {
  claim @has_not_gone_back(old self)
  claim every key, had in old @entries {
    @entries.get(key) == had
      or (key == entry.key
        and had.version == entry.version
        and keepers.count(peer => is_nearer(key, peer, @node)) >= @copies)
  }

  own_rank = clockwise_rank(entry.key, @node)
  if keepers.count(peer => clockwise_rank(entry.key, peer) < own_rank) < @copies { return }
  if @entries.get(entry.key)?.version != entry.version { return }
  @entries.swap_remove(entry.key)
  @released[entry.key] = entry.version
}
