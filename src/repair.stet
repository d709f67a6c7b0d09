// Decides which of a node's entries to hand over, and when to give a surplus copy up.
//
// Repair is a put that's done again. Each round, an owner hands its entries to its successors. Any
// other copy that nobody has handed to its node lately is a stray: either it's surplus, or the
// owner lacks it. The node looks that key up, and hands the entry to the holders that are nearer to
// the key than it is. So only an owner's copies move away from their key.
//
// A node keeps a surplus copy if it has confirmed it since it began to hand it over, since a peer
// may be relying on that. So of all who give a value up or leave with it, the last to have begun
// was confirmed by nodes that still have it, however late any receipt is.
import ./circle { Id, clockwise_rank, is_up_to }
import ./store { Entry, Store }
import ./unrest { Neighbors, Unrest }

// How many rounds an entry may go without being handed to its node, before it's a stray.
const stray_after = 3

// How many strays a node looks up in a round, until it gets answers.
const first_lookups = 2

// What a node knows about its copy of an entry. It begins afresh each time that it confirms the
// copy.
data Custody {
  holders: Frozen<List<Id>>,  // As the last batch named them.
  strays_in: Int,             // The round from which it's a stray.
  handover: Int? = none,      // The one that it's in as a stray.
}

fn Custody.is_stray(self, round: Int) -> Bool { @handover is none and round >= @strays_in }

// What a node should do in one round.
pub data Work { owned: List<Entry> = [], to_look_up: List<Id> = [] }

pub type Repair {
  custody: Map<Id, Custody> = Map(),  // For each key in the store.
  rounds: Int = 0,
  answers: Size = 0,  // How many lookups of strays have been of use in this round.
  unrest: Unrest = Unrest.new(),
}

pub fn Repair.new() -> Repair { Repair {} }

// The node has been handed the value that it has for this key.
pub fn Repair.on_confirmed(edit self, key: Id, take holders: Frozen<List<Id>>) {
  @custody[key] = Custody { holders, strays_in: @rounds + stray_after }
}

// The key's holders that come before `node`, as it was last told them.
pub fn Repair.holders_before(self, node: Id, key: Id) -> List<Id> {
  own_rank = clockwise_rank(key, node)
  @custody[key].holders.value.filter(peer => clockwise_rank(key, peer) < own_rank)
}

// The node takes itself for the owner of the keys from just after its predecessor up to its own
// identifier.
pub fn Repair.on_round(edit self, store: Store, neighbors: Neighbors) -> Work {
  @rounds += 1
  @unrest.on_round(neighbors)
  if not @unrest.allows_repair() { return Work {} }

  var owned = List<Entry>(), strays = List<Id>()
  for key, entry in store.entries {
    if neighbors.previous is some(start) and is_up_to(start, key, store.node) {
      owned.push(entry)
    } else if @custody[key].is_stray(@rounds) {
      strays.push(key)
    }
  }

  Work { owned, to_look_up: @pick_strays(strays) }
}

// One answer places all the strays that have the same owner, and there are usually few owners. So
// the node begins with a few lookups, spread over the keys, and doubles them while they're
// answered.
fn Repair.pick_strays(edit self, strays: [Id]) -> List<Id> {
  wanted = 2 * replace(edit @answers, 0) + first_lookups
  count = min(wanted, strays.size)
  sorted = strays.sorted()
  picked = List.filled_by(count, at => sorted[at * sorted.size / count])
  for key in picked { @custody[key].strays_in = @rounds + stray_after }
  picked
}

// The lookup of a stray's key has named `owner`, which then owns all the keys from there to itself.
// Returns the entries to hand over to it.
pub fn Repair.strays_for(self, store: Store, key: Id, owner: Id) -> List<Entry> {
  // The answer is of no use if this node comes first itself.
  if clockwise_rank(key, owner) >= clockwise_rank(key, store.node) { return [] }

  var strays = List<Entry>()
  for other, entry in store.entries {
    if clockwise_rank(key, other) <= clockwise_rank(key, owner)
        and @custody[other].handover is none {
      strays.push(entry)
    }
  }

  strays
}

pub fn Repair.on_handover_begun(edit self, number: Int, strays: [Entry]) {
  @answers += 1
  for entry in strays { @custody[entry.key].handover = number }
}

// `keepers` are those that confirmed the strays.
pub fn Repair.on_handover_ended(
  edit self,
  edit store: Store,
  number: Int,
  strays: [Entry],
  keepers: Set<Id>,
) {
  for entry in strays {
    if @custody.get(entry.key)?.handover != number { continue }
    store.release(entry, keepers)
    if store.entries.has(entry.key) {
      @custody[entry.key].handover = none
      @custody[entry.key].strays_in = @rounds + stray_after
    } else {
      @custody.swap_remove(entry.key)
    }
  }
}
