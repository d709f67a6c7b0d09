// The first half of a leave, in which a node bequeaths all its entries to as many other nodes as
// there should be copies. That's what the output calls handing them on.
import ./circle { Id }
import ./heirs { Heirs }
import ./protocol { Batch, Chore, Errand, Receipt }
import ./repair { Repair }
import ./store { Store }

// How far the node's last attempt to leave has come.
pub type Leave =
  | not_begun
  | bequeathing(List<Heirs>)  // There's a search for each bequest.
  | bequeathed                // Every entry has enough heirs, so the node may say farewell.
  | failed(heirs: Size)       // Nobody is left to ask. This is the fewest that any entry has.

// Each entry goes to its other holders, and to the node that will take this one's place among them.
// So there's a bequest for each set of holders that come before this node.
pub fn Leave.begin(
  store: Store,
  repair: Repair,
  successors: [Id],
  edit chores: Deque<Chore>,
) -> Leave {
  var searches = List<Heirs>()
  groups = store.entries.values().group_by(entry => repair.holders_before(store.node, entry.key))
  for nearer, entries in groups {
    var heirs = Heirs.new(store.node, store.copies, nearer, successors)
    holders = copy (nearer + successors).first_items(store.copies)
    batch = Batch { entries: Frozen.of(entries), holders: Frozen.of(holders) }
    ask_heirs(edit heirs, :bequeath(searches.size, batch), edit chores)
    searches.push(heirs)
  }

  conclusion(searches) else :bequeathing(searches)
}

// Such a node takes no more entries, since nobody may come to rely on it.
pub fn Leave.is_under_way(self) -> Bool { self is :bequeathing(_) | :bequeathed }

// `receipt` is none if the peer was silent.
pub fn Leave.on_receipt(
  edit self,
  peer: Id,
  number: Size,
  batch: Batch,
  receipt: Receipt?,
  edit chores: Deque<Chore>,
) {
  // More peers may have been asked than turned out to be needed.
  if self is :bequeathed { return }

  :bequeathing(searches) = edit self else panic("a leave only fails once no heir is awaited")
  edit heirs = searches[number]
  if receipt is some(:stored(successors)) {
    heirs.on_confirmed(peer, successors)
  } else {
    heirs.on_silence(peer)
  }

  ask_heirs(edit heirs, :bequeath(number, batch), edit chores)
  if conclusion(searches) is some(stage) { self = stage }
}

fn ask_heirs(edit heirs: Heirs, bequest: Errand, edit chores: Deque<Chore>) {
  while heirs.next_to_ask() is some(peer) { chores.push_back(:ask(peer, bequest)) }
}

// Returns none while the searches have to go on.
fn conclusion(searches: [Heirs]) -> Leave? {
  if searches.all(heirs => heirs.are_enough()) { return :bequeathed }
  if searches.any(heirs => heirs.is_waiting()) { return none }
  :failed(searches.map(heirs => heirs.confirmed.size).min() else panic("one has too few heirs"))
}
