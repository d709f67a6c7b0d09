// A node's part in keeping the directory's entries. It's told the node's pointers, but has no way
// to change them.
//
// Repair is a put that's done again. Each round, an owner hands its entries to its successors. Any
// other copy that nobody has handed to its node lately is a stray: either it's surplus, or the
// owner lacks it. The node looks that key up, and hands the entry to the holders that are nearer to
// the key than it is. So only an owner's copies move away from their key.
//
// A node that's leaving bequeaths all its entries to as many other nodes as there should be copies.
// It takes no more meanwhile, since nobody may come to rely on it.
//
// What it confirmed earlier may still be on its way, though, and so may the word of nodes that went
// on to trust that. So a leave begins a new era, which spreads with each batch, and a node gives a
// copy up only on confirmations that it asked for in the era that it's now in.
import ./circle { Id, clockwise_rank, is_between, is_up_to }
import ./heirs { Heirs }
import ./protocol { Batch, Ending, Errand, Order, Receipt, Ticket }
import ./store { Copies, Entry, Store }
import ./unrest { Neighbors, Unrest }

// How many rounds an entry may go without being handed to its node, before it's a stray.
const stray_after = 3

// What the directory wants its node to do.
pub type Chore = ask(peer: Id, Errand) | tell(Ticket, Ending) | took(Entry)

// Entries that are being handed to their owner, and then to the successors that it names.
data Handover {
  ticket: Ticket?,    // This is none for repair.
  holders: List<Id>,  // Those that have been asked, beginning with the owner.
  confirmed: Set<Id> = Set(),
  silent: Set<Id> = Set(),
}

pub type Directory {
  pub readonly store: Store,
  rounds_left: Map<Id, Int> = Map(),  // Until each key's entry is a stray.
  answers: Size = 0,  // How many lookups of strays have been answered in this round.
  handovers: Map<Int, Handover> = Map(),
  handover_count: Int = 0,
  chores: Deque<Chore> = Deque(),
  unrest: Unrest = Unrest.new(),
  era: Int = 0,
  pub readonly heirs: Heirs? = none,  // From the node's last attempt to leave.
}

pub fn Directory.new(node: Id, copies: Copies) -> Directory {
  Directory { store: Store.new(node, copies) }
}

// A node needs no message to reach itself, so it runs such errands here, and doesn't return them.
pub fn Directory.next_chore(edit self, successors: [Id]) -> Chore? {
  loop {
    chore = try @chores.pop_front()
    :ask(peer, errand) = chore else return chore
    if peer != @store.node { return chore }
    receipt = @serve(errand, successors)
    @on_receipt(peer, errand, receipt)
  }
}

// A user has looked a key up, and wants this of the owner that was named.
pub fn Directory.on_order(edit self, owner: Id, order: Order, ticket: Ticket) {
  match order {
    :put(entry) => @hand_over(owner, [entry], ticket)
    :get(key) => @chores.push_back(:ask(owner, :fetch(key, ticket)))
  }
}

// Begins to leave. `successors` are the first to be asked.
pub fn Directory.hand_on(edit self, successors: [Id]) {
  wanted = if @store.entries.is_empty() { 0 } else { @store.copies }
  @heirs = Heirs.new(@store.node, wanted, successors)
  @era += 1
  @ask_heirs(@batch_of(@store.entries.values()))
}

pub fn Directory.is_handing_on(self) -> Bool { @heirs is some(heirs) and heirs.is_waiting() }

pub fn Directory.has_handed_on(self) -> Bool { @heirs is some(heirs) and heirs.are_enough() }

fn Directory.is_leaving(self) -> Bool { @is_handing_on() or @has_handed_on() }

fn Directory.ask_heirs(edit self, batch: Batch) {
  edit heirs = @heirs else panic("only a leaving node has heirs to ask")
  while heirs.next_to_ask() is some(peer) { @chores.push_back(:ask(peer, :bequeath(batch))) }
}

fn Directory.on_bequeathed(edit self, peer: Id, batch: Batch, receipt: Receipt?) {
  edit heirs = @heirs else panic("only a leaving node has heirs to ask")
  if receipt is some(:stored(successors)) {
    heirs.on_confirmed(peer, successors)
  } else {
    heirs.on_silence(peer)
  }

  @ask_heirs(batch)
}

// The node takes itself for the owner of the keys from just after its predecessor up to its own
// identifier. Returns the keys that it should look up.
pub fn Directory.on_round(edit self, neighbors: Neighbors) -> List<Id> {
  for _, edit left in @rounds_left { left -= 1 }
  @rounds_left.retain((_, left) => left > 0)
  @unrest.on_round(neighbors)
  if not @unrest.allows_repair() { return [] }

  var owned = List<Entry>(), strays = List<Id>()
  for key, entry in @store.entries {
    if neighbors.previous is some(start) and is_up_to(start, key, @store.node) {
      owned.push(entry)
    } else if not @rounds_left.has(key) {
      strays.push(key)
    }
  }

  if not owned.is_empty() { @hand_over(@store.node, owned, none) }
  @pick_strays(strays)
}

// One answer places all the strays that have the same owner, and there are usually few owners. So
// the node begins with a few lookups, spread over the keys, and doubles them while they're
// answered.
fn Directory.pick_strays(edit self, strays: [Id]) -> List<Id> {
  wanted = 2 * replace(edit @answers, 0) + min(@store.copies, strays.size)
  count = min(wanted, strays.size)
  sorted = strays.sorted()
  picked = List.filled_by(count, at => sorted[at * sorted.size / count])
  for key in picked { @rounds_left[key] = stray_after }
  picked
}

// The lookup of a stray's key has named `owner`, which then owns all the keys from there to itself.
pub fn Directory.on_found(edit self, key: Id, owner: Id) {
  // The answer is of no use if this node comes first itself.
  if clockwise_rank(key, owner) >= clockwise_rank(key, @store.node) { return }

  @answers += 1
  var entries = List<Entry>()
  for other, entry in @store.entries {
    if clockwise_rank(key, other) <= clockwise_rank(key, owner) {
      @rounds_left[other] = stray_after
      entries.push(entry)
    }
  }

  if not entries.is_empty() { @hand_over(owner, entries, none) }
}

// Returns none if the node should stay silent.
pub fn Directory.serve(edit self, errand: Errand, successors: [Id]) -> Receipt? {
  // A node confirms only what it now has, or has a later value of.
  claim if result is not none and errand is :store(_, batch) | :bequeath(batch) {
    every entry in batch.entries.value {
      @store.entries.get(entry.key) is some(held) and held.version >= entry.version
    }
  }

  // Whatever it's handed, it keeps each value that it had, or takes a later one.
  claim every key: Id { @store.version(key) >= (old @store).version(key) }

  // While it's leaving, it takes nothing and confirms nothing.
  claim if (old self).is_leaving() {
    identical(@store, old @store) and result is not some(:stored(_))
  }

  match errand {
    :store(_, batch) | :bequeath(batch) => {
      if @is_leaving() { return none }
      @era = max(@era, batch.era)
      for entry in batch.entries.value {
        if @store.accept(entry) { @chores.push_back(:took(entry)) }

        // A node that's handed an earlier value has to go on and pass its own to the owner.
        if entry.version == @store.version(entry.key) { @rounds_left[entry.key] = stray_after }
      }

      :stored(copy successors.first_items(@store.copies - 1))
    }
    :fetch(key, _) => :fetched(@store.entries.get(key)?.value)
  }
}

// `receipt` is none if the peer was silent.
pub fn Directory.on_receipt(edit self, peer: Id, errand: Errand, receipt: Receipt?) {
  match errand {
    :store(number, batch) => @on_stored(peer, number, batch, receipt)
    :bequeath(batch) => @on_bequeathed(peer, batch, receipt)
    :fetch(_, ticket) => {
      ending: Ending = if receipt is some(:fetched(value)) {
        :fetched(value)
      } else {
        :owner_silent
      }

      @chores.push_back(:tell(ticket, ending))
    }
  }
}

fn Directory.hand_over(edit self, owner: Id, take entries: List<Entry>, ticket: Ticket?) {
  @handover_count += 1
  @handovers[@handover_count] = Handover { ticket, holders: [owner] }
  @chores.push_back(:ask(owner, :store(@handover_count, @batch_of(entries))))
}

fn Directory.batch_of(self, take entries: List<Entry>) -> Batch {
  Batch { entries: Frozen.of(entries), era: @era }
}

fn Directory.on_stored(edit self, peer: Id, number: Int, batch: Batch, receipt: Receipt?) {
  edit handover = @handovers.get(number) else panic("a handover outlasts its errands")
  if receipt is some(:stored(successors)) {
    handover.confirmed.add(peer)
    if peer == handover.holders[0] {
      has_strays = handover.ticket is none and peer != @store.node
      others = successors.filter(next => not has_strays or is_between(peer, next, @store.node))
      handover.holders.extend(others)
      for next in others { @chores.push_back(:ask(next, :store(number, batch))) }
    }
  } else {
    handover.silent.add(peer)
  }

  if handover.confirmed.size + handover.silent.size < handover.holders.size { return }
  if handover.ticket is some(ticket) {
    stored_on = handover.holders.filter(holder => handover.confirmed.has(holder))
    ending: Ending = if stored_on.is_empty() { :owner_silent } else { :stored(stored_on) }
    @chores.push_back(:tell(ticket, ending))
  } else if batch.era == @era {
    for entry in batch.entries.value { @store.release(entry, handover.confirmed) }
  }

  @handovers.swap_remove(number)
}
