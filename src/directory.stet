// A node's part in keeping the directory's entries. It's told the node's pointers, but has no way
// to change them.
//
// Repair is a put that's done again. Each round, an owner hands its entries to its successors. Any
// other copy that nobody has handed to its node lately is a stray: either it's surplus, or the
// owner lacks it. The node looks that key up, and hands the entry to the holders that are nearer to
// the key than it is. So only an owner's copies move away from their key.
//
// A node that's leaving bequeaths all its entries to as many other nodes as there should be copies.
// It takes no more meanwhile, since nobody may come to rely on it.
//
// For the same reason, a node keeps a surplus copy if it has confirmed it since it began to hand it
// over. So of all who give a value up or leave with it, the last to have begun was confirmed by
// nodes that still have it, however late any receipt is.
import ./circle { Id, clockwise_rank, is_between, is_up_to }
import ./heirs { Heirs }
import ./protocol { Batch, Ending, Errand, Order, Receipt, Ticket }
import ./store { Copies, Entry, Store }
import ./unrest { Neighbors, Unrest }

// How many rounds an entry may go without being handed to its node, before it's a stray.
const stray_after = 3

// How many strays a node looks up in a round, until it gets answers.
const first_lookups = 2

// What the directory wants its node to do.
pub type Chore = ask(peer: Id, Errand) | tell(Ticket, Ending) | took(Entry)

// Why entries are being handed over.
type Cause = put(Ticket) | owned | strays

// Entries that are being handed to their owner, and then to the successors that it names.
data Handover {
  cause: Cause,
  holders: List<Id>,  // Those that have been asked, beginning with the owner.
  confirmed: Set<Id> = Set(),
  silent: Set<Id> = Set(),
}

// What a node knows about its copy of an entry. It begins afresh each time that it confirms the
// copy.
data Custody {
  holders: Frozen<List<Id>>,  // As the last batch named them.
  strays_in: Int,             // The round from which it's a stray.
  handover: Int? = none,      // The one that it's in as a stray.
}

fn Custody.is_stray(self, round: Int) -> Bool { @handover is none and round >= @strays_in }

pub type Directory {
  pub readonly store: Store,
  custody: Map<Id, Custody> = Map(),  // For each key in the store.
  rounds: Int = 0,
  answers: Size = 0,  // How many lookups of strays have been of use in this round.
  handovers: Map<Int, Handover> = Map(),
  handover_count: Int = 0,
  chores: Deque<Chore> = Deque(),
  unrest: Unrest = Unrest.new(),
  bequests: List<Heirs>? = none,  // From the node's last attempt to leave.
}

pub fn Directory.new(node: Id, copies: Copies) -> Directory {
  Directory { store: Store.new(node, copies) }
}

// A node needs no message to reach itself, so it runs such errands here, and doesn't return them.
pub fn Directory.next_chore(edit self, successors: [Id]) -> Chore? {
  loop {
    chore = try @chores.pop_front()
    :ask(peer, errand) = chore else return chore
    if peer != @store.node { return chore }
    receipt = @serve(errand, successors)
    @on_receipt(peer, errand, receipt)
  }
}

// A user has looked a key up, and wants this of the owner that was named.
pub fn Directory.on_order(edit self, owner: Id, order: Order, ticket: Ticket) {
  match order {
    :put(entry) => @hand_over(owner, [entry], :put(ticket))
    :get(key) => @chores.push_back(:ask(owner, :fetch(key, ticket)))
  }
}

// Begins to leave. Each entry goes to its other holders, and to the node that will take this one's
// place among them. So there's a bequest for each set of holders that come before this node.
pub fn Directory.hand_on(edit self, successors: [Id]) {
  var bequests = List<Heirs>()
  groups = @store.entries.values().group_by(entry => @nearer_holders(entry.key))
  for nearer, entries in groups {
    var heirs = Heirs.new(@store.node, @store.copies, nearer, successors)
    holders = copy (nearer + successors).first_items(@store.copies)
    batch = Batch { entries: Frozen.of(entries), holders: Frozen.of(holders) }
    ask_heirs(edit heirs, :bequeath(bequests.size, batch), edit @chores)
    bequests.push(heirs)
  }

  @bequests = bequests
}

fn Directory.nearer_holders(self, key: Id) -> List<Id> {
  own_rank = clockwise_rank(key, @store.node)
  @custody[key].holders.value.filter(peer => clockwise_rank(key, peer) < own_rank)
}

pub fn Directory.is_handing_on(self) -> Bool {
  @bequests is some(all) and all.any(heirs => heirs.is_waiting()) and not @has_handed_on()
}

pub fn Directory.has_handed_on(self) -> Bool {
  @bequests is some(all) and all.all(heirs => heirs.are_enough())
}

// The fewest that have confirmed any bequest, or none if there were no bequests.
pub fn Directory.heirs_found(self) -> Size? {
  (try @bequests).map(heirs => heirs.confirmed.size).min()
}

fn Directory.is_leaving(self) -> Bool { @is_handing_on() or @has_handed_on() }

fn ask_heirs(edit heirs: Heirs, bequest: Errand, edit chores: Deque<Chore>) {
  while heirs.next_to_ask() is some(peer) { chores.push_back(:ask(peer, bequest)) }
}

fn Directory.on_bequeathed(edit self, peer: Id, number: Size, batch: Batch, receipt: Receipt?) {
  edit bequests = @bequests else panic("only a leaving node has heirs to ask")
  edit heirs = bequests[number]
  if receipt is some(:stored(successors)) {
    heirs.on_confirmed(peer, successors)
  } else {
    heirs.on_silence(peer)
  }

  ask_heirs(edit heirs, :bequeath(number, batch), edit @chores)
}

// The node takes itself for the owner of the keys from just after its predecessor up to its own
// identifier. Returns the keys that it should look up.
pub fn Directory.on_round(edit self, neighbors: Neighbors) -> List<Id> {
  @rounds += 1
  @unrest.on_round(neighbors)
  if not @unrest.allows_repair() { return [] }

  var owned = List<Entry>(), strays = List<Id>()
  for key, entry in @store.entries {
    if neighbors.previous is some(start) and is_up_to(start, key, @store.node) {
      owned.push(entry)
    } else if @custody[key].is_stray(@rounds) {
      strays.push(key)
    }
  }

  if not owned.is_empty() { @hand_over(@store.node, owned, :owned) }
  @pick_strays(strays)
}

// One answer places all the strays that have the same owner, and there are usually few owners. So
// the node begins with a few lookups, spread over the keys, and doubles them while they're
// answered.
fn Directory.pick_strays(edit self, strays: [Id]) -> List<Id> {
  wanted = 2 * replace(edit @answers, 0) + first_lookups
  count = min(wanted, strays.size)
  sorted = strays.sorted()
  picked = List.filled_by(count, at => sorted[at * sorted.size / count])
  for key in picked { @custody[key].strays_in = @rounds + stray_after }
  picked
}

// The lookup of a stray's key has named `owner`, which then owns all the keys from there to itself.
pub fn Directory.on_found(edit self, key: Id, owner: Id) {
  // The answer is of no use if this node comes first itself.
  if clockwise_rank(key, owner) >= clockwise_rank(key, @store.node) { return }

  var entries = List<Entry>()
  for other, entry in @store.entries {
    if clockwise_rank(key, other) <= clockwise_rank(key, owner)
        and @custody[other].handover is none {
      entries.push(entry)
    }
  }

  if entries.is_empty() { return }
  @answers += 1
  @hand_over(owner, entries, :strays)
}

// Returns none if the node should stay silent.
pub fn Directory.serve(edit self, errand: Errand, successors: [Id]) -> Receipt? {
  // A node confirms only what it now has, or has a later value of.
  claim if result is not none and errand is :store(_, batch) | :bequeath(_, batch) {
    every entry in batch.entries.value {
      @store.entries.get(entry.key) is some(held) and held.version >= entry.version
    }
  }

  // Whatever it's handed, it keeps each value that it had, or takes a later one.
  claim every key: Id { @store.version(key) >= (old @store).version(key) }

  // While it's leaving, it takes nothing and confirms nothing.
  claim if (old self).is_leaving() {
    identical(@store, old @store) and result is not some(:stored(_))
  }

  match errand {
    :store(_, batch) | :bequeath(_, batch) => {
      if @is_leaving() { return none }
      for entry in batch.entries.value {
        if @store.accept(entry) { @chores.push_back(:took(entry)) }

        // A node that's handed an earlier value has to go on and pass its own to the owner.
        if entry.version == @store.version(entry.key) {
          @custody[entry.key] = Custody { holders: batch.holders, strays_in: @rounds + stray_after }
        }
      }

      :stored(copy successors.first_items(@store.copies - 1))
    }
    :fetch(key, _) => :fetched(@store.entries.get(key)?.value)
  }
}

// `receipt` is none if the peer was silent.
pub fn Directory.on_receipt(edit self, peer: Id, errand: Errand, receipt: Receipt?) {
  match errand {
    :store(number, batch) => @on_stored(peer, number, batch, receipt)
    :bequeath(number, batch) => @on_bequeathed(peer, number, batch, receipt)
    :fetch(_, ticket) => {
      ending: Ending = if receipt is some(:fetched(value)) {
        :fetched(value)
      } else {
        :owner_silent
      }

      @chores.push_back(:tell(ticket, ending))
    }
  }
}

fn Directory.hand_over(edit self, owner: Id, take entries: List<Entry>, cause: Cause) {
  @handover_count += 1
  if cause is :strays {
    for entry in entries { @custody[entry.key].handover = @handover_count }
  }

  @handovers[@handover_count] = Handover { cause, holders: [owner] }
  @chores.push_back(:ask(owner, :store(@handover_count, Batch { entries: Frozen.of(entries) })))
}

fn Directory.on_stored(edit self, peer: Id, number: Int, batch: Batch, receipt: Receipt?) {
  edit handover = @handovers.get(number) else panic("a handover outlasts its errands")
  if receipt is some(:stored(successors)) {
    handover.confirmed.add(peer)
    if peer == handover.holders[0] {
      others = successors.filter(
        next => handover.cause is not :strays or is_between(peer, next, @store.node)
      )
      handover.holders.extend(others)
      onward = Batch { ..batch, holders: Frozen.of(handover.holders) }
      for next in others { @chores.push_back(:ask(next, :store(number, onward))) }
    }
  } else {
    handover.silent.add(peer)
  }

  if handover.confirmed.size + handover.silent.size >= handover.holders.size {
    @end_handover(number, batch)
  }
}

fn Directory.end_handover(edit self, number: Int, batch: Batch) {
  ended = @handovers.swap_remove(number) else panic("a handover only ends once")
  match ended.cause {
    :put(ticket) => {
      stored_on = ended.holders.filter(holder => ended.confirmed.has(holder))
      ending: Ending = if stored_on.is_empty() { :owner_silent } else { :stored(stored_on) }
      @chores.push_back(:tell(ticket, ending))
    }
    :owned => {}
    :strays => for entry in batch.entries.value {
      if @custody.get(entry.key)?.handover == number { @end_straying(entry, ended.confirmed) }
    }
  }
}

fn Directory.end_straying(edit self, entry: Entry, keepers: Set<Id>) {
  @store.release(entry, keepers)
  if @store.entries.has(entry.key) {
    @custody[entry.key].handover = none
    @custody[entry.key].strays_in = @rounds + stray_after
  } else {
    @custody.swap_remove(entry.key)
  }
}
