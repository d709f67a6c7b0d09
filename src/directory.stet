// A node's part in keeping the directory's entries. It's told the node's pointers, but has no way
// to change them.
//
// A put and a repair both hand entries over: first to their owner, and then to the successors that
// it names. src/repair.stet decides which entries need that again, and src/leave.stet finds
// heirs for them all when the node is to leave.
import ./circle { Id, is_between }
import ./leave { Leave }
import ./protocol { Batch, Chore, Ending, Errand, Order, Receipt, Ticket }
import ./repair { Repair, Work }
import ./store { Copies, Entry, Store }
import ./unrest { Neighbors }

// Why entries are being handed over.
type Cause = put(Ticket) | owned | strays

// Entries that are being handed to their owner, and then to the successors that it names.
data Handover {
  cause: Cause,
  holders: List<Id>,  // Those that have been asked, beginning with the owner.
  confirmed: Set<Id> = Set(),
  silent: Set<Id> = Set(),
}

pub type Directory {
  pub readonly store: Store,
  pub readonly repair: Repair = Repair.new(),
  pub readonly leave: Leave = :not_begun,
  handovers: Map<Int, Handover> = Map(),
  handover_count: Int = 0,
  chores: Deque<Chore> = Deque(),
}

pub fn Directory.new(node: Id, copies: Copies) -> Directory {
  Directory { store: Store.new(node, copies) }
}

// A node needs no message to reach itself, so it runs such errands here, and doesn't return them.
pub fn Directory.next_chore(edit self, successors: [Id]) -> Chore? {
  loop {
    chore = try @chores.pop_front()
    :ask(peer, errand) = chore else return chore
    if peer != @store.node { return chore }
    receipt = @serve(errand, successors)
    @on_receipt(peer, errand, receipt)
  }
}

// A user has looked a key up, and wants this of the owner that was named.
pub fn Directory.on_order(edit self, owner: Id, order: Order, ticket: Ticket) {
  match order {
    :put(entry) => @hand_over(owner, [entry], :put(ticket))
    :get(key) => @chores.push_back(:ask(owner, :fetch(key, ticket)))
  }
}

// Begins to leave.
pub fn Directory.bequeath(edit self, successors: [Id]) {
  @leave = Leave.begin(@store, @repair, successors, edit @chores)
}

// Returns the keys of the strays that the node should look up.
pub fn Directory.on_round(edit self, neighbors: Neighbors) -> List<Id> {
  Work { owned, to_look_up } = @repair.on_round(@store, neighbors)
  if not owned.is_empty() { @hand_over(@store.node, owned, :owned) }
  to_look_up
}

// One of those lookups has named `owner`.
pub fn Directory.on_found(edit self, key: Id, owner: Id) {
  strays = @repair.strays_for(@store, key, owner)
  if not strays.is_empty() { @hand_over(owner, strays, :strays) }
}

// Returns none if the node should stay silent.
pub fn Directory.serve(edit self, errand: Errand, successors: [Id]) -> Receipt? {
  // A node confirms only what it now has, or has a later value of.
  claim if result is not none and errand is :store(_, batch) | :bequeath(_, batch) {
    every entry in batch.entries.value {
      @store.entries.get(entry.key) is some(held) and held.version >= entry.version
    }
  }

  // Whatever it's handed, it keeps each value that it had, or takes a later one.
  claim every key: Id { @store.version(key) >= (old @store).version(key) }

  // While it's leaving, it takes nothing and confirms nothing.
  claim if (old @leave).is_under_way() {
    identical(@store, old @store) and result is not some(:stored(_))
  }

  match errand {
    :store(_, batch) | :bequeath(_, batch) => {
      if @leave.is_under_way() { return none }
      for entry in batch.entries.value {
        if @store.accept(entry) { @chores.push_back(:took(entry)) }

        // A node that's handed an earlier value has to go on and pass its own to the owner.
        if entry.version == @store.version(entry.key) {
          @repair.on_confirmed(entry.key, batch.holders)
        }
      }

      :stored(copy successors.first_items(@store.copies - 1))
    }
    :fetch(key, _) => :fetched(@store.entries.get(key)?.value)
  }
}

// `receipt` is none if the peer was silent.
pub fn Directory.on_receipt(edit self, peer: Id, errand: Errand, receipt: Receipt?) {
  match errand {
    :store(number, batch) => @on_stored(peer, number, batch, receipt)
    :bequeath(number, batch) => @leave.on_receipt(peer, number, batch, receipt, edit @chores)
    :fetch(_, ticket) => {
      ending: Ending = if receipt is some(:fetched(value)) {
        :fetched(value)
      } else {
        :owner_silent
      }

      @chores.push_back(:tell(ticket, ending))
    }
  }
}

fn Directory.hand_over(edit self, owner: Id, take entries: List<Entry>, cause: Cause) {
  @handover_count += 1
  if cause is :strays { @repair.on_handover_begun(@handover_count, entries) }
  @handovers[@handover_count] = Handover { cause, holders: [owner] }
  @chores.push_back(:ask(owner, :store(@handover_count, Batch { entries: Frozen.of(entries) })))
}

fn Directory.on_stored(edit self, peer: Id, number: Int, batch: Batch, receipt: Receipt?) {
  edit handover = @handovers.get(number) else panic("a handover outlasts its errands")
  if receipt is some(:stored(successors)) {
    handover.confirmed.add(peer)
    if peer == handover.holders[0] {
      others = successors.filter(
        next => handover.cause is not :strays or is_between(peer, next, @store.node)
      )
      handover.holders.extend(others)
      onward = Batch { ..batch, holders: Frozen.of(handover.holders) }
      for next in others { @chores.push_back(:ask(next, :store(number, onward))) }
    }
  } else {
    handover.silent.add(peer)
  }

  if handover.confirmed.size + handover.silent.size >= handover.holders.size {
    @end_handover(number, batch)
  }
}

fn Directory.end_handover(edit self, number: Int, batch: Batch) {
  ended = @handovers.swap_remove(number) else panic("a handover only ends once")
  match ended.cause {
    :put(ticket) => {
      stored_on = ended.holders.filter(holder => ended.confirmed.has(holder))
      ending: Ending = if stored_on.is_empty() { :owner_silent } else { :stored(stored_on) }
      @chores.push_back(:tell(ticket, ending))
    }
    :owned => {}
    :strays => @repair.on_handover_ended(edit @store, number, batch.entries.value, ended.confirmed)
  }
}
