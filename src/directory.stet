// A node's part in keeping the directory's entries. It's told the node's pointers, but has no way
// to change them.
import ./circle { Id }
import ./protocol { Batch, Ending, Errand, Order, Receipt, Ticket }
import ./store { Copies, Entry, Store }

// What the directory wants its node to do.
pub type Chore = ask(peer: Id, Errand) | tell(Ticket, Ending) | took(Entry)

// Entries that are being handed to their owner, and then to the successors that it names.
data Handover {
  ticket: Ticket,
  holders: List<Id>,  // Those that have been asked, beginning with the owner.
  confirmed: Set<Id> = Set(),
  silent: Set<Id> = Set(),
}

pub type Directory {
  pub readonly store: Store,
  handovers: Map<Int, Handover> = Map(),
  handover_count: Int = 0,
  chores: Deque<Chore> = Deque(),
}

pub fn Directory.new(node: Id, copies: Copies) -> Directory {
  Directory { store: Store.new(node, copies) }
}

// A node needs no message to reach itself, so it runs such errands here, and doesn't return them.
pub fn Directory.next_chore(edit self, successors: [Id]) -> Chore? {
  loop {
    chore = try @chores.pop_front()
    :ask(peer, errand) = chore else return chore
    if peer != @store.node { return chore }
    receipt = @serve(errand, successors)
    @on_receipt(peer, errand, receipt)
  }
}

// A user has looked a key up, and wants this of the owner that was named.
pub fn Directory.on_order(edit self, owner: Id, order: Order, ticket: Ticket) {
  match order {
    :put(entry) => @hand_over(owner, [entry], ticket)
    :get(key) => @chores.push_back(:ask(owner, :fetch(key, ticket)))
  }
}

pub fn Directory.serve(edit self, errand: Errand, successors: [Id]) -> Receipt {
  match errand {
    :store(_, batch) => {
      for entry in batch.value {
        if @store.accept(entry) { @chores.push_back(:took(entry)) }
      }

      :stored(copy successors.first_items(@store.copies - 1))
    }
    :fetch(key, _) => :fetched(@store.entries.get(key)?.value)
  }
}

// `receipt` is none if the peer was silent.
pub fn Directory.on_receipt(edit self, peer: Id, errand: Errand, receipt: Receipt?) {
  match errand {
    :store(number, batch) => @on_stored(peer, number, batch, receipt)
    :fetch(_, ticket) => {
      ending: Ending = if receipt is some(:fetched(value)) {
        :fetched(value)
      } else {
        :owner_silent
      }

      @chores.push_back(:tell(ticket, ending))
    }
  }
}

fn Directory.hand_over(edit self, owner: Id, take entries: List<Entry>, ticket: Ticket) {
  @handover_count += 1
  @handovers[@handover_count] = Handover { ticket, holders: [owner] }
  @chores.push_back(:ask(owner, :store(@handover_count, Frozen.of(entries))))
}

fn Directory.on_stored(edit self, peer: Id, number: Int, batch: Batch, receipt: Receipt?) {
  edit handover = @handovers.get(number) else panic("a handover outlasts its errands")
  if receipt is some(:stored(successors)) {
    handover.confirmed.add(peer)
    if peer == handover.holders[0] {
      handover.holders.extend(successors)
      for next in successors { @chores.push_back(:ask(next, :store(number, batch))) }
    }
  } else {
    handover.silent.add(peer)
  }

  if handover.confirmed.size + handover.silent.size < handover.holders.size { return }
  stored_on = handover.holders.filter(holder => handover.confirmed.has(holder))
  ending: Ending = if stored_on.is_empty() { :owner_silent } else { :stored(stored_on) }
  @chores.push_back(:tell(handover.ticket, ending))
  @handovers.swap_remove(number)
}
