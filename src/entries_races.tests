// Passes one entry among a few directories that leave and come back. Any message may be late by any
// amount, any request may be given up, and any lookup may name any owner. So these tests reach the
// races that a network would seldom bring about.
import random
import ./circle { Id }
import ./directory { Directory }
import ./protocol { Batch, Errand, Receipt }
import ./store { Copies, Entry }

const entry = Entry { key: 0, value: "ann", version: 1 }

// An errand that `from` is waiting on. It has a receipt once it's been served.
data Exchange { from: Id, to: Id, errand: Errand, receipt: Receipt? = none }

// The nodes are 0, 1 and so on, so the lower ones are nearer to the key.
data Relay { copies: Copies, nodes: List<Directory>, exchanges: List<Exchange> = [] }

// The farthest nodes begin with the entry.
fn Relay.new(size: Size, copies: Copies) -> Relay {
  var relay = Relay { copies, nodes: List.filled_by(size, at => Directory.new(Id(at), copies)) }
  batch = Batch { entries: Frozen.of([entry]) }
  for at in size - copies..size { _ = relay.nodes[at].serve(:store(0, batch), []) }
  relay
}

fn Relay.copy_count(self) -> Int { @nodes.count(node => node.store.entries.has(entry.key)) }

// A node that has bequeathed its entries leaves, and an empty one takes its place.
fn Relay.do_chores(edit self, id: Id) {
  while @nodes[Int(id)].next_chore([]) is some(chore) {
    if chore is :ask(to, errand) { @exchanges.push(Exchange { from: id, to, errand }) }
  }

  if @nodes[Int(id)].leave is :bequeathed {
    @nodes[Int(id)] = Directory.new(id, @copies)
    @exchanges.retain(exchange => exchange.from != id)
  }
}

fn Relay.find_owner(edit self, id: Id, owner: Id) {
  @nodes[Int(id)].on_found(entry.key, owner)
  @do_chores(id)
}

fn Relay.leave(edit self, id: Id, successors: [Id]) {
  @nodes[Int(id)].bequeath(successors)
  @do_chores(id)
}

fn Relay.serve(edit self, at: Int, successors: [Id]) {
  edit exchange = @exchanges[at]
  exchange.receipt = @nodes[Int(exchange.to)].serve(exchange.errand, successors)
}

// The receipt arrives, or else the peer is given up as silent.
fn Relay.end(edit self, at: Int) {
  exchange = @exchanges.remove(at)
  @nodes[Int(exchange.from)].on_receipt(exchange.to, exchange.errand, exchange.receipt)
  @do_chores(exchange.from)
}

test "an heir doesn't give an entry up on the earlier word of the node that left" {
  var relay = Relay.new(2, 1)
  relay.find_owner(1, 0)
  relay.serve(0, [])
  relay.leave(0, [1])
  relay.serve(1, [])
  relay.end(1)
  relay.end(0)
  expect relay.copy_count() == 1
}

test "nor on the word of a third node, which is about to give it up on that one's" {
  var relay = Relay.new(3, 1)
  relay.find_owner(2, 1)
  relay.serve(0, [])
  relay.end(0)
  relay.find_owner(1, 0)
  relay.serve(0, [])  // This receipt is the last to arrive.
  relay.leave(0, [2])
  relay.serve(1, [])
  relay.end(1)
  relay.find_owner(2, 1)
  relay.serve(1, [])
  relay.end(1)
  relay.end(0)
  expect relay.copy_count() == 1
}

fn Relay.others(self, id: Id, edit rng: random.Rng) -> List<Id> {
  var others = List.filled_by(@nodes.size, at => Id(at)).filter(other => other != id)
  rng.shuffle(edit others)
  others
}

// A node begins to leave or to repair, or an exchange moves on.
fn Relay.take_turn(edit self, edit rng: random.Rng) {
  id = Id(rng.below(@nodes.size))
  others = @others(id, edit rng)
  turn = rng.below(10)
  if turn == 0 {
    if @nodes[Int(id)].leave is not :bequeathing(_) { @leave(id, others) }
  } else if turn <= 2 or @exchanges.is_empty() {
    @find_owner(id, others[0])
  } else {
    at = rng.below(@exchanges.size)
    if @exchanges[at].receipt is none and turn < 9 {
      successors = @others(@exchanges[at].to, edit rng)
      @serve(at, successors)
    } else {
      @end(at)
    }
  }
}

test "no order of repairs and leaves brings an entry below its number of copies" (seed: u64) {
  var rng = random.new(seed)
  copies = rng.between(1, 3)
  var relay = Relay.new(copies + rng.between(1, 3), copies)
  for _ in 0..2000 {
    relay.take_turn(edit rng)
    expect relay.copy_count() >= copies
  }
}

fn Relay.newest_version(self) -> Int {
  @nodes.filter_map(node => node.store.entries.get(entry.key)?.version).max() else 0
}

// A node can't know that a peer has crashed since confirming, so no receipt is left on its way.
fn Relay.crash(edit self, id: Id) {
  while not @exchanges.is_empty() { @end(0) }
  @nodes[Int(id)] = Directory.new(id, @copies)
}

test "only a crash takes away the newest value that any node has" (seed: u64) {
  var rng = random.new(seed)
  copies = rng.between(1, 2)
  var relay = Relay.new(copies + rng.between(1, 3), copies)
  for _ in 0..2000 {
    at = rng.below(relay.nodes.size)
    newest = relay.newest_version()
    match rng.below(30) {
      0 => relay.crash(Id(at))
      1 | 2 => {
        put = Entry { ..entry, version: rng.between(1, 9) }
        _ = relay.nodes[at].serve(:store(0, Batch { entries: Frozen.of([put]) }), [])
      }
      else => {
        relay.take_turn(edit rng)
        expect relay.newest_version() >= newest
      }
    }
  }
}
