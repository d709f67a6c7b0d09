// The rules that each node follows. A node knows only its own pointers and what it's told.
import ./circle { Circle, Id, is_between }
import ./outbox { Outbox, Pending }
import ./protocol { Action, Event, Reply, Request, Serial }
import ./successors { Capacity, Successors }

// How often a node checks its pointers.
pub const round = 1s

// A predecessor probes every round, so one that misses this many is forgotten.
const predecessor_patience = 3

// What all the nodes of an overlay agree on.
pub data Settings { circle: Circle = Circle { bits: 8 }, successor_count: Capacity = 3 }

pub type Node {
  pub readonly successors: Successors,
  pub readonly predecessor: Id? = none,
  predecessor_heard_in: Int = 0,
  contact: Id?,
  rounds: Int = 0,
  probing: Set<Id> = Set(),
  outbox: Outbox,
}

// A node that joins the ring that `contact` is in, or starts a ring if there's no contact.
pub fn Node.new(settings: Settings, id: Id, life: Int, contact: Id?) -> Node {
  successors = if contact is none {
    Successors.founding(id, settings.successor_count)
  } else {
    Successors.joining(id, settings.successor_count)
  }

  var outbox = Outbox.new(life)
  outbox.set_timer(0s, :round)
  Node { successors, contact, outbox }
}

pub fn Node.id(self) -> Id { @successors.node }

fn Node.is_joining(self) -> Bool { @successors.standing is :joining }

// Returns what the node wants done, since this was last called.
pub fn Node.take_actions(edit self) -> List<Action> {
  claim @successors == old @successors

  @outbox.take_actions()
}

pub fn Node.handle(edit self, event: Event) {
  // The successors change only when a peer answers a probe that was sent to it, and then that very
  // peer is the first of them.
  claim if @successors.list != old @successors.list {
    event is :message(from, :reply(serial, :neighbors(_, _)))
      and (old @outbox).is_waiting_for(from, serial)
      and @successors.list.first() == from
  }

  // A node that has a successor is never left without one.
  claim if old @successors.list.size > 0 { @successors.list.size > 0 }

  match event {
    :message(from, :request(serial, request)) => @on_request(from, serial, request)
    :message(from, :reply(serial, reply)) => if @outbox.accept_reply(from, serial) {
      @on_reply(from, reply)
    }
    :timer(:round) => @on_round()
    :timer(:reply_due(serial)) => if @outbox.on_reply_due(serial) is some(ignored) {
      @on_silence(ignored)
    }
  }
}

fn Node.on_round(edit self) {
  @outbox.set_timer(round, :round)
  @rounds += 1
  if @rounds - @predecessor_heard_in > predecessor_patience { @predecessor = none }

  if @successors.awaited() is some(peer) {
    @probe(peer)
  } else {
    for peer in @successors.list + @other_peers() { @consider(peer) }
  }
}

fn Node.on_request(edit self, from: Id, serial: Serial, request: Request) {
  // Until it has a successor, a node mustn't become anyone else's, or the ring would end at it.
  if @is_joining() { return }

  match request {
    :probe => @answer_probe(from, serial)
  }

  @consider(from)
}

fn Node.on_reply(edit self, from: Id, reply: Reply) {
  match reply {
    :neighbors(predecessor, theirs) => {
      @probing.swap_remove(from)
      @successors.on_answer(from, theirs)
      if predecessor is some(peer) { @consider(peer) }
    }
  }
}

fn Node.on_silence(edit self, ignored: Pending) {
  match ignored.request {
    :probe => {
      @probing.swap_remove(ignored.to)
      if @successors.awaited() != ignored.to { return }
      @successors.on_silence(ignored.to, @other_peers())
      if @successors.awaited() is some(peer) { @probe(peer) }
    }
  }
}

// Probes a peer if it would make a better successor. Only its answer can make it one.
fn Node.consider(edit self, peer: Id) {
  if @successors.would_adopt(peer) and @successors.awaited() != peer { @probe(peer) }
}

fn Node.probe(edit self, peer: Id) {
  if @probing.add(peer) { @outbox.request(peer, :probe) }
}

fn Node.answer_probe(edit self, from: Id, serial: Serial) {
  known = @predecessor else from
  if from == known or is_between(known, from, @id()) {
    @predecessor = from
    @predecessor_heard_in = @rounds
  }

  // A list whose head has fallen silent isn't worth passing on.
  list: List<Id> = if @successors.standing is :linked { @successors.list } else { [] }
  @outbox.reply(from, serial, :neighbors(@predecessor, list))
}

// The peers that the node knows of, apart from its successors.
fn Node.other_peers(self) -> List<Id> { [@predecessor, @contact].filter_map(peer => peer) }
