// The rules that each node follows. A node knows only its own pointers and what it's told.
// src/node_claims.stet explains the claims that most of its methods have.
part node_claims, node_entries, node_leaving, node_lookups

import ./circle { Circle, Id, is_up_to }
import ./directory { Directory }
import ./lives { Lives }
import ./outbox { Outbox, Pending, max_sends }
import ./probers { Probers }
import ./protocol {
  Action, Errand, Event, Farewell, Lookup, Note, Purpose, Receipt, Reply, Request, Serial, Ticket,
}
import ./routing { decide, gets_closer }
import ./shortcuts { Shortcuts }
import ./store { Copies }
import ./successors { Capacity, Successors }
import ./truth { Truth }
import ./unrest { Neighbors }

// How often a node checks its pointers.
pub const round = 1s

// A node in a ring checks its place once in this many rounds.
const place_period = 4

// How many of the successors that fell silent a node keeps trying.
const max_lost = 4

// What all the nodes of an overlay agree on.
pub data Settings {
  circle: Circle = Circle { bits: 8 },
  successor_count: Capacity = 3,
  copies: Copies = 2,
}

pub type Node {
  pub readonly successors: Successors,
  pub readonly shortcuts: Shortcuts,
  pub readonly probers: Probers,
  lives: Lives = Lives.new(),
  own_farewell: Farewell? = none,  // It's kept for new probers, until a peer has moved on.
  contact: Id?,
  // Successors that fell silent, in the order that they last did. They may just be cut off.
  pub readonly lost: List<Id> = [],
  rounds: Int = 0,
  probing: Set<Id> = Set(),
  asked: Map<Ticket, Asked> = Map(),
  seen: Seen = Seen {},
  pub readonly directory: Directory,
  pub readonly outbox: Outbox,
}
  claim @outbox.node == @successors.node

// A node that joins the ring that `contact` is in, or starts a ring if there's no contact.
pub fn Node.new(settings: Settings, id: Id, life: Int, contact: Id?) -> Node {
  successors = if contact is none {
    Successors.founding(id, settings.successor_count)
  } else {
    Successors.joining(id, settings.successor_count)
  }

  var outbox = Outbox.new(id, life)
  outbox.set_timer(0s, :round)
  Node {
    successors,
    shortcuts: Shortcuts.new(settings.circle, id),
    probers: Probers.new(id),
    contact,
    directory: Directory.new(id, settings.copies),
    outbox,
  }
}

pub fn Node.id(self) -> Id { @successors.node }

fn Node.is_joining(self) -> Bool { @successors.standing is :joining }

// Until it has a successor, a node mustn't become anyone else's, or the ring would end at it. Nor
// may it once it has said farewell.
fn Node.is_outside(self) -> Bool { @is_joining() or @outbox.is_parting }

// A node that's outside takes nothing but the answers to its own lookups.
fn Node.takes(self, request: Request) -> Bool { not @is_outside() or request is :answer(_, _) }

// Whether nothing that the node is waiting for can cost it its successor, so long as that one
// replies within `round_trip` from now on. A node that has said farewell isn't steady.
pub fn Node.is_steady(self, round_trip: Duration) -> Bool {
  if @outbox.is_parting { return false }
  @successors.standing is :linked | :alone and @outbox.pending.all((_, request) => {
    if request.to == @successors.awaited() {
      request.time_left() > round_trip
    } else {
      not @successors.would_adopt(request.to)
    }
  })
}

// Returns what the node wants done, since this was last called.
pub fn Node.take_actions(edit self) -> List<Action> {
  claim @successors == old @successors

  // Every lookup that's handed on gets strictly closer to its key, on a circle of any size.
  claim every action in result {
    if action is :send(to, :request(_, :forward(lookup))) {
      every size: i128 { gets_closer(size, @id(), to, lookup.key) }
    }
  }

  claim every truth: Truth {
    if (old self).agrees_with(truth) { @agrees_with(truth) and truth.allows_actions(result) }
  }

  @outbox.take_actions()
}

pub fn Node.handle(edit self, event: Event) {
  claim @id() == (old self).id() and @has_handled(old self, event)

  // The successors change only when a peer answers a probe that was sent to it, and then that very
  // peer is the first of them.
  claim if @successors.list != old @successors.list {
    event is :message(from, :reply(serial, :neighbors(_, _, _)))
      and (old @outbox).is_probing(from, serial)
      and @successors.list.first() == from
  }

  // Nor does it come to rely on anyone else without such an answer, unless that's itself.
  claim if @successors.next() != (old @successors).next() and @successors.next() != @id() {
    event is :message(from, :reply(serial, :neighbors(_, _, _)))
      and (old @outbox).is_probing(from, serial)
      and @successors.next() == from
  }

  // Such an answer is never ignored, unless the node is holding out for a nearer peer.
  claim if event is :message(from, :reply(serial, :neighbors(_, _, _)))
      and (old @outbox).is_probing(from, serial)
      and (old @successors).would_adopt(from) {
    @successors.next() == from
  }

  // A reply to an earlier node with this identifier changes nothing.
  claim if event is :message(_, :reply(serial, _)) and serial.life != old @outbox.life {
    identical(self, old self)
  }

  // A node whose successor is right never sends or reports a wrong owner, unless it's told one.
  claim every truth: Truth {
    if (old self).is_reliable(truth) and truth.allows_event(event) { @agrees_with(truth) }
  }

  // The node that asked reports the first answer that reaches it, just as it came.
  claim if event is :message(_, :request(_, :answer(lookup, owner)))
      and lookup.purpose is :user(ticket)
      and (old @asked).has(ticket) {
    @outbox.actions.has(:note(ticket, :found(owner, lookup.hops)))
  }

  // No event takes a steady node's successor from it, but that successor's own farewell.
  claim if (old self).is_steady(0s) and @successors.next() != (old @successors).next() {
    event is :message(from, :request(_, :farewell(_))) and (old @successors).next() == from
  }

  // A node that has a successor is never left without one.
  claim if old @successors.list.size > 0 { @successors.list.size > 0 }

  match event {
    :message(from, :request(serial, request)) => if @takes(request) {
      @on_request(from, serial, request)
    } else if request is :probe and @outbox.is_parting {
      @repeat_farewell(from)
    }
    :message(from, :reply(serial, reply)) => {
      request = @outbox.accept_reply(from, serial, reply) else return
      @on_reply(from, request, reply)
    }
    :timer(:round) => @on_round()
    :timer(:reply_due(serial)) => if @outbox.on_reply_due(serial) is some(ignored) {
      @on_silence(ignored)
    }
    :timer(:answer_due(ticket)) => @on_answer_due(ticket)
    :timer(:predecessor_due) => @own_farewell = none
    :look_up(key, ticket) => @attempt(ticket, Asked { key })
    :order(owner, order, ticket) => @directory.on_order(owner, order, ticket)
    :bequeath => @directory.bequeath(@successors.prospects())
    :say_farewell => @say_farewell()
  }

  prove @outbox.follows(old @outbox, event)
  prove @has_handled(old self, event)
  prove every truth: Truth {
    if (old self).is_reliable(truth) and truth.allows_event(event) { @agrees_with(truth) }
  }

  @do_chores()
}

fn Node.on_round(edit self) {
  claim @is_sound_routing(old self)

  if @outbox.is_parting { return }
  @outbox.set_timer(round, :round)
  @rounds += 1
  @seen.age()
  @probers.on_round()

  if @is_joining() {
    if @contact is some(peer) { @find_place(peer) }
    return
  }

  @probe_ahead()
  @refresh_shortcut()
  if @rounds % place_period == 0 { @check_place() }
  @repair_entries()
}

// Probes the peer that the node is waiting for, or if it's alone, all that it knows.
fn Node.probe_ahead(edit self) {
  claim @is_sound_step(old self)

  if @successors.awaited() is some(peer) {
    @probe(peer)
  } else {
    for peer in @successors.list + @other_peers() { @consider(peer) }
  }
}

// Probing can't mend a ring that has split, or that goes twice round the circle, since each node's
// neighbors look right to it. So a node keeps joining again, through each of these peers in turn.
fn Node.check_place(edit self) {
  claim @is_sound_step(old self)

  guides = @lost + [@contact, @successors.list.first()].filter_map(peer => peer)
  if not guides.is_empty() { @find_place(guides[@rounds / place_period % guides.size]) }
}

fn Node.on_request(edit self, from: Id, serial: Serial, request: Request) {
  claim @outbox.follows(old @outbox, Event.message(from, :request(serial, request)))
  claim @successors == old @successors
    or (request is :farewell(_) and (old @successors).awaited() == from)

  claim if request is :probe { @has_answered_probe(from, serial) }
  claim if request is :answer(lookup, owner)
      and lookup.purpose is :user(ticket)
      and (old @asked).has(ticket) {
    @outbox.actions.has(:note(ticket, :found(owner, lookup.hops)))
  }

  claim every truth: Truth {
    if (old self).is_reliable(truth) and truth.allows_request(request) { @agrees_with(truth) }
  }

  match request {
    :probe => @answer_probe(from, serial)
    :begin(lookup) => {
      @outbox.reply(from, serial, :received)
      if @seen.add(lookup) { @route(lookup, []) }
    }
    :forward(lookup) => {
      @outbox.reply(from, serial, :received)
      if @seen.add(lookup) { @route(Lookup { ..lookup, hops: lookup.hops + 1 }, []) }
    }
    :answer(lookup, owner) => {
      @outbox.reply(from, serial, :received)
      @on_found(lookup, owner)
    }
    :progress(ticket) => {
      @outbox.reply(from, serial, :received)
      @on_progress(ticket)
    }
    :farewell(farewell) => @on_farewell(from, serial, farewell)
    :errand(errand) => if @serve(errand) is some(receipt) {
      @outbox.reply(from, serial, :receipt(receipt))
    }
  }

  prove @outbox.follows(old @outbox, Event.message(from, :request(serial, request)))
  prove every truth: Truth {
    if (old self).is_reliable(truth) and truth.allows_request(request) { @agrees_with(truth) }
  }

  if request.introduces_sender() { @notice(from) }
}

fn Node.on_reply(edit self, from: Id, request: Request, reply: Reply) {
  claim @is_sound_step(old self)

  match reply {
    :neighbors(life, predecessor, theirs) => {
      @probing.swap_remove(from)
      @lives.remember(from, life)
      @successors.on_answer(from, theirs)
      if predecessor is some(peer) { @consider(peer) }
    }
    :received => if not request.is_for_entries() { @notice(from) }
    :moved_on => { @own_farewell = none }
    :receipt(receipt) => if request is :errand(errand) {
      @directory.on_receipt(from, errand, receipt)
    }
  }
}

fn Node.on_silence(edit self, ignored: Pending) {
  claim @only_asks(old self)
  claim every truth: Truth {
    if (old self).is_reliable(truth) and truth.allows_request(ignored.request) {
      @agrees_with(truth)
    }
  }

  if not ignored.request.is_for_entries() { @shortcuts.forget(ignored.to) }
  match ignored.request {
    :probe => {
      @probing.swap_remove(ignored.to)
      if @successors.awaited() != ignored.to { return }
      if @successors.list.has(ignored.to) { @remember_lost(ignored.to) }
      @successors.on_silence(ignored.to, @other_peers())
      if @successors.awaited() is some(peer) { @probe(peer) }
    }
    :begin(_) | :progress(_) | :farewell(_) => {}
    :forward(lookup) => @on_hop_ignored(lookup, ignored)
    :answer(lookup, _) => @note(lookup, :answer_ignored(ignored.to))
    :errand(errand) => @directory.on_receipt(ignored.to, errand, none)
  }
}

fn Node.remember_lost(edit self, peer: Id) {
  @lost.retain(earlier => earlier != peer)
  @lost.push(peer)
  if @lost.size > max_lost { @lost.remove(0) }
}

// Any sender may be a neighbor that the node has missed. But a node that's joining would take
// anyone at all, so it waits to be told where it belongs.
fn Node.notice(edit self, sender: Id) {
  claim @is_sound_step(old self)

  if not @is_joining() { @consider(sender) }
}

// Probes a peer if it would make a better successor. Only its answer can make it one.
fn Node.consider(edit self, peer: Id) {
  if @successors.would_adopt(peer) and @successors.awaited() != peer { @probe(peer) }
}

fn Node.probe(edit self, peer: Id) {
  claim @is_sound_step(old self)

  if @probing.add(peer) { @outbox.request(peer, :probe) }
}

fn Node.answer_probe(edit self, from: Id, serial: Serial) {
  @probers.on_probe(from)
  @lives.remember(from, serial.life)

  // A list whose head has fallen silent isn't worth passing on.
  list: List<Id> = if @successors.standing is :linked { @successors.list } else { [] }
  @outbox.reply(from, serial, :neighbors(@outbox.life, @probers.predecessor, list))
}

// The peers that the node knows of, apart from its successors.
fn Node.other_peers(self) -> List<Id> {
  @shortcuts.peers() + @lost + [@probers.predecessor, @contact].filter_map(peer => peer)
}
