// These tests play the part of the network for one node, whose identifier is 50.
import ./outbox { max_sends }
import ./probers { rounds_remembered }

// The requests that the node has sent since its actions were last taken.
fn Node.requests(edit self) -> List<(Id, Serial, Request)> {
  @take_actions().filter_map(action => {
    if action is :send(to, :request(serial, request)) { (to, serial, request) } else { none }
  })
}

// Expects that the node has just probed this peer and no other.
fn Node.probe_of(edit self, peer: Id) -> Serial {
  probes = @requests().filter(sent => sent.2 is :probe)
  expect probes.map(sent => sent.0) == [peer]
  probes[0].1
}

fn Node.hear_neighbors(edit self, from: Id, serial: Serial, predecessor: Id?, list: List<Id>) {
  @handle(:message(from, :reply(serial, :neighbors(9, predecessor, list))))
}

fn Node.hear(edit self, from: Id, request: Request) {
  @handle(:message(from, :request(Serial { life: 9, count: 9 }, request)))
}

fn Node.wait_in_vain(edit self, serial: Serial) {
  for _ in 1..max_sends { @handle(:timer(:reply_due(serial))) }
  _ = @take_actions()
  @handle(:timer(:reply_due(serial)))
}

// A node whose successors are 60, 70 and 80, and whose predecessor is 60.
fn linked_node() -> Node {
  var node = Node.new(Settings {}, 50, 1, none)
  node.hear(60, :probe)
  serial = node.probe_of(60)
  node.hear_neighbors(60, serial, 50, [70, 80, 90])
  node
}

fn Node.next_round(edit self, expected: Id) -> Serial {
  @handle(:timer(:round))
  @probe_of(expected)
}

test "a founder takes its first peer as successor and predecessor" {
  node = linked_node()
  expect node.successors.list == [60, 70, 80] and node.probers.predecessor == 60
}

test "a newcomer that the successor mentions is adopted only once it answers" {
  var node = linked_node()
  to_60 = node.next_round(60)
  node.hear_neighbors(60, to_60, 55, [70, 80])
  to_55 = node.probe_of(55)
  expect node.successors.list == [60, 70, 80]

  node.hear_neighbors(55, to_55, 50, [60, 70, 80])
  expect node.successors.list == [55, 60, 70]
}

test "a newcomer that never answers is never adopted" {
  var node = linked_node()
  to_60 = node.next_round(60)
  node.hear_neighbors(60, to_60, 55, [70, 80])
  to_55 = node.probe_of(55)
  node.wait_in_vain(to_55)
  expect node.successors == linked_node().successors
}

test "an answer that nobody asked for is ignored" {
  var node = linked_node()
  to_60 = node.next_round(60)
  node.hear_neighbors(55, to_60, 50, [60])
  expect node.successors == linked_node().successors
}

test "neighbors that come in reply to anything but a probe verify nobody" {
  var node = Node.new(Settings {}, 50, 1, 10)
  node.handle(:timer(:round))
  sent = node.requests()
  [(10, serial, :begin(_))] = sent else panic("the node didn't ask its contact")
  node.hear_neighbors(10, serial, none, [20])
  expect node.successors.next() is none
}

test "a bare receipt doesn't end a probe, so a silent successor is still given up" {
  var node = linked_node()
  to_60 = node.next_round(60)
  node.handle(:message(60, :reply(to_60, :received)))
  node.wait_in_vain(to_60)
  expect node.successors.awaited() == 70
}

test "a node works down its list until someone answers" {
  var node = linked_node()
  to_60 = node.next_round(60)
  node.wait_in_vain(to_60)
  to_70 = node.probe_of(70)
  node.wait_in_vain(to_70)
  to_80 = node.probe_of(80)
  expect node.successors.list == [60, 70, 80]

  node.hear_neighbors(80, to_80, 50, [90, 10])
  expect node.successors.list == [80, 90, 10]
}

test "the closest prober is the predecessor, until it goes quiet" {
  var node = linked_node()
  node.hear(40, :probe)
  node.hear(30, :probe)
  for _ in 0..3 { node.handle(:timer(:round)) }
  expect node.probers.predecessor == 40

  node.handle(:timer(:round))
  node.hear(30, :probe)
  expect node.probers.predecessor == 30
}

test "a node that's still joining doesn't answer probes" {
  var node = Node.new(Settings {}, 50, 1, 10)
  _ = node.take_actions()
  node.hear(40, :probe)
  expect node.take_actions().is_empty()
}

test "a leaving node tells any new prober too, until one has moved on or its time is up" {
  moves_on = each(true, false)
  var node = linked_node()
  for _ in 0..=rounds_remembered { node.handle(:timer(:round)) }
  node.handle(:bequeath)
  node.handle(:say_farewell)
  _ = node.take_actions()
  node.hear(40, :probe)
  [(to, serial, request)] = node.requests() else panic("it sends one request")
  expect to == 40 and request is :farewell(_) and node.is_saying_farewell()

  node.handle(:message(40, :reply(serial, if moves_on { :moved_on } else { :received })))
  expect node.is_saying_farewell() != moves_on
  node.handle(:timer(:predecessor_due))
  expect not node.is_saying_farewell()
}

test "a node joins by looking itself up, and then probing the owner" {
  var node = Node.new(Settings {}, 50, 1, 10)
  node.handle(:timer(:round))
  sent = node.requests()
  [(10, _, :begin(lookup))] = sent else panic("the node didn't ask its contact")
  expect lookup.key == 50

  node.hear(40, :answer(lookup, 60))
  to_60 = node.probe_of(60)
  expect node.successors.next() is none

  node.hear_neighbors(60, to_60, 50, [70])
  expect node.successors.list == [60, 70]
}

test "only a user's lookup is offered to a second peer" {
  purpose = each(Purpose.user(1), :shortcut(3), :place)
  var node = linked_node()
  lookup = Lookup { origin: 10, serial: Serial { life: 2, count: 1 }, key: 99, purpose }
  node.hear(10, :forward(lookup))
  sent = node.requests()
  expect sent.map(request => request.0) == [80]

  node.wait_in_vain(sent[0].1)
  offered_to = node.requests().map(request => request.0)
  expect if purpose is :user(_) { offered_to == [70] } else { offered_to.is_empty() }
}

test "a node is steady while a resent probe would still be answered in time" {
  var node = linked_node()
  to_60 = node.next_round(60)
  expect node.is_steady(999ms) and not node.is_steady(1s)

  for _ in 0..4 { node.handle(:timer(:reply_due(to_60))) }
  expect node.is_steady(199ms) and not node.is_steady(200ms)
}

test "a node isn't steady while it's probing a peer that it would adopt" {
  var node = linked_node()
  node.hear(55, :probe)
  expect linked_node().is_steady(0s) and not node.is_steady(0s)
}

// Lets every request run out of time, and then those that the node goes on to make.
fn Node.hear_nothing(edit self) {
  while @outbox.pending.keys().first() is some(serial) { @handle(:timer(:reply_due(serial))) }
  _ = @take_actions()
}

// There are few of these, so that they often come back.
type Peer = u64 where 60 <= it < 68

test "a node keeps trying the last 4 successors that fell silent" (visits: List<(Peer, Peer)>) {
  var node = Node.new(Settings {}, 50, 1, none), fell_silent = List<Id>()
  for (peer, its_successor) in visits {
    node.hear(peer, :probe)
    serial = node.probe_of(peer)
    node.hear_neighbors(peer, serial, 50, [its_successor])
    fell_silent.extend(node.successors.list)
    node.handle(:timer(:round))
    node.hear_nothing()
  }

  var latest = Set<Id>()
  for peer in reverse fell_silent {
    if latest.size < 4 { latest.add(peer) }
  }

  for _ in 0..30 { node.handle(:timer(:round)) }
  guides = node.requests().filter(sent => sent.2 is :begin(_)).map(sent => sent.0)
  expect Set.of(guides).has_all(latest)
}

// What can happen to a node while nobody answers its probes.
type News = probed_by(Id) | shortcut(Power, owner: Id) | round | silence

type Power = Int where 0 <= it < 8

// Lets the probe of the peer that the node is waiting for run out of time.
fn Node.give_up_on(edit self, peer: Id) {
  for serial, request in copy @outbox.pending {
    if request.to == peer and request.request is :probe { @wait_in_vain(serial) }
  }
}

test "a node is alone only once all that it knows have ignored it" (news: List<News>) {
  var node = linked_node(), silent = Set.of([Id(50)])
  node.handle(:timer(:round))
  var at = 0
  while node.successors.awaited() is some(awaited) {
    match news.get(at) else :silence {
      :probed_by(peer) => node.hear(peer % 256, :probe)
      :shortcut(power, owner) => {
        lookup = node.new_lookup(node.shortcuts.target(power), :shortcut(power))
        node.hear(60, :answer(lookup, owner % 256))
      }
      :round => node.handle(:timer(:round))
      :silence => {
        node.give_up_on(awaited)
        expect silent.add(awaited)  // So the search ends.
      }
    }

    at += 1
  }

  expect node.successors.list.all(peer => silent.has(peer))
  expect node.shortcuts.peers().all(peer => silent.has(peer))
  expect silent.has(node.probers.predecessor else 50)
}

test "the node that a farewell names is probed at once, and adopted only once it answers" {
  next = each(Id(65), 70, 80)
  var node = linked_node()
  node.hear(60, :farewell(Farewell { next }))
  to_next = node.probe_of(next)
  expect node.successors.list == [60, 70, 80] and node.probers.predecessor is none

  node.hear_neighbors(next, to_next, none, [90])
  expect node.successors.list == [next, 90] and node.lost.is_empty()
}

test "the rest of the list is tried if a farewell names nobody, or a node that's silent" {
  next = each<Id?>(none, 65)
  var node = linked_node()
  node.hear(60, :farewell(Farewell { next }))
  if next is some(named) {
    to_named = node.probe_of(named)
    node.wait_in_vain(to_named)
  }

  _ = node.probe_of(70)
}

test "an answer that a farewell has overtaken doesn't bring its sender back" {
  var node = linked_node()
  to_60 = node.next_round(60)
  node.hear(60, :farewell(Farewell { next: 70 }))
  to_70 = node.probe_of(70)
  node.hear_neighbors(70, to_70, none, [80])
  node.hear_neighbors(60, to_60, 50, [70, 80])
  expect node.successors.list == [70, 80]
}

test "a farewell from anyone but the successor changes no successor" {
  var node = linked_node()
  node.hear(each(Id(40), 55, 70), :farewell(Farewell { next: 80 }))
  expect node.successors == linked_node().successors and node.requests().is_empty()
}

test "a node says farewell to its successor and its recent probers, and then answers no probe" {
  var node = linked_node()
  node.hear(20, :probe)
  node.handle(:timer(:round))
  node.hear(40, :probe)
  node.hear(30, :probe)
  for _ in 0..3 { node.handle(:timer(:round)) }
  _ = node.take_actions()
  node.handle(:bequeath)
  node.handle(:say_farewell)
  expect node.requests().map(sent => (sent.0, sent.2)) == [Id(60), 40, 30].map(
    peer => (peer, Request.farewell(Farewell { previous: 30, next: 60, next_life: 9 }))
  )

  node.hear(40, :probe)
  expect node.take_actions().is_empty()
}

test "a farewell from an earlier life of the successor is ignored" {
  life = each(8, 9, 10)
  var node = linked_node()
  node.handle(:message(60, :request(Serial { life, count: 1 }, :farewell(Farewell { next: 70 }))))
  expect node.successors.awaited() == if life < 9 { 60 } else { 70 }
}

test "a farewell from an earlier life of the predecessor is ignored" {
  life = each(8, 9, 10)
  var node = linked_node()
  node.hear(40, :probe)
  node.handle(:message(40, :request(Serial { life, count: 1 }, :farewell(Farewell { next: 50 }))))
  expect (node.probers.predecessor == 40) == (life < 9) and node.probers.has(40) == (life < 9)
}

test "a farewell doesn't pass on a predecessor that has left, whose last probe came late" {
  var node = linked_node()
  node.hear(40, :farewell(Farewell { previous: 30, next: 50 }))
  node.hear(40, :probe)
  node.hear(30, :probe)
  node.handle(:bequeath)
  _ = node.take_actions()
  node.handle(:say_farewell)
  expect node.probers.predecessor == 40
  expect node.requests()[0].2 == :farewell(Farewell { previous: 30, next: 60, next_life: 9 })
}

test "a node that moves on doesn't rely on a probe from before the farewell" {
  var node = linked_node()
  node.probe(70)
  stale = node.probe_of(70)
  node.hear(60, :farewell(Farewell { next: 70 }))
  _ = node.probe_of(70)
  node.wait_in_vain(stale)
  expect node.successors.awaited() == 70
}
