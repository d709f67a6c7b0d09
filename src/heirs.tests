// Node 50 looks for heirs on the ring 50 60 70 80 90, in which each node names just the next.
// Returns those that it asked, and whether it found enough.
fn search(wanted: Copies, successors: List<Id>, silent: List<Id>) -> (List<Id>, Bool) {
  var heirs = Heirs.new(50, wanted, [], successors), asked = List<Id>(), answered = 0
  loop {
    while heirs.next_to_ask() is some(peer) { asked.push(peer) }
    if not heirs.is_waiting() { return (asked, heirs.are_enough()) }
    peer = asked[answered]
    answered += 1
    if silent.has(peer) {
      heirs.on_silence(peer)
    } else {
      heirs.on_confirmed(peer, [if peer == 90 { 50 } else { peer + 10 }])
    }
  }
}

test search {
  2, [60, 70, 80], []       => ([60, 70], true)
  2, [60, 70, 80], [60]     => ([60, 70, 80], true)
  2, [60, 70, 80], [60, 70] => ([60, 70, 80, 90], true)
  2, [60], []               => ([60, 70], true)
  2, [60], [70]             => ([60, 70], false)
  4, [60], []               => ([60, 70, 80, 90], true)
  5, [60], []               => ([60, 70, 80, 90], false)
  1, [], []                 => ([], false)
}

test "another is asked in place of a peer that an heir has passed over, and either will do" {
  confirming = each(Id(70), 80)
  var heirs = Heirs.new(50, 2, [], [60, 70, 80])
  expect List.filled_by(3, _ => heirs.next_to_ask()) == [60, 70, none]

  heirs.on_confirmed(60, [80])
  expect heirs.next_to_ask() == 80 and not heirs.are_enough()

  heirs.on_confirmed(confirming, [90])
  expect heirs.are_enough() and heirs.next_to_ask() is none
}

test "a peer that the node has passed over is asked last" {
  var heirs = Heirs.new(50, 9, [40], [70])
  expect heirs.next_to_ask() == 40

  heirs.on_confirmed(40, [50, 60, 70, 80])
  expect List.filled_by(4, _ => heirs.next_to_ask()) == [70, 80, 60, none]
}
