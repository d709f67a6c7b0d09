// Node 50 looks for heirs on the ring 50 60 70 80 90, in which each node names just the next.
// Returns those that it asked, and whether it found enough.
fn search(wanted: Size, successors: List<Id>, silent: List<Id>) -> (List<Id>, Bool) {
  var heirs = Heirs.new(50, wanted, [], successors), asked = List<Id>(), answered = 0
  loop {
    while heirs.next_to_ask() is some(peer) { asked.push(peer) }
    if not heirs.is_waiting() { return (asked, heirs.are_enough()) }
    peer = asked[answered]
    answered += 1
    if silent.has(peer) {
      heirs.on_silence(peer)
    } else {
      heirs.on_confirmed(peer, [if peer == 90 { 50 } else { peer + 10 }])
    }
  }
}

test search {
  2, [60, 70, 80], []       => ([60, 70], true)
  2, [60, 70, 80], [60]     => ([60, 70, 80], true)
  2, [60, 70, 80], [60, 70] => ([60, 70, 80, 90], true)
  2, [60], []               => ([60, 70], true)
  2, [60], [70]             => ([60, 70], false)
  4, [60], []               => ([60, 70, 80, 90], true)
  5, [60], []               => ([60, 70, 80, 90], false)
  0, [60], []               => ([], true)
  1, [], []                 => ([], false)
}
