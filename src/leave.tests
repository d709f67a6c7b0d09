// These tests drive the leave of node 50 through its directory.
import ./directory { directory_with, errands, handed_keys }
import ./store { Entry }

test "a leaving node hands each entry to those that should hold it afterward" {
  var directory = directory_with([45])
  copy_of_40 = Entry { key: 35, value: "bob", version: 1 }
  batch = Batch { entries: Frozen.of([copy_of_40]), holders: Frozen.of([40, 50]) }
  _ = directory.serve(:store(0, batch), [])
  directory.bequeath([60, 70, 80])
  expect handed_keys(edit directory) == [(60, [45]), (70, [45]), (40, [35]), (60, [35])]
}

test "a node confirms nothing while it's leaving, and does again if it has to stay" {
  receipt = each<Receipt?>(:stored([]), none)
  entry = Entry { key: 6, value: "bob", version: 1 }
  late = Errand.store(0, Batch { entries: Frozen.of([entry]) })
  var directory = directory_with([5])
  directory.bequeath([60, 70])
  asked = errands(edit directory)
  expect directory.serve(late, []) is none and not directory.store.entries.has(6)

  for (peer, errand) in asked { directory.on_receipt(peer, errand, receipt) }
  expect if receipt is none {
    directory.leave is :failed(0)
  } else {
    directory.leave is :bequeathed
  }

  expect (directory.serve(late, []) is none) == (receipt is not none)
}

test "a receipt that comes once there are enough heirs changes nothing" {
  var directory = directory_with([5])
  directory.bequeath([60, 70, 80])
  bequest = errands(edit directory)[0].1
  directory.on_receipt(60, bequest, :stored([80]))  // It has passed over 70, so 80 is asked too.
  expect handed_keys(edit directory) == [(80, [5])]

  directory.on_receipt(80, bequest, :stored([90]))
  directory.on_receipt(70, bequest, each<Receipt?>(:stored([80]), none))
  expect directory.leave is :bequeathed and errands(edit directory).is_empty()
}
