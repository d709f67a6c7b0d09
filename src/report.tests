test "a lookup's every step is explained, and then judged" {
  trace = Trace {
    steps: [
      Step { after: 0s, node: 48, note: :decided(:forward(1, :shortcut(4))) },
      Step { after: 1.2s, node: 48, note: :hop_ignored(1) },
      Step { after: 1.2s, node: 48, note: :decided(:forward(56, :successor(1))) },
      Step { after: 1230ms, node: 56, note: :decided(:successor_owns(14)) },
      Step { after: 1250ms, node: 48, note: :found(14, 1) },
    ],
    outcome: :found(14, 1),
    took: 1250ms,
  }

  expect lookup(Circle { bits: 6 }, 10, trace, 12).lines() == [
    "      +0ms  48 -> 1 by shortcut +16, distance to the key 26 -> 9",
    "   +1200ms  48 hears nothing from 1, and looks for another way",
    "   +1200ms  48 -> 56 by successor #2, distance to the key 26 -> 18",
    "   +1230ms  56 names its successor 14, as 10 is in (56, 14]",
    "   +1250ms  owner 14 after 1 hop: WRONG, the first live node is 12",
  ]
}

expect explain(Circle { bits: 6 }, 10, Step { after: 75s, node: 48, note: :kept_waiting })
  == "48 has heard that the lookup is still on its way, and waits on"

test verdict {
  :found(14, 2), 14 => "owner 14 after 2 hops: right"
  :gave_up, 14      => "FAILED: no attempt got an answer"
  none, none        => "FAILED: the node that asked has crashed"
}

test "splits and gaps are flagged" {
  health = Health {
    size: 5,
    rings: [[1, 3], [2]],
    gaps: [:skips(1, 3, 2), :joining(4), :dead_successor(5, 6)],
    stale_lists: 1,
    stale_shortcuts: 7,
  }

  expect ring(health).lines() == [
    "the ring of 5 nodes is BROKEN, with 1 successor list and 7 shortcuts to repair",
    "  SPLIT into 2 rings: (1 3) (2)",
    "  GAP: 1 points to 3, skipping 2",
    "  GAP: 4 is still joining, and has no successor",
    "  GAP: 5 points to 6, which has crashed",
  ]
}

expect shortcut_list([14, 14, 14, 21, none, 42]) == "+1:14 +8:21 +16:- +32:42"
