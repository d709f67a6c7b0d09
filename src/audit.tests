fn linked(pairs: [(Id, Id?)]) -> Links { Map.of(pairs, pair => pair) }

fn gaps_in(links: Links) -> List<Gap> { gaps(Members.new(links.keys()), Set.of([Id(99)]), links) }

test "a correct ring has no gaps" {
  links = linked([(30, 10), (10, 20), (20, 30)])
  expect gaps_in(links).is_empty() and rings(links) == [[10, 20, 30]]
  expect gaps_in(linked([(10, 10)])).is_empty()
  expect gaps_in(linked([])).is_empty() and rings(linked([])).is_empty()
}

test "each kind of gap is named" {
  links = linked([(10, 30), (20, none), (30, 40)])
  expect gaps_in(links) == [:skips(10, 30, 20), :joining(20), :dead_successor(30, 40)]
  expect rings(links).is_empty()
  expect gaps_in(linked([(10, 99)])) == [:departed_successor(10, 99)]
}

test "separate rings are a split, but a node that hangs off a ring isn't" {
  links = linked([(10, 30), (30, 10), (20, 40), (40, 20), (50, 50), (5, 10)])
  expect rings(links) == [[10, 30], [20, 40], [50]]
}

test "a ring that goes twice round the circle isn't correct" {
  links = linked([(10, 30), (30, 20), (20, 10)])
  expect rings(links).size == 1 and gaps_in(links).size == 3
}

test "of all the ways to link three nodes, only one has no gaps" {
  choices: List<Id?> = [none, 0, 1, 2, 3]
  for a in choices {
    for b in choices {
      for c in choices {
        expect gaps_in(linked([(0, a), (1, b), (2, c)])).is_empty()
          == (a == 1 and b == 2 and c == 0)
      }
    }
  }
}
