// Finds the gaps and splits in a ring. It has none when each live node points to the next one.
import graph
import ./circle { Id }
import ./members { Members }
import ./routing { is_next }

// The successor of each live node, which is none while it's joining.
pub type Links = Map<Id, Id?>

pub type Gap =
  | joining(node: Id)
  | dead_successor(node: Id, successor: Id)
  | departed_successor(node: Id, successor: Id)
  | skips(node: Id, successor: Id, missed: Id)
  | about_to_drop(node: Id, successor: Id)  // The links don't show this one. A forecast does.

fn gap_after(members: Members, departed: Set<Id>, node: Id, successor: Id?) -> Gap? {
  require not members.ids.is_empty()
  claim (result is none) == (successor is some(next) and is_next(members.ids, node, next))

  next = successor else return :joining(node)
  expected = members.next(node)
  if next == expected { return none }
  if members.has(next) { return :skips(node, next, expected) }
  if departed.has(next) { :departed_successor(node, next) } else { :dead_successor(node, next) }
}

pub fn gaps(members: Members, departed: Set<Id>, links: Links) -> List<Gap> {
  require members.ids.all(node => links.has(node))
  claim result.is_empty() == every node in members.ids {
    links[node] is some(next) and is_next(members.ids, node, next)
  }

  claim every gap in result { gap is not :about_to_drop(_, _) }

  var found = List<Gap>()
  for node in members.ids {
    if gap_after(members, departed, node, links[node]) is some(gap) { found.push(gap) }
  }

  found
}

// The closed rings that the successors form, each in ascending order. More than one is a split.
pub fn rings(links: Links) -> List<List<Id>> {
  edges = links.filter_map((node, successor) => {
    if successor is some(next) and links.has(next) { (node, next) } else { none }
  })

  graph.strongly_connected_components(links.keys(), edges)
    .filter(group => group.size > 1 or links[group[0]] == group[0])
    .map(group => group.sorted())
    .sorted()
}
