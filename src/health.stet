// Compares every node's pointers and entries with what they should be.
import ./audit { Gap, Links }
import ./census
import ./circle { Id }
import ./forecast
import ./members { Members }
import ./node { Node }
import ./outbox { patience }
import ./routing { is_next }
import ./simulation { Simulation, end_of_time }

pub data Health {
  size: Size,
  rings: List<List<Id>>,
  gaps: List<Gap>,
  stale_lists: Size,
  stale_shortcuts: Int,
  entries_to_repair: Size = 0,
  entries_lost: Size = 0,
  has_mixed_remains: Bool = false,
}

// Lookups are right, and will be until there's new trouble. A split ring always has gaps as well.
pub fn Health.is_correct(self) -> Bool { @gaps.is_empty() }

// There's nothing left to repair. A lost entry is past repairing, once the nodes agree on what's
// left of it.
pub fn Health.is_settled(self) -> Bool {
  @is_correct()
    and @stale_lists == 0
    and @stale_shortcuts == 0
    and @entries_to_repair == 0
    and not @has_mixed_remains
}

pub fn survey(simulation: Simulation) -> Health {
  // A ring with a gap or a split is never called correct.
  claim if result.is_correct() or result.is_settled() { simulation.is_one_ring() }

  // If every successor is right, only what's about to happen is flagged. If not, that never is.
  claim every gap in result.gaps { (gap is :about_to_drop(_, _)) == simulation.is_one_ring() }

  // A ring that nothing can upset is always called correct.
  claim if simulation.is_secure() and simulation.now + patience <= end_of_time {
    result.is_correct()
  }

  members = Members.new(simulation.live_ids())
  links = Map.of(members.ids, id => (id, simulation.node(id).successors.next()))
  proof links_show_the_ring(simulation, members.ids, links)
  var gaps = audit.gaps(members, simulation.departed, links)
  if gaps.is_empty() {
    at_risk = forecast.about_to_drop(simulation, members)
    gaps = at_risk.map(id => Gap.about_to_drop(id, members.next(id)))
  }

  placements = census.placements(simulation, members)
  Health {
    size: members.ids.size,
    rings: audit.rings(links),
    gaps,
    stale_lists: members.ids.count(id => not has_right_list(members, simulation.node(id))),
    stale_shortcuts: members.ids.sum(id => count_stale_shortcuts(members, simulation.node(id))),
    entries_to_repair: placements.count(placement => placement.is_to_repair()),
    entries_lost: placements.count(placement => placement.is_lost()),
    has_mixed_remains: placements.any(placement => placement.has_mixed_remains()),
  }
}

proof fn links_show_the_ring(simulation: Simulation, ids: [Id], links: Links) {
  require every id: Id { ids.has(id) == simulation.is_running(id) }
  require every id in ids {
    links.has(id) and links[id] == simulation.node(id).successors.next()
  }

  claim simulation.is_one_ring()
    == every id in ids { links[id] is some(next) and is_next(ids, id, next) }

  prove every id in ids { simulation.live().has(id) }
  prove every id in simulation.live() { ids.has(id) }
  prove every id in ids {
    if links[id] is some(next) {
      is_next(ids, id, next) == is_next(simulation.live(), id, next)
    }
  }
}

// Runs the simulation until it has settled, or for as long as `limit`.
pub fn settle(edit simulation: Simulation, limit: Duration) -> Health {
  claim result == survey(simulation) and simulation.keeps_promise_of(old simulation)
  claim result.is_settled() or simulation.now >= old simulation.now + limit

  deadline = simulation.now + limit
  loop {
    health = survey(simulation)
    if health.is_settled() or simulation.now >= deadline { return health }
    simulation.wait(min(node.round, deadline - simulation.now))
  }
}

fn has_right_list(members: Members, member: Node) -> Bool {
  successors = member.successors

  // The last survivor is right to keep its old list.
  if members.ids.size == 1 { return successors.standing is :alone }

  var expected = List<Id>(), next = members.next(member.id())
  while next != member.id() and expected.size < successors.capacity {
    expected.push(next)
    next = members.next(next)
  }

  successors.standing is :linked and successors.list == expected
}

fn count_stale_shortcuts(members: Members, member: Node) -> Int {
  var stale = 0
  for power, peer in member.shortcuts.by_power {
    if peer != members.owner(member.shortcuts.target(power)) { stale += 1 }
  }

  stale
}
