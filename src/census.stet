// Finds where each entry is, and compares that with where it should be.
import ./circle { Id, clockwise_rank }
import ./members { Members }
import ./simulation { Simulation }
import ./store { Entry }

// Each list has live nodes, clockwise from the key.
pub data Placement {
  latest: Entry,
  holders: List<Id>,
  on: List<Id> = [],
  older_on: List<Id> = [],
  older_versions: Set<Int> = Set(),
}

pub fn Placement.is_lost(self) -> Bool { @on.is_empty() }

pub fn Placement.is_to_repair(self) -> Bool {
  not @is_lost() and (@on != @holders or not @older_on.is_empty())
}

// Whether the newest value that's left of a lost entry has yet to replace the others.
pub fn Placement.has_mixed_remains(self) -> Bool { @is_lost() and @older_versions.size > 1 }

// One for each key that has a latest value, in ascending order.
pub fn placements(simulation: Simulation, members: Members) -> List<Placement> {
  var by_key = Map<Id, Placement>()
  for key, latest in simulation.ledger.latest {
    by_key[key] = Placement { latest, holders: members.holders(key, simulation.settings.copies) }
  }

  for id in members.ids {
    for key, entry in simulation.node(id).directory.store.entries {
      edit placement = by_key.get(key) else panic("a value that a node has was taken")
      if entry == placement.latest {
        placement.on.push(id)
      } else {
        placement.older_on.push(id)
        placement.older_versions.add(entry.version)
      }
    }
  }

  for key, edit placement in by_key {
    placement.on.sort_by(id => clockwise_rank(key, id))
    placement.older_on.sort_by(id => clockwise_rank(key, id))
  }

  by_key.values().sorted_by(placement => placement.latest.key)
}
