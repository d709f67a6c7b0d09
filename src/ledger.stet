// The true history of the directory, which no node knows. Their entries are judged against it.
import ./circle { Id }
import ./store { Entry }

pub type Ledger {
  last_put: Map<Id, Entry> = Map(),
  pub readonly latest: Map<Id, Entry> = Map(),  // Each key's last put that any node has taken.
}

pub fn Ledger.new() -> Ledger { Ledger {} }

// The entry for the script's next put. Putting the same word again makes no new version of it.
pub fn Ledger.stamp(edit self, key: Id, value: Str) -> Entry {
  edit last = @last_put.get_or_insert(key, Entry { key, value, version: 1 })
  if last.value != value { last = Entry { key, value, version: last.version + 1 } }
  last
}

// A node has taken the entry. That can be long after its put has failed.
pub fn Ledger.on_taken(edit self, entry: Entry) {
  if @latest.get(entry.key) is some(known) and known.version >= entry.version { return }
  @latest[entry.key] = entry
}
