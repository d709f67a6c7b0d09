// The true membership of the overlay, which no node knows. Their work is judged against it.
import ./circle { Id }
import ./routing { is_next, is_owner }
import ./store { Copies }

pub type Members { pub readonly ids: List<Id> }
  claim every i in 0..@ids.size {
    every j in i..@ids.size { @ids[i] <= @ids[j] }
  }

pub fn Members.new(ids: [Id]) -> Members {
  claim is_permutation(result.ids, ids)

  Members { ids: ids.sorted() }
}

pub fn Members.has(self, id: Id) -> Bool { not @ids.is_empty() and @owner(id) == id }

// The first member at or after the key.
pub fn Members.owner(self, key: Id) -> Id {
  require not @ids.is_empty()
  claim is_owner(@ids, key, result)

  at = @ids.partition_point(id => id < key)
  if at == @ids.size { @ids[0] } else { @ids[at] }
}

// The first member after this one, which is itself in a ring of one.
pub fn Members.next(self, node: Id) -> Id {
  require not @ids.is_empty()
  claim is_next(@ids, node, result)

  at = @ids.partition_point(id => id <= node)
  if at == @ids.size { @ids[0] } else { @ids[at] }
}

// The first `count` members at or after the key, or all of them if there are fewer.
pub fn Members.holders(self, key: Id, count: Copies) -> List<Id> {
  first = @ids.partition_point(id => id < key)
  List.filled_by(min(count, @ids.size), at => @ids[(first + at) % @ids.size])
}
