// Arithmetic on the circle of identifiers. Clockwise is upward, and the last identifier is
// followed by zero.

// The position of a node or a key.
pub type Id = u64

pub type Bits = Int where 1 <= it <= 64

// The identifiers from 0 to 2^bits - 1.
pub data Circle { bits: Bits }

pub fn Circle.last(self) -> Id {
  claim result == (1 << @bits) - 1

  u64.max_value() >> (64 - @bits)
}

pub fn Circle.has(self, id: Id) -> Bool { id <= @last() }

// The number of clockwise steps from one point to another, on a circle of `size` points.
pub spec fn steps(size: Int, from: Int, to: Int) -> Int {
  if from <= to { to - from } else { size - from + to }
}

pub fn Circle.distance(self, from: Id, to: Id) -> u64 {
  require @has(from), @has(to)
  claim result == steps(@last() + 1, from, to)

  (to -% from) & @last()
}

// The point 2^power steps clockwise of `from`.
pub fn Circle.ahead(self, from: Id, power: Size) -> Id {
  require power < @bits

  (from +% (u64(1) << power)) & @last()
}

// Whether you pass `point` on the way clockwise from `from` to `to`. The ends don't count, and if
// they're the same, the way is a whole turn.
pub fn is_between(from: Id, point: Id, to: Id) -> Bool {
  if from < to { from < point < to } else { from < point or point < to }
}

// Like `is_between`, but `to` counts.
pub fn is_up_to(from: Id, point: Id, to: Id) -> Bool { point == to or is_between(from, point, to) }

// Sorts points clockwise, beginning with `from` itself, on a circle of any size.
pub fn clockwise_rank(from: Id, point: Id) -> u64 { point -% from }
