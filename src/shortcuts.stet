// A node's shortcuts, which Chord calls fingers. The one with a given power points to the first
// node that's at least 2^power steps clockwise. They only make lookups quick, so a stale one can
// never spoil an answer.
import ./circle { Circle, Id, clockwise_rank }

pub type Shortcuts {
  circle: Circle,
  node: Id,
  pub readonly by_power: List<Id?>,
  due: Size = 0,  // The power that's refreshed next.
}
  claim @by_power.size == @circle.bits and @due < @circle.bits

pub fn Shortcuts.new(circle: Circle, node: Id) -> Shortcuts {
  Shortcuts { circle, node, by_power: List<Id?>.filled(circle.bits, none) }
}

// The key whose owner the shortcut should point to.
pub fn Shortcuts.target(self, power: Size) -> Id { @circle.ahead(@node, power) }

pub fn Shortcuts.peers(self) -> List<Id> { @by_power.filter_map(peer => peer) }

// Returns the power of the shortcut whose turn it is to be refreshed.
pub fn Shortcuts.take_due(edit self) -> Size {
  power = @due
  @due = (power + 1) % @circle.bits
  power
}

// A lookup of a shortcut's target has named `owner`. That settles the later shortcuts too, as long
// as their targets aren't past it, so a small ring on a large circle needs few lookups.
pub fn Shortcuts.on_found(edit self, power: Size, owner: Id) {
  found = @target(power)
  for later in power..@circle.bits {
    if clockwise_rank(found, @target(later)) > clockwise_rank(found, owner) { break }
    @by_power[later] = owner
    if @due == later { @due = (later + 1) % @circle.bits }
  }
}

pub fn Shortcuts.forget(edit self, peer: Id) {
  for edit entry in @by_power {
    if entry == peer { entry = none }
  }
}
