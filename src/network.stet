// A simulated network, which delays, loses and duplicates messages, and can be cut into sides.
import random
import ./circle { Id }

pub type Percent = Int where 0 <= it <= 100

pub data Delay { shortest: Duration, longest: Duration } where 0s <= shortest <= longest

pub type Network {
  pub loss: Percent = 0,
  pub duplication: Percent = 0,
  pub delay: Delay = Delay { shortest: 10ms, longest: 50ms },
  rng: random.Rng,
  sides: Map<Id, Int> = Map(),  // The identifiers that aren't listed are on a side together.
  cuts: Int = 0,
}

pub fn Network.new(seed: u64) -> Network { Network { rng: random.new(seed) } }

// Puts these nodes on a new side, where they can only reach each other.
pub fn Network.partition(edit self, ids: [Id]) {
  @cuts += 1
  for id in ids { @sides[id] = @cuts }
}

pub fn Network.heal(edit self) { @sides.clear() }

// Whether every message arrives, and within `limit`.
pub spec fn Network.delivers_within(self, limit: Duration) -> Bool {
  @loss == 0 and @sides.is_empty() and @delay.longest <= limit
}

pub spec fn Network.is_set_like(self, other: Network) -> Bool {
  identical(self, Network { ..other, rng: @rng })
}

// Decides the fate of one message, and returns the delay of each copy that will arrive.
pub fn Network.transmit(edit self, from: Id, to: Id) -> List<Duration> {
  claim @is_set_like(old self)
  claim every delay in result { @delay.shortest <= delay <= @delay.longest }
  claim if @loss == 0 and @sides.is_empty() { not result.is_empty() }

  if @sides.get(from) != @sides.get(to) or @happens(@loss) { return [] }
  var delays: List<Duration> = [@pick_delay()]
  if @happens(@duplication) { delays.push(@pick_delay()) }
  delays
}

fn Network.happens(edit self, chance: Percent) -> Bool { @rng.below(100) < chance }

fn Network.pick_delay(edit self) -> Duration {
  @delay.shortest + Duration.from_ms(@rng.between(0, (@delay.longest - @delay.shortest).ms()))
}
