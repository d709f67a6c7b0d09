// All that goes into a node and comes out of it. A node has no clock and no socket, so whoever
// runs it delivers its events and carries out its actions.
import ./circle { Id }

// Tells a node's requests apart. `life` differs each time that an identifier is started, so that a
// reply to a node that crashed means nothing to its replacement.
pub data Serial { life: Int, count: Int }

pub type Request =
  | probe  // Asks for a peer's neighbors, and offers to be its predecessor.

pub type Reply = | neighbors(predecessor: Id?, successors: List<Id>)

pub type Message = request(Serial, Request) | reply(Serial, Reply)

pub type Timer = round | reply_due(Serial)

pub type Event = message(from: Id, Message) | timer(Timer)

pub type Action = send(to: Id, Message) | set_timer(after: Duration, Timer)
