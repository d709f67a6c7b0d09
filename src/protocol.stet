// All that goes into a node and comes out of it. A node has no clock and no socket, so whoever
// runs it delivers its events and carries out its actions.
import ./circle { Id }
import ./routing { Decision }
import ./store { Entry }

// Tells a node's requests apart. `life` is higher each time that an identifier is started, so that
// a reply to a node that crashed means nothing to its replacement.
pub data Serial { life: Int, count: Int }

// Tells apart the lookups and orders that users ask for.
pub type Ticket = Int

pub type Purpose =
  | user(Ticket)
  | shortcut(power: Size)
  | place   // The origin is finding where it belongs, by looking up its own identifier.
  | repair  // The origin is finding where an entry that it has belongs.

// One attempt to find a key's owner. It's passed from node to node, and the one that can name the
// owner tells the origin.
pub data Lookup {
  origin: Id,
  serial: Serial,
  key: Id,
  purpose: Purpose,
  hops: Int = 0,
  offers: Int = 0,  // How many peers it's been handed to, whether they took it or not.
}

// What a user wants of a key's owner, and how that ends.
pub type Order = put(Entry) | get(key: Id)
pub type Ending = stored(on: List<Id>) | fetched(value: Text?) | owner_silent

// A message is copied each time that it's sent, so these lists are shared.
pub data Batch {
  entries: Frozen<List<Entry>>,
  holders: Frozen<List<Id>> = Frozen.of([]),  // From the owner on, as far as the sender knows them.
}

// What one node's directory asks of another's, and the reply.
pub type Errand =
  | store(handover: Int, Batch)
  | bequeath(bequest: Size, Batch)
  | fetch(key: Id, Ticket)

pub type Receipt = stored(successors: List<Id>) | fetched(value: Text?)

// What a directory wants its node to do.
pub type Chore = ask(peer: Id, Errand) | tell(Ticket, Ending) | took(Entry)

// A leaving node's neighbors, and the life that the next one is in, as far as it knows them.
pub data Farewell { previous: Id? = none, next: Id?, next_life: Int? = none }

pub type Request =
  | probe                      // Asks for a peer's neighbors, and offers to be its predecessor.
  | begin(Lookup)              // Asks a peer to look a key up, from wherever that peer is.
  | forward(Lookup)            // Hands a lookup on.
  | answer(Lookup, owner: Id)  // Tells a lookup's origin what was found.
  | progress(Ticket)           // Tells it that the lookup is still on its way.
  | farewell(Farewell)         // Tells a neighbor that the sender is leaving.
  | errand(Errand)

// Such a request, its reply and its silence never change a pointer. So a ring that's called
// correct can't be relying on one, which a later put might make needless.
pub fn Request.is_for_entries(self) -> Bool {
  match self {
    :errand(_) => true
    :begin(lookup) | :forward(lookup) | :answer(lookup, _) => lookup.purpose is :repair
    :probe | :progress(_) | :farewell(_) => false
  }
}

// Whether the node that gets this request should consider its sender as a successor.
pub fn Request.introduces_sender(self) -> Bool {
  self is not :farewell(_) and not @is_for_entries()
}

pub type Reply =
  | neighbors(life: Int, predecessor: Id?, successors: List<Id>)
  | received
  | moved_on  // The farewell was from this node's successor.
  | receipt(Receipt)

pub fn Reply.fits(self, request: Request) -> Bool {
  match self {
    :neighbors(_, _, _) => request is :probe
    :received => request is not (:probe | :errand(_))
    :moved_on => request is :farewell(_)
    :receipt(_) => request is :errand(_)
  }
}

pub type Message = request(Serial, Request) | reply(Serial, Reply)

pub type Timer = round | reply_due(Serial) | answer_due(Ticket) | predecessor_due

pub type Event =
  | message(from: Id, Message)
  | timer(Timer)
  | look_up(key: Id, Ticket)
  | order(owner: Id, Order, Ticket)
  | bequeath      // The node is to leave, and first has to find heirs for its entries.
  | say_farewell  // It has found them, and stops once its predecessor has been told.

// What a node says about its part in a user's lookup or order.
pub type Note =
  | decided(Decision)
  | hop_ignored(by: Id)
  | answer_ignored(by: Id)
  | retried(attempt: Int)
  | kept_waiting
  | found(owner: Id, hops: Int)
  | gave_up
  | ended(Ending)

pub fn Note.is_conclusion(self) -> Bool { self is :found(_, _) | :gave_up | :ended(_) }

pub type Action =
  | send(to: Id, Message)
  | set_timer(after: Duration, Timer)
  | note(Ticket, Note)
  | took(Entry)  // Says that the node now has this entry, for whoever is keeping score.
