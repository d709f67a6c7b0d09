// What proofs hold a user's lookup to, wherever a copy of it or of its answer may be. No node ever
// sees any of this.
import ./circle { Id, is_up_to }
import ./protocol { Action, Event, Lookup, Request, Ticket }
import ./successors { Successors }

pub data Ownership { key: Id, owner: Id }

// No lookup has a later ticket than `latest`. If there's an `ownership`, it has that lookup's key
// and its right answer.
pub data Truth { latest: Ticket, ownership: Ownership? = none }

pub spec fn Truth.allows_key(self, ticket: Ticket, key: Id) -> Bool {
  ticket <= @latest and if ticket == @latest and @ownership is some(right) { key == right.key }
}

pub spec fn Truth.allows_owner(self, ticket: Ticket, owner: Id) -> Bool {
  if ticket == @latest and @ownership is some(right) { owner == right.owner }
}

pub spec fn Truth.allows_lookup(self, lookup: Lookup) -> Bool {
  if lookup.purpose is :user(ticket) { @allows_key(ticket, lookup.key) }
}

pub spec fn Truth.allows_request(self, request: Request) -> Bool {
  match request {
    :probe | :progress(_) | :farewell(_) | :errand(_) => true
    :begin(lookup) | :forward(lookup) => @allows_lookup(lookup)
    :answer(lookup, owner) => if lookup.purpose is :user(ticket) {
      @allows_key(ticket, lookup.key) and @allows_owner(ticket, owner)
    }
  }
}

pub spec fn Truth.allows_event(self, event: Event) -> Bool {
  match event {
    :message(_, :request(_, request)) => @allows_request(request)
    :look_up(key, ticket) => @allows_key(ticket, key)
    :message(_, :reply(_, _)) | :timer(_) | :order(_, _, _) | :bequeath | :say_farewell => true
  }
}

pub spec fn Truth.allows_action(self, action: Action) -> Bool {
  match action {
    :send(_, :request(_, request)) => @allows_request(request)
    :note(ticket, :found(owner, _)) => ticket <= @latest and @allows_owner(ticket, owner)
    else => true
  }
}

pub spec fn Truth.allows_actions(self, actions: [Action]) -> Bool {
  every action in actions { @allows_action(action) }
}

// Whether a node with these successors would name the right owner, if it named one.
pub spec fn Truth.allows_successors(self, successors: Successors) -> Bool {
  right = @ownership else return true
  next = successors.next() else return true
  (if right.key == successors.node { right.owner == successors.node })
    and if is_up_to(successors.node, right.key, next) { right.owner == next }
}
