// How one event can change an outbox, for the proofs that follow a request across the network.
part of outbox

pub spec fn Outbox.has_issued(self, serial: Serial) -> Bool {
  serial.life == @life and serial.count <= @count
}

// How many of these actions set a timer for that request.
pub spec fn timer_count(actions: [Action], serial: Serial) -> Int {
  actions.count(action => action is :set_timer(_, :reply_due(due)) and due == serial)
}

// Whether the outbox can have come from `before` by new requests, and by the reply, the resend or
// the farewell that `event` calls for.
pub spec fn Outbox.follows(self, before: Outbox, event: Event?) -> Bool {
  opaque

  @life == before.life
    and (@is_parting == before.is_parting or event is some(:say_farewell))
    and @count >= before.count
    and (every action in before.actions { @actions.has(action) })
    and (every action in @actions { before.actions.has(action) or is_invited(action, event) })
    and (every serial: Serial {
      timer_count(@actions, serial)
        <= timer_count(before.actions, serial) + Int(@may_send(before, event, serial))
    })
    and every serial, request in @pending { @accounts_for(before, event, serial, request) }
}

// If the action is a reply, it goes to whoever just asked.
spec fn is_invited(action: Action, event: Event?) -> Bool {
  if action is :send(to, :reply(serial, _)) {
    event is some(:message(from, :request(asked, _))) and from == to and asked == serial
  }
}

pub spec fn is_due(event: Event?, serial: Serial) -> Bool {
  event is some(:timer(:reply_due(due))) and due == serial
}

spec fn Outbox.may_send(self, before: Outbox, event: Event?, serial: Serial) -> Bool {
  @has_issued(serial) and (is_due(event, serial) or not before.has_issued(serial))
}

// A request counts a send only when there's been one.
spec fn Outbox.accounts_for(
  self,
  before: Outbox,
  event: Event?,
  serial: Serial,
  request: Pending,
) -> Bool {
  was_sent = @actions.has(:send(request.to, :request(serial, request.request)))
  earlier = before.pending.get(serial)
    else return not before.has_issued(serial) and request.sends == 1 and was_sent

  request.to == earlier.to
    and request.request == earlier.request
    and if is_due(event, serial) {
      request.sends == earlier.sends + 1 and was_sent
    } else {
      request.sends == earlier.sends
    }
}

pub proof fn follows_itself(outbox: Outbox) {
  about outbox.follows(outbox, none)
  claim outbox.follows(outbox, none)
}

pub proof fn follows_in_turn(first: Outbox, second: Outbox, third: Outbox, event: Event?) {
  about second.follows(first, event), third.follows(second, none)
  claim if second.follows(first, event) and third.follows(second, none) {
    third.follows(first, event)
  }
}
