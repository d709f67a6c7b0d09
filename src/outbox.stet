// Everything that a node sends. The network loses messages, so a request is sent again and again
// until its reply comes, or the peer is given up as silent.
import ./circle { Id }
import ./protocol { Action, Reply, Request, Serial, Timer }

pub const max_sends = 6
const resend_after = 200ms

// A request that has had no reply yet.
pub data Pending { to: Id, request: Request, sends: Int = 1 }

pub type Outbox {
  life: Int,
  count: Int = 0,
  pending: Map<Serial, Pending> = Map(),
  actions: List<Action> = [],
}

pub fn Outbox.new(life: Int) -> Outbox { Outbox { life } }

pub fn Outbox.take_actions(edit self) -> List<Action> { replace(edit @actions, []) }

pub fn Outbox.new_serial(edit self) -> Serial {
  @count += 1
  Serial { life: @life, count: @count }
}

pub fn Outbox.set_timer(edit self, after: Duration, timer: Timer) {
  @actions.push(:set_timer(after, timer))
}

pub fn Outbox.reply(edit self, to: Id, serial: Serial, take reply: Reply) {
  @actions.push(:send(to, :reply(serial, reply)))
}

pub fn Outbox.request(edit self, to: Id, take request: Request) {
  serial = @new_serial()
  @send(serial, Pending { to, request })
}

fn Outbox.send(edit self, serial: Serial, take pending: Pending) {
  @actions.push(:send(pending.to, :request(serial, pending.request)))
  @set_timer(resend_after, :reply_due(serial))
  @pending[serial] = pending
}

pub fn Outbox.is_waiting_for(self, peer: Id, serial: Serial) -> Bool {
  @pending.get(serial) is some(pending) and pending.to == peer
}

// Returns false for a reply that's a duplicate, too late, or to something that was never asked.
pub fn Outbox.accept_reply(edit self, from: Id, serial: Serial) -> Bool {
  if not @is_waiting_for(from, serial) { return false }
  @pending.swap_remove(serial)
  true
}

// Sends the request again if it's still unanswered, or returns it once it's time to give up.
pub fn Outbox.on_reply_due(edit self, serial: Serial) -> Pending? {
  pending = try @pending.swap_remove(serial)
  if pending.sends >= max_sends { return pending }
  @send(serial, Pending { ..pending, sends: pending.sends + 1 })
  none
}
