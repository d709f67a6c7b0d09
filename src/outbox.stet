// Everything that a node sends. The network loses messages, so a request is sent again and again
// until its reply comes, or the peer is given up as silent.
part outbox_changes

import ./circle { Id, is_between }
import ./protocol { Action, Event, Farewell, Note, Reply, Request, Serial, Ticket, Timer }
import ./store { Entry }

pub const max_sends = 6
pub const resend_after = 200ms

// How long a peer has to reply.
pub const patience = resend_after * max_sends

pub type Sends = Int where 1 <= it <= max_sends

// A request that has had no reply yet.
pub data Pending {
  to: Id,
  request: Request,
  passed_over: List<Id> = [],  // The peers that ignored the same request before this one.
  sends: Sends = 1,
}

// How long the peer will have left to reply, when the request is next due to be sent again.
pub fn Pending.time_left(self) -> Duration { resend_after * (max_sends - @sends) }

// If the request hands a lookup on, it's to a peer on the way from `node` to the key.
pub spec fn is_onward(node: Id, to: Id, request: Request) -> Bool {
  if request is :forward(lookup) { node != lookup.key and is_between(node, to, lookup.key) }
}

pub type Outbox {
  pub readonly node: Id,
  pub readonly life: Int,
  pub readonly count: Int = 0,
  pub readonly pending: Map<Serial, Pending> = Map(),
  pub readonly actions: List<Action> = [],
  pub readonly is_parting: Bool = false,            // Whether the node has said farewell.
  taken: ProofOnly<List<Action>> = proof_only([]),  // All that `take_actions` has returned.
}
  // A node waits only for replies to what it has really sent, in this life.
  claim every serial, each in @pending {
    @has_issued(serial) and (@taken + @actions).has(:send(each.to, :request(serial, each.request)))
  }

  claim every action in @actions {
    if action is :set_timer(after, timer) { @may_set(after, timer) }
  }

  claim every _, each in @pending { is_onward(@node, each.to, each.request) }
  claim every action in @actions {
    if action is :send(to, :request(serial, request)) {
      @has_issued(serial) and is_onward(@node, to, request)
    }
  }

  // Only a node that's leaving says farewell.
  claim @is_parting or every _, each in @pending { each.request is not :farewell(_) }
  claim @is_parting
    or every action in @actions { action is not :send(_, :request(_, :farewell(_))) }

pub fn Outbox.new(node: Id, life: Int) -> Outbox { Outbox { node, life } }

pub fn Outbox.take_actions(edit self) -> List<Action> {
  claim @taken == old @taken + result

  @taken = proof_only(@taken + @actions)
  replace(edit @actions, [])
}

pub fn Outbox.note(edit self, ticket: Ticket, note: Note) {
  claim @follows(old self, none)

  @actions.push(:note(ticket, note))
}

pub fn Outbox.took(edit self, take entry: Entry) {
  claim @follows(old self, none)

  @actions.push(:took(entry))
}

pub fn Outbox.new_serial(edit self) -> Serial {
  claim @follows(old self, none)

  @count += 1
  @last_serial()
}

pub fn Outbox.last_serial(self) -> Serial { Serial { life: @life, count: @count } }

pub spec fn Outbox.may_set(self, after: Duration, timer: Timer) -> Bool {
  if timer is :reply_due(serial) {
    after == resend_after and @has_issued(serial)
  } else {
    after >= 0s
  }
}

pub fn Outbox.set_timer(edit self, after: Duration, timer: Timer) {
  proved require @may_set(after, timer)
  claim if timer is not :reply_due(_) { @follows(old self, none) }

  @actions.push(:set_timer(after, timer))
}

pub fn Outbox.reply(edit self, to: Id, serial: Serial, take reply: Reply) {
  claim every request: Request {
    @follows(old self, Event.message(to, :request(serial, request)))
  }

  @actions.push(:send(to, :reply(serial, reply)))
}

pub fn Outbox.request(edit self, to: Id, take request: Request, take passed_over: List<Id> = []) {
  proved require is_onward(@node, to, request), @is_parting or request is not :farewell(_)
  claim @follows(old self, none)

  serial = @new_serial()
  @send(serial, Pending { to, request, passed_over })
}

pub fn Outbox.say_farewell(edit self, peers: [Id], farewell: Farewell) {
  claim @follows(old self, Event.say_farewell)

  @is_parting = true
  for peer in peers { @request(peer, :farewell(farewell)) }
}

// Any answer to the probe is then ignored.
pub fn Outbox.withdraw_probe(edit self, peer: Id) {
  claim @follows(old self, none)

  @pending.retain((_, each) => each.to != peer or each.request is not :probe)
}

fn Outbox.send(edit self, serial: Serial, take pending: Pending) {
  proved require is_onward(@node, pending.to, pending.request), @has_issued(serial)
  proved require @is_parting or pending.request is not :farewell(_)

  @actions.push(:send(pending.to, :request(serial, pending.request)))
  @set_timer(resend_after, :reply_due(serial))
  @pending[serial] = pending
}

// Whether this is the serial of a probe that was sent to `peer`, and has had no answer yet.
pub spec fn Outbox.is_probing(self, peer: Id, serial: Serial) -> Bool {
  @pending.get(serial) is some(pending) and pending.to == peer and pending.request is :probe
}

// Returns what was asked, or none for a reply that's a duplicate, too late, or to something that
// was never asked.
pub fn Outbox.accept_reply(edit self, from: Id, serial: Serial, reply: Reply) -> Request? {
  claim @follows(old self, none)

  pending = try @pending.get(serial)
  if pending.to != from or not reply.fits(pending.request) { return none }
  @pending.swap_remove(serial)?.request
}

// Sends the request again if it's still unanswered, or returns it once it's time to give up.
pub fn Outbox.on_reply_due(edit self, serial: Serial) -> Pending? {
  claim @follows(old self, Event.timer(:reply_due(serial)))

  pending = try @pending.swap_remove(serial)
  if pending.sends >= max_sends { return pending }
  @send(serial, Pending { ..pending, sends: pending.sends + 1 })
  none
}
