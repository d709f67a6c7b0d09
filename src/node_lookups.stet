// A node's part in lookups: starting them, handing them on and answering them.
part of node

// A lookup can vanish with a node that crashes, so its origin tries again, and waits twice as long
// each time. An answer to any of the attempts will do.
const max_attempts = 4
const first_patience = 5s

// No wait is long enough for every route. So a lookup reports to its origin once in this many
// offers, and the origin repeats its last wait for as long as it gets such reports.
const offers_per_report = 30

// If peers reply in time, an offer takes no longer than a request may, and nor does a report. So a
// lookup that's on its way is heard from during each last wait.
claim outbox.patience * (offers_per_report + 1) < first_patience * (1 << (max_attempts - 1))

// A user's lookup that has had no answer yet.
data Asked {
  key: Id,
  attempt: Int = 1,
  patience: Duration = first_patience,
  has_progressed: Bool = false,  // Whether there's been a report during this wait.
} where patience > 0s

// The lookups that were taken lately. Without this, each lost reply would make another copy of a
// lookup, and they'd multiply at every hop.
type Seen { rounds_left: Map<(Id, Serial), Int> = Map() }

// This has to outlast the resending of a request.
const rounds_seen = 3

// Returns false if it was there already.
fn Seen.add(edit self, lookup: Lookup) -> Bool {
  @rounds_left.put((lookup.origin, lookup.serial), rounds_seen) is none
}

fn Seen.age(edit self) {
  for _, edit left in @rounds_left { left -= 1 }
  @rounds_left.retain((_, left) => left > 0)
}

fn Node.attempt(edit self, ticket: Ticket, asked: Asked) {
  claim @only_asks(old self)
  claim every truth: Truth {
    if (old self).is_reliable(truth) and truth.allows_key(ticket, asked.key) { @agrees_with(truth) }
  }

  @await_answer(ticket, asked)
  lookup = @new_lookup(asked.key, :user(ticket))
  @route(lookup, [])
}

fn Node.await_answer(edit self, ticket: Ticket, asked: Asked) {
  @asked[ticket] = Asked { ..asked, has_progressed: false }
  @outbox.set_timer(asked.patience, :answer_due(ticket))
}

// If this lookup is lost, the shortcut just waits for its next turn.
fn Node.refresh_shortcut(edit self) {
  power = @shortcuts.take_due()
  lookup = @new_lookup(@shortcuts.target(power), :shortcut(power))
  @route(lookup, [])
}

// The lookup ends at the node that `guide`'s ring has before this one. That node names a successor
// for this one, and hears of it by doing so.
fn Node.find_place(edit self, guide: Id) {
  lookup = @new_lookup(@id(), :place)
  @outbox.request(guide, :begin(lookup))
}

fn Node.new_lookup(edit self, key: Id, purpose: Purpose) -> Lookup {
  Lookup { origin: @id(), serial: @outbox.new_serial(), key, purpose }
}

fn Node.on_answer_due(edit self, ticket: Ticket) {
  claim @is_sound_routing(old self)

  asked = @asked.swap_remove(ticket) else return
  if asked.attempt < max_attempts {
    @outbox.note(ticket, :retried(asked.attempt + 1))
    @attempt(ticket, Asked { ..asked, attempt: asked.attempt + 1, patience: asked.patience * 2 })
  } else if asked.has_progressed {
    @outbox.note(ticket, :kept_waiting)
    @await_answer(ticket, asked)
  } else {
    @outbox.note(ticket, :gave_up)
  }
}

fn Node.on_progress(edit self, ticket: Ticket) {
  if edit @asked.get(ticket) is some(asked) { asked.has_progressed = true }
}

// Answers a lookup or hands it on. If the node is stuck, it leaves the origin to try again.
fn Node.route(edit self, lookup: Lookup, passed_over: [Id]) {
  claim @only_asks(old self)

  // The node before the key does answer, and to the node that asked.
  claim if @successors.standing is :linked
      and lookup.origin != @id()
      and is_up_to(@id(), lookup.key, @successors.list[0]) {
    @outbox.actions.has(
      :send(lookup.origin, :request(@outbox.last_serial(), :answer(lookup, @successors.list[0])))
    )
  }

  claim every truth: Truth {
    if (old self).is_reliable(truth) and truth.allows_lookup(lookup) { @agrees_with(truth) }
  }

  decision = decide(@successors, @shortcuts.by_power, lookup.key, passed_over)
  @note(lookup, :decided(decision))
  prove every truth: Truth {
    if (old self).is_reliable(truth) and truth.allows_lookup(lookup) {
      @agrees_with(truth)
        and if decision.owner(@id()) is some(owner) { truth.allows_request(:answer(lookup, owner)) }
    }
  }

  if decision is :forward(to, _) {
    offered = Lookup { ..lookup, offers: lookup.offers + 1 }
    @outbox.request(to, :forward(offered), passed_over)
    if offered.offers % offers_per_report == 0 { @report_progress(lookup) }
  } else if decision.owner(@id()) is some(owner) {
    if lookup.origin == @id() {
      @on_found(lookup, owner)
    } else {
      @outbox.request(lookup.origin, :answer(lookup, owner))
    }
  }
}

// Only a user's lookup has an origin that's waiting for it.
fn Node.report_progress(edit self, lookup: Lookup) {
  :user(ticket) = lookup.purpose else return
  if lookup.origin == @id() {
    @on_progress(ticket)
  } else {
    @outbox.request(lookup.origin, :progress(ticket))
  }
}

// A peer that seems silent may have taken the lookup, so trying another can make two of it. Only a
// user's lookup is worth that. If upkeep did it too, a bad network would be flooded with copies.
fn Node.on_hop_ignored(edit self, lookup: Lookup, ignored: Pending) {
  if lookup.purpose is not :user(_) { return }
  @note(lookup, :hop_ignored(ignored.to))
  @route(lookup, ignored.passed_over + [ignored.to])
}

fn Node.on_found(edit self, lookup: Lookup, owner: Id) {
  match lookup.purpose {
    :user(ticket) => if @asked.swap_remove(ticket) is not none {
      @outbox.note(ticket, :found(owner, lookup.hops))
    }
    :shortcut(power) => @shortcuts.on_found(power, owner)
    :place => @consider(owner)
    :repair => @directory.on_found(lookup.key, owner)
  }
}

fn Node.note(edit self, lookup: Lookup, note: Note) {
  if lookup.purpose is :user(ticket) { @outbox.note(ticket, note) }
}
