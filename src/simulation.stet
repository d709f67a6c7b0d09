// Runs nodes on the simulated network, in simulated time. Unlike them, it knows who is alive, but
// it never tells them.
part simulation_calm, simulation_serials, simulation_truth

import ./circle { Id }
import ./ledger { Ledger }
import ./network { Delay, Network }
import ./node { Node, Settings }
import ./outbox { patience, resend_after, timer_count }
import ./protocol { Action, Ending, Event, Message, Note, Order, Serial, Ticket, Timer }
import ./routing { is_next, is_owner, owner_among }
import ./truth { Ownership, Truth }

// A Duration stops growing at about 36,000 years, and timers would stop with it.
pub const end_of_time = 24h * 365 * 10_000

// With no longer delays than this, a live peer's reply always comes in time.
pub const longest_calm_delay = patience / 2 - 1ms

type Occurrence = delivery(from: Id, Message) | alarm(life: Int, Timer) | crash(life: Int)

// `order` makes things that are due together happen in the order that they were scheduled.
data Scheduled { at: Duration, order: Int, node: Id, occurrence: Occurrence }

fn is_earlier(a: Scheduled, b: Scheduled) -> Bool { (a.at, a.order) < (b.at, b.order) }

data Process { life: Int, node: Node }

// What a node said about a lookup, and how long after the lookup began.
pub data Step { after: Duration, node: Id, note: Note }

// How a lookup, an order or a leave has ended. It's none if the node that asked crashed first.
pub type UnlessCrashed<T> = T?

pub type Outcome = found(owner: Id, hops: Int) | gave_up

pub data Trace {
  steps: List<Step>,
  outcome: UnlessCrashed<Outcome>,
  took: Duration,
  // Whether the same nodes ran all through the lookup, each with its right successor.
  ring_held: ProofOnly<Bool> = proof_only(false),
}

pub type Departure = left(entries: Size) | stayed(heirs: Size)

// The lookup or the order that's being followed.
data Watch { ticket: Ticket, began: Duration, steps: List<Step> = [], conclusion: Note? = none }

fn Watch.outcome(self) -> UnlessCrashed<Outcome> {
  match try @conclusion {
    :found(owner, hops) => :found(owner, hops)
    :gave_up => :gave_up
    else => panic("only an order ends in any other way")
  }
}

fn Watch.ending(self) -> UnlessCrashed<Ending> {
  :ended(ending) = try @conclusion else panic("only a lookup ends in any other way")
  ending
}

pub type Simulation {
  pub readonly settings: Settings,
  pub readonly now: Duration = 0s,
  pub network: Network,
  pub ledger: Ledger = Ledger.new(),
  running: Map<Id, Process> = Map(),
  pub readonly departed: Set<Id> = Set(),  // Those that have left, and haven't started again.
  lives: Int = 0,
  agenda: Heap<Scheduled> = Heap(),
  pub readonly scheduled_count: Int = 0,
  tickets: Ticket = 0,
  watch: Watch? = none,
}
  claim every id, process in @running {
    process.node.id() == id
      and process.node.outbox.life == process.life
      and process.life <= @lives
      and process.node.outbox.actions.is_empty()
  }

  // Nothing that's on its way can be taken for the reply to a later request, even by a node that
  // has crashed and joined again. And no request has two timers, to run it out early.
  claim every each in @agenda.items() {
    if each.request() is some((id, serial)) { is_spent(@running, @lives, id, serial) }
  }

  claim every id: Id {
    every serial: Serial { alarm_count(@agenda.items(), id, serial) <= 1 }
  }

  // Things happen in the order of their times, so the clock never runs backward.
  claim is_heap(@agenda.items(), is_earlier)
  claim every each in @agenda.items() { each.at >= @now }

  // A new ticket is really new, so no stray answer can be taken for its lookup's.
  claim every _, process in @running { process.node.agrees_with(Truth { latest: @tickets }) }
  claim every each in @agenda.items() { each.occurrence.agrees_with(Truth { latest: @tickets }) }

pub fn Simulation.new(settings: Settings, seed: u64) -> Simulation {
  Simulation { settings, network: Network.new(seed) }
}

pub fn Simulation.is_running(self, id: Id) -> Bool { @running.has(id) }

// The running nodes, in ascending order.
pub fn Simulation.live_ids(self) -> List<Id> {
  claim every id: Id { result.has(id) == @is_running(id) }

  @running.keys().sorted()
}

// The running nodes, in any order.
pub spec fn Simulation.live(self) -> [Id] {
  claim every id: Id { result.has(id) == @is_running(id) }

  @running.keys()
}

// Whether each running node's first successor is the next running node.
pub spec fn Simulation.is_one_ring(self) -> Bool {
  every id in @live() {
    @node(id).successors.next() is some(next) and is_next(@live(), id, next)
  }
}

// Whether there's no loss, no cut, and no delay of 600ms or more.
pub spec fn Simulation.is_calm(self) -> Bool { @network.delivers_within(longest_calm_delay) }

// Whether the network is calm, every successor is right, and nothing but a crash is to come that
// could change one.
pub spec fn Simulation.is_secure(self) -> Bool { @is_secure_with(@agenda.items()) }

pub spec fn Simulation.is_steady(self) -> Bool {
  not @has_farewell_ahead()
    and every id in @live() { @node(id).is_steady(@network.delay.longest * 2) }
}

pub spec fn Simulation.has_crash_ahead(self) -> Bool {
  any each in @agenda.items() { each.occurrence is :crash(_) }
}

// What the passing of time has to keep. Nodes go only by crashes that were scheduled, and until one
// does, a secure ring stays secure.
pub spec fn Simulation.keeps_promise_of(self, before: Simulation) -> Bool {
  opaque

  if @now < before.now { return false }
  if @running.size < before.running.size { return before.has_crash_ahead() }
  @live() == before.live()
    and (before.has_crash_ahead() or not @has_crash_ahead())
    and if before.is_secure() and @now <= end_of_time { @is_secure() }
}

pub fn Simulation.node(self, id: Id) -> read Node {
  require @is_running(id)

  @running[id].node
}

pub fn Simulation.has_farewell_ahead(self) -> Bool {
  @agenda.unordered().any(each => each.occurrence is :delivery(_, :request(_, :farewell(_))))
}

// The nodes that would move on at a farewell that's on its way, if it came now.
pub fn Simulation.due_to_move_on(self) -> List<Id> {
  claim if @is_secure() { result.is_empty() }

  @agenda.unordered().filter_map(each => {
    :delivery(from, :request(serial, :farewell(_))) = each.occurrence else return none
    node = (try @running.get(each.node)).node
    if node.moves_on_at_farewell(from, serial) { each.node } else { none }
  })
}

// Starts a node, which remembers nothing of any that had its identifier before.
pub fn Simulation.start(edit self, id: Id, contact: Id?) {
  require not @is_running(id), @settings.circle.has(id)

  @lives += 1
  @departed.swap_remove(id)
  var node = Node.new(@settings, id, @lives, contact)
  actions = node.take_actions()
  @running[id] = Process { life: @lives, node }
  @carry_out(id, actions)
}

// The node says no goodbye, though what it has already sent may still arrive.
pub fn Simulation.crash(edit self, id: Id) {
  require @is_running(id)

  @running.swap_remove(id)
}

pub fn Simulation.crash_later(edit self, id: Id, after: Duration) {
  require @is_running(id), after >= 0s

  @schedule(after, id, :crash(@running[id].life))
}

pub fn Simulation.wait(edit self, length: Duration) {
  require length >= 0s
  claim @keeps_promise_of(old self)

  until = @now + length
  while @run_next_by(until) is not none {
    invariant @keeps_promise_of(old self) and @now <= max(until, old @now)
  }

  @now = until
}

// Lets the next thing happen, unless it's due after `until`, and returns the node that it was for.
pub fn Simulation.run_next_by(edit self, until: Duration) -> Id? {
  claim @keeps_promise_of(old self) and @now <= max(until, old @now)

  next = try @agenda.peek()
  if next.at > until { return none }
  id = next.node
  @run_next()
  id
}

// A copy with no trouble to come: nothing is lost, cut off or crashes, and each new message takes
// `delay`. Those that are on their way arrive as they would have.
pub fn Simulation.at_peace(self, delay: Duration) -> Simulation {
  claim result.now == @now and result.live() == @live() and not result.has_crash_ahead()
  claim if @is_secure() and delay == @network.delay.longest { result.is_secure() }

  var future = Simulation { ..self, network: Network.new(0) }
  future.network.delay = Delay { shortest: delay, longest: delay }
  future.agenda.retain(each => each.occurrence is not :crash(_), is_earlier)
  proof needs_only_messages(self, future.agenda.items())
  future
}

// Runs everything until the lookup has ended, one way or another.
pub fn Simulation.look_up(edit self, origin: Id, key: Id) -> Trace {
  require @is_running(origin), @settings.circle.has(key)

  // Whatever is lost, late, duplicated or left over from earlier, the owner is the right one.
  claim if result.ring_held and result.outcome is some(:found(owner, _)) {
    is_owner((old self).live(), key, owner)
  }

  claim @keeps_promise_of(old self)
  claim if (old self).is_secure() and @live() == (old self).live() and @now <= end_of_time {
    result.ring_held
  }

  spec live = @live()
  spec var ring_held = @is_one_ring()
  @tickets += 1
  @watch = Watch { ticket: @tickets, began: @now }
  spec truth = Truth {
    latest: @tickets,
    ownership: Ownership { key, owner: owner_among(live, key) },
  }

  prove @agrees_with(truth)
  proof one_ring_is_reliable(self, truth)
  prove @has_taken(@agenda.items(), origin, :look_up(key, @tickets))
  prove if (old self).is_secure() { @is_secure() }
  @deliver(origin, :look_up(key, @tickets))
  while @is_running(origin) and @watch?.conclusion is none {
    invariant @watch?.ticket == truth.latest
    invariant @keeps_promise_of(old self)
    invariant if (old self).is_secure() and @live() == live and @now <= end_of_time { ring_held }
    invariant if ring_held { @agrees_with(truth) }

    spec ring_held = ring_held and @live() == live and @is_one_ring()
    proof one_ring_is_reliable(self, truth)
    @run_next_and_due_crashes()
    spec ring_held = ring_held and @live() == live
  }

  watch = @end_watch()
  Trace {
    outcome: watch.outcome(),
    steps: watch.steps,
    took: @now - watch.began,
    ring_held: proof_only(ring_held),
  }
}

// Has `origin` take the order to `owner`, and runs everything until that has ended.
pub fn Simulation.order(edit self, origin: Id, owner: Id, order: Order) -> UnlessCrashed<Ending> {
  require @is_running(origin)
  claim @keeps_promise_of(old self)

  @tickets += 1
  @watch = Watch { ticket: @tickets, began: @now }
  @deliver(origin, :order(owner, order, @tickets))
  while @is_running(origin) and @watch?.conclusion is none {
    invariant @keeps_promise_of(old self)

    @run_next_and_due_crashes()
  }

  @end_watch().ending()
}

fn Simulation.end_watch(edit self) -> Watch {
  @watch.take() else panic("only the function that begins a watch ends it")
}

// Runs everything until the node has left, or can't.
pub fn Simulation.leave(edit self, id: Id) -> UnlessCrashed<Departure> {
  require @is_running(id)

  // A leave that fails upsets nothing.
  claim if result is some(:stayed(_)) { @keeps_promise_of(old self) and @is_running(id) }
  claim if result is not some(:stayed(_)) { not @is_running(id) }

  entries = @node(id).directory.store.entries.size
  @deliver(id, :bequeath)
  while @is_running(id) and @node(id).directory.leave is :bequeathing(_) {
    invariant @keeps_promise_of(old self)

    @run_next_and_due_crashes()
  }

  if not @is_running(id) { return none }
  if @node(id).directory.leave is :failed(heirs) { return :stayed(heirs) }

  @deliver(id, :say_farewell)
  while @is_running(id) and @node(id).is_saying_farewell() { @run_next_and_due_crashes() }
  if not @is_running(id) { return none }
  @running.swap_remove(id)
  @departed.add(id)
  :left(entries)
}

fn Simulation.record(edit self, node: Id, ticket: Ticket, note: Note) {
  claim every truth: Truth {
    if (old self).agrees_with(truth) and truth.allows_action(:note(ticket, note)) {
      @agrees_with(truth)
    }
  }

  // Stray copies of earlier lookups may still be about.
  if edit @watch is some(watch) and watch.ticket == ticket {
    watch.steps.push(Step { after: @now - watch.began, node, note })
    if note.is_conclusion() { watch.conclusion = note }
  }
}

fn Simulation.schedule(edit self, after: Duration, node: Id, take occurrence: Occurrence) {
  proved require after >= 0s
  proved require @may_schedule(Scheduled { at: @now + after, order: 0, node, occurrence })
  proved require occurrence.agrees_with(Truth { latest: @tickets })
  claim is_permutation(
    @agenda.items(),
    (old @agenda).items()
      + [Scheduled { at: @now + after, order: @scheduled_count, node, occurrence: old occurrence }],
  )
  claim every serial: Serial {
    every id: Id {
      alarm_count(@agenda.items(), id, serial)
        == alarm_count((old @agenda).items(), id, serial)
          + Int(id == node and old occurrence is :alarm(_, :reply_due(due)) and due == serial)
    }
  }

  claim every truth: Truth {
    if (old self).agrees_with(truth) and (old occurrence).agrees_with(truth) { @agrees_with(truth) }
  }

  @scheduled_count += 1
  @agenda.push(
    Scheduled { at: @now + after, order: @scheduled_count, node, occurrence },
    is_earlier,
  )
}

// A command may end after any call of this. So if the next thing is a crash, it goes on until all
// the others that are due have happened too.
fn Simulation.run_next_and_due_crashes(edit self) {
  claim @keeps_promise_of(old self)
  claim @tickets == old @tickets and @watch?.ticket == (old @watch)?.ticket
  claim every truth: Truth {
    if (old self).is_reliable(truth) and @live() == (old self).live() { @agrees_with(truth) }
  }

  running = @running.size
  @run_next()
  if @running.size == running { return }
  while @has_crash_due() {
    invariant @keeps_promise_of(old self) and @running.size < running

    @run_next()
  }
}

fn Simulation.has_crash_due(self) -> Bool {
  @agenda.unordered().any(each => {
    each.at == @now and each.occurrence is :crash(life) and @running.get(each.node)?.life == life
  })
}

// Lets just the next thing on the agenda happen.
fn Simulation.run_next(edit self) {
  claim @now == (old @agenda).peek()?.at
  claim @keeps_promise_of(old self)
  claim @tickets == old @tickets and @watch?.ticket == (old @watch)?.ticket
  claim every truth: Truth {
    if (old self).is_reliable(truth) { @agrees_with(truth) }
  }

  next = @agenda.pop(is_earlier) else panic("this is only called when something is scheduled")
  @now = next.at
  prove if @has_crash_ahead() { (old self).has_crash_ahead() }
  proof needs_only_messages(old self, @agenda.items())
  prove every each in @agenda.items() { (old @agenda).items().has(each) }
  current_life = @running.get(next.node)?.life else return
  match take next.occurrence {
    :delivery(from, message) => @deliver(next.node, :message(from, message))
    :alarm(life, timer) => if life == current_life { @deliver(next.node, :timer(timer)) }
    :crash(life) => if life == current_life { @crash(next.node) }
  }
}

fn Simulation.deliver(edit self, id: Id, event: Event) {
  proved require @may_deliver(id, event)
  claim @now == old @now and @live() == (old self).live()
  claim if @has_crash_ahead() { (old self).has_crash_ahead() }
  claim @tickets == old @tickets and @watch?.ticket == (old @watch)?.ticket
  claim every truth: Truth {
    if (old self).is_reliable(truth) and truth.allows_event(event) { @agrees_with(truth) }
  }

  claim every agenda: List<Scheduled> {
    if (old self).has_taken(agenda, id, event)
        and (old self).is_secure_with(agenda)
        and @now <= end_of_time {
      @is_secure()
    }
  }

  @running[id].node.handle(event)
  spec handled = @running[id].node
  actions = @running[id].node.take_actions()
  @carry_out(id, actions)
  prove is_delivery(old self, id, event, handled, self)
  prove every agenda: List<Scheduled> {
    if (old self).has_taken(agenda, id, event)
        and (old self).is_secure_with(agenda)
        and @now <= end_of_time {
      @is_secure()
    }
  } by {
    stays_secure(old self, agenda, id, event, handled, self)
  }
}

fn Simulation.carry_out(edit self, id: Id, actions: [Action]) {
  proved require every action in actions { @may_carry_out(id, action) }
  proved require every serial: Serial {
    alarm_count(@agenda.items(), id, serial) + timer_count(actions, serial) <= 1
  }

  claim @tickets == old @tickets and @watch?.ticket == (old @watch)?.ticket
  claim every truth: Truth {
    if (old self).agrees_with(truth) and truth.allows_actions(actions) { @agrees_with(truth) }
  }

  claim identical(@running, old @running) and @adds_to(old self, id, actions)
  claim every action in actions { @will_deliver(id, action) }

  for at, action in actions {
    invariant @adds_to(old self, id, actions)
    invariant every done in actions[..at] { @will_deliver(id, done) }
    invariant every serial: Serial {
      alarm_count(@agenda.items(), id, serial) + timer_count(actions[at..], serial) <= 1
    }

    match action {
      :send(to, message) => for copies, delay in @network.transmit(id, to) {
        invariant @adds_to(old self, id, actions)
        invariant every done in actions[..at] { @will_deliver(id, done) }
        invariant copies == 0 or @will_deliver(id, action)

        @schedule(delay, to, :delivery(id, message))
      }
      :set_timer(after, timer) => @schedule(after, id, :alarm(@running[id].life, timer))
      :note(ticket, note) => @record(id, ticket, note)
      :took(entry) => @ledger.on_taken(entry)
    }
  }
}
