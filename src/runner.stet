// Carries out a script's commands on a simulation.
import ./census
import ./circle { Id }
import ./health
import ./members { Members }
import ./protocol { Order }
import ./report { id_list }
import ./routing { is_owner }
import ./script { Command, Mistake, Script, ScriptError }
import ./simulation { Simulation, end_of_time }

// A put or a get fails once this many of its lookups have named an owner that was silent.
const max_silences = 4

// Passes the output to `print` as it comes, and returns whether the ring ends up correct.
pub fn run<E>(script: Script, seed: u64, print: fn(Str) fails E) -> Bool uses nothing {
  // The verdict is that of a survey made after the last command.
  claim if succeeds {
    after perform returned _ { health.survey called }
  }

  claim if succeeds {
    last health.survey returned found and result == found.is_correct()
  }

  var world = Simulation.new(script.settings, seed)
  for line in script.lines {
    text = perform(edit world, line.command) catch mistake {
      fail ScriptError { line: line.number, message: mistake.message }
    }

    print(text)
  }

  // No script can end with a broken ring that hasn't been flagged.
  if script.lines.last()?.command is not some(:check | :settle(_)) { print(check(world, "end")) }

  health.survey(world).is_correct()
}

fn perform(edit world: Simulation, command: Command) -> Text {
  match command {
    :start(id) => {
      start(edit world, id, none)
      stamped(world, "start {id}\n")
    }
    :join(ids, contact) => {
      require_running(world, contact)
      for id in ids { start(edit world, id, contact) }
      stamped(world, "join {id_list(ids)} via {contact}\n")
    }
    :crash(ids, after) => crash(edit world, ids, after)
    :leave(id) => leave(edit world, id)
    :look_up(key, origin) => look_up(edit world, key, origin)
    :put(key, value, origin) => {
      heading = stamped(world, "put {key} {value} from {origin}\n")
      entry = world.ledger.stamp(key, value)
      heading + ask_owner(edit world, key, origin, :put(entry))
    }
    :get(key, origin) => {
      heading = stamped(world, "get {key} from {origin}\n")
      heading + ask_owner(edit world, key, origin, :get(key))
    }
    :wait(length) => {
      if world.now + length > end_of_time {
        fail Mistake { message: "the simulated clock ends after 10,000 years" }
      }

      world.wait(length)
      ""
    }
    :settle(limit) => settle(edit world, limit)
    :check => check(world, "check")
    :show => {
      rows = world.live_ids().map(id => report.pointer_row(world.node(id)))
      stamped(world, "show\n{report.pointer_table(rows)}")
    }
    :entries => {
      placements = census.placements(world, Members.new(world.live_ids()))
      stamped(world, "entries\n" + placements.map(found => report.placement(found)).join(""))
    }
    :loss(chance) => {
      world.network.loss = chance
      stamped(world, "loss {chance}%\n")
    }
    :duplicate(chance) => {
      world.network.duplication = chance
      stamped(world, "duplicate {chance}%\n")
    }
    :delay(range) => {
      world.network.delay = range
      stamped(world, "delay {range.shortest} {range.longest}\n")
    }
    :partition(ids) => {
      world.network.partition(ids)
      stamped(world, "partition {id_list(ids)}\n")
    }
    :heal => {
      world.network.heal()
      stamped(world, "heal\n")
    }
  }
}

fn stamped(world: Simulation, text: Str) -> Text {
  "[{world.now.seconds()}.{(world.now.ms() % 1000).zero_pad(3)}s] {text}"
}

fn require_running(world: Simulation, id: Id) {
  if not world.is_running(id) { fail Mistake { message: "node {id} isn't running" } }
}

fn start(edit world: Simulation, id: Id, contact: Id?) {
  if world.is_running(id) { fail Mistake { message: "node {id} is already running" } }
  world.start(id, contact)
}

fn crash(edit world: Simulation, ids: [Id], after: Duration?) -> Text {
  for id in ids {
    require_running(world, id)
    if after is some(delay) { world.crash_later(id, delay) } else { world.crash(id) }
  }

  timing = if after is some(delay) { " in {delay}" } else { "" }
  stamped(world, "crash {id_list(ids)}{timing}\n")
}

fn leave(edit world: Simulation, id: Id) -> Text {
  require_running(world, id)
  heading = stamped(world, "leave {id}\n")
  began = world.now
  departure = world.leave(id)
  heading + report.timed(world.now - began, report.departure(id, departure, world.settings.copies))
}

fn look_up(edit world: Simulation, key: Id, origin: Id) -> Text {
  require_running(world, origin)
  heading = stamped(world, "lookup {key} from {origin}\n")
  trace = world.look_up(origin, key)
  heading + report.lookup(world.settings.circle, key, trace, true_owner(world, key))
}

// Looks the key up from `origin`, which then takes the order to the owner that was named.
fn ask_owner(edit world: Simulation, key: Id, origin: Id, order: Order) -> Text {
  require_running(world, origin)
  began = world.now
  var text = "", silences = 0
  loop {
    elapsed = world.now - began
    trace = world.look_up(origin, key)
    text.add(report.lookup(world.settings.circle, key, trace, true_owner(world, key), elapsed))
    some(:found(owner, _)) = trace.outcome else return text

    ending = world.order(origin, owner, order)
    if ending == :owner_silent { silences += 1 }
    if ending != :owner_silent or silences == max_silences {
      words = report.order(owner, ending, world.ledger.latest.get(key))
      return text + report.timed(world.now - began, words)
    }

    text.add(report.timed(world.now - began, report.silent_owner(origin, owner)))
  }
}

fn true_owner(world: Simulation, key: Id) -> Id? {
  claim if result is some(owner) {
    is_owner(world.live(), key, owner)
  } else {
    world.live().is_empty()
  }

  members = Members.new(world.live_ids())
  prove every id in world.live() { members.ids.has(id) }
  prove every id in members.ids { world.live().has(id) }
  if members.ids.is_empty() { none } else { members.owner(key) }
}

fn settle(edit world: Simulation, limit: Duration) -> Text {
  began = world.now
  found = health.settle(edit world, limit)
  outcome = if found.is_settled() { "settled" } else { "not settled" }
  stamped(world, "{outcome} after {world.now - began}: {report.check(found)}")
}

fn check(world: Simulation, label: Str) -> Text {
  stamped(world, "{label}: {report.check(health.survey(world))}")
}
