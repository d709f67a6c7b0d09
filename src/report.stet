// Puts lookups, entries and the state of the ring into words. Every whole line ends with a newline.
import unicode
import ./audit { Gap }
import ./census { Placement }
import ./circle { Circle, Id }
import ./health { Health }
import ./node { Node }
import ./protocol { Ending }
import ./routing { Decision, Pointer }
import ./simulation { Departure, Outcome, Step, Trace, UnlessCrashed }
import ./store { Copies, Entry }

const origin_crashed = "FAILED: the node that asked has crashed"

pub fn id_list(ids: [Id]) -> Text { ids.map(id => "{id}").join(" ") }

// `owner` is the true owner at the lookup's end, if anyone is still alive. `began` is how long
// the command had been running when the lookup began.
pub fn lookup(circle: Circle, key: Id, trace: Trace, owner: Id?, began: Duration = 0s) -> Text {
  var text = ""
  for step in trace.steps {
    if explain(circle, key, step) is some(words) { text.add(timed(began + step.after, words)) }
  }

  text + timed(began + trace.took, verdict(trace.outcome, owner))
}

pub fn timed(after: Duration, words: Str) -> Text {
  stamp = "+{after.ms()}ms"
  "  {stamp.pad_start(8)}  {words}\n"
}

fn explain(circle: Circle, key: Id, step: Step) -> Text? {
  match step.note {
    :decided(decision) => explain_decision(circle, key, step.node, decision)
    :hop_ignored(peer) => "{step.node} hears nothing from {peer}, and looks for another way"
    :answer_ignored(origin) => "{step.node} hears nothing from {origin} about its answer"
    :retried(attempt) => "{step.node} has had no answer, and begins attempt {attempt}"
    :kept_waiting => "{step.node} has heard that the lookup is still on its way, and waits on"
    :found(_, _) | :gave_up | :ended(_) => none  // The verdict tells these.
  }
}

fn explain_decision(circle: Circle, key: Id, node: Id, decision: Decision) -> Text {
  match decision {
    :own_id => "{node} names itself, as the key is its own identifier"
    :alone => "{node} names itself, as it's in touch with no other node"
    :successor_owns(owner) => "{node} names its successor {owner}, as {key} is in ({node}, {owner}]"
    :forward(to, pointer) => {
      distances = "{circle.distance(node, key)} -> {circle.distance(to, key)}"
      "{node} -> {to} by {pointer_name(pointer)}, distance to the key {distances}"
    }
    :stuck => "{node} is stuck, as it has no answering peer to name or to ask"
  }
}

fn pointer_name(pointer: Pointer) -> Text {
  match pointer {
    :successor(position) => "successor #{position + 1}"
    :shortcut(power) => "shortcut +{u64(1) << power}"
  }
}

fn verdict(outcome: UnlessCrashed<Outcome>, true_owner: Id?) -> Text {
  ended = outcome else return origin_crashed
  match ended {
    :found(owner, hops) => {
      expected = true_owner else panic("the node that got the answer is alive")
      judgment = if owner == expected {
        "right"
      } else {
        "WRONG, the first live node is {expected}"
      }

      "owner {owner} after {hops.with_noun("hop", "hops")}: {judgment}"
    }
    :gave_up => "FAILED: no attempt got an answer"
  }
}

// The last line of a put or a get.
pub fn order(owner: Id, ending: UnlessCrashed<Ending>, latest: Entry?) -> Text {
  ended = ending else return origin_crashed
  match ended {
    :stored(holders) => "stored on {id_list(holders)}"
    :fetched(value) => "{owner} has {value else "no entry"}: {judge_value(value, latest)}"
    :owner_silent => "FAILED: no owner answered"
  }
}

fn judge_value(value: Text?, latest: Entry?) -> Text {
  if value == latest?.value { return "right" }
  expected = latest else panic("a value that a node has was taken")
  "WRONG, the latest is {expected.value}"
}

pub fn silent_owner(origin: Id, owner: Id) -> Text {
  "{origin} hears nothing from {owner}, and looks the key up again"
}

// The last line of a leave.
pub fn departure(node: Id, outcome: UnlessCrashed<Departure>, copies: Copies) -> Text {
  ended = outcome else return origin_crashed
  match ended {
    :left(0) => "{node} has left"
    :left(entries) => "{node} has left, handing on {entries.with_noun("entry", "entries")}"
    :stayed(heirs) => {
      needed = copies.with_noun("other node", "other nodes")
      "FAILED: {node} stays, as its entries need {needed}, and it found {heirs.with_commas()}"
    }
  }
}

pub fn placement(found: Placement) -> Text {
  on: Text = if found.is_lost() { "LOST" } else { "on {id_list(found.on)}" }
  older: Text = if found.older_on.is_empty() { "" } else { ", older on {id_list(found.older_on)}" }
  "  {found.latest.key} = {found.latest.value}, {on}{older}\n"
}

// All that a check says.
pub fn check(health: Health) -> Text {
  if health.entries_to_repair == 0 and health.entries_lost == 0 { return ring(health) }
  ring(health) + "  ENTRIES: {health.entries_to_repair} to repair, {health.entries_lost} lost\n"
}

fn ring(health: Health) -> Text {
  if health.size == 0 { return "no nodes are running\n" }
  state = if health.is_correct() { "correct" } else { "BROKEN" }
  var text = "the ring of {health.size.with_noun("node", "nodes")} is {state}{staleness(health)}\n"
  if health.rings.size > 1 {
    groups = health.rings.map(group => "({id_list(group)})").join(" ")
    text.add("  SPLIT into {health.rings.size} rings: {groups}\n")
  }

  for gap in health.gaps { text.add("  GAP: {explain_gap(gap)}\n") }
  text
}

fn staleness(health: Health) -> Text {
  var parts = List<Text>()
  if health.stale_lists > 0 {
    parts.push(health.stale_lists.with_noun("successor list", "successor lists"))
  }

  if health.stale_shortcuts > 0 {
    parts.push(health.stale_shortcuts.with_noun("shortcut", "shortcuts"))
  }

  if parts.is_empty() { "" } else { ", with {parts.join(" and ")} to repair" }
}

fn explain_gap(gap: Gap) -> Text {
  match gap {
    :joining(node) => "{node} is still joining, and has no successor"
    :dead_successor(node, successor) => "{node} points to {successor}, which has crashed"
    :departed_successor(node, successor) => "{node} points to {successor}, which has left"
    :skips(node, successor, missed) => "{node} points to {successor}, skipping {missed}"
    :about_to_drop(node, successor) =>
      "{node} is about to drop {successor}, which is its right successor"
  }
}

pub fn pointer_table(rows: [List<Text>]) -> Text {
  heading: List<Text> = ["node", "state", "predecessor", "successors", "shortcuts"]
  unicode.format_table([heading] + rows, []).lines().map(line => "  {line}\n").join("")
}

pub fn pointer_row(member: Node) -> List<Text> {
  list = member.successors.list
  state: Text = match member.successors.standing {
    :joining => "joining"
    :linked => "linked"
    :searching(asking, _, _) => "asking {asking}"
    :alone => "alone"
  }

  [
    "{member.id()}",
    state,
    id_or_dash(member.probers.predecessor),
    if list.is_empty() { "-" } else { id_list(list) },
    shortcut_list(member.shortcuts.by_power),
  ]
}

fn id_or_dash(id: Id?) -> Text {
  if id is some(known) { "{known}" } else { "-" }
}

// Leaves out each shortcut that's the same as the one before it.
fn shortcut_list(by_power: [Id?]) -> Text {
  var entries = List<Text>()
  for power, peer in by_power {
    if power == 0 or peer != by_power[power - 1] {
      entries.push("+{u64(1) << power}:{id_or_dash(peer)}")
    }
  }

  entries.join(" ")
}
