// Reads a script, which has one command on each line. README.md lists the commands.
import time
import ./circle { Bits, Circle, Id }
import ./network { Delay, Percent }
import ./node { Settings }
import ./store { Copies }
import ./successors { Capacity }

const default_settle_limit = 2m

pub type Command =
  | start(Id)
  | join(List<Id>, contact: Id)
  | crash(List<Id>, after: Duration?)
  | leave(Id)
  | look_up(key: Id, origin: Id)
  | put(key: Id, value: Text, origin: Id)
  | get(key: Id, origin: Id)
  | wait(Duration)
  | settle(limit: Duration)
  | check
  | show
  | entries
  | loss(Percent)
  | duplicate(Percent)
  | delay(Delay)
  | partition(List<Id>)
  | heal

pub data Line { number: Int, command: Command }
pub data Script { settings: Settings = Settings {}, lines: List<Line> = [] }

// What's wrong with a command, and the same with its place in the script.
pub data Mistake { message: Text }
pub data ScriptError { line: Int, message: Text }

table Keyword | usage: Str {
  bits        | "bits N, from 1 to 64"
  successors  | "successors N, from 1 up"
  copies      | "copies N, from 1 to one more than successors"
  start       | "start NODE"
  join        | "join NODE... via NODE"
  crash       | "crash NODE... [in TIME]"
  leave       | "leave NODE"
  lookup      | "lookup KEY from NODE"
  put         | "put KEY VALUE from NODE"
  get         | "get KEY from NODE"
  wait        | "wait TIME"
  settle      | "settle [TIME]"
  check       | "check"
  show        | "show"
  entries     | "entries"
  loss        | "loss PERCENT, from 0% to 100%"
  duplicate   | "duplicate PERCENT, from 0% to 100%"
  delay       | "delay SHORTEST LONGEST"
  partition   | "partition NODE..."
  heal        | "heal"
}

fn Keyword.misused(self) -> Mistake { Mistake { message: "expected: {@usage}" } }

pub fn parse(text: Str) -> Script {
  var script = Script {}, copies_line = 0
  for index, line in text.lines() {
    (code, _comment) = line.cut('#')
    words = code.words().list()
    if words.is_empty() { continue }
    script.add(index + 1, words[0], words[1..]) catch mistake {
      fail ScriptError { line: index + 1, message: mistake.message }
    }

    if words[0] == Keyword.copies.name { copies_line = index + 1 }
  }

  // The settings come in any order, so this has to wait until they've all been read.
  if script.settings.copies - 1 > script.settings.successor_count {
    fail ScriptError { line: copies_line, message: Keyword.copies.misused().message }
  }

  script
}

fn Script.add(edit self, number: Int, name: Str, arguments: [Str]) {
  keyword = Keyword.from_name(name) else fail Mistake { message: "\"{name}\" isn't a command" }
  if keyword is :bits | :successors | :copies {
    if not @lines.is_empty() {
      fail Mistake { message: "{name} has to come before the commands" }
    }

    @set(keyword, arguments)
  } else {
    @lines.push(Line { number, command: parse_command(@settings.circle, keyword, arguments) })
  }
}

fn Script.set(edit self, keyword: Keyword, arguments: [Str]) {
  [word] = arguments else fail keyword.misused()
  number = word.to_int() else fail keyword.misused()
  if keyword is :bits {
    @settings.circle = Circle { bits: Bits.of(number) else fail keyword.misused() }
  } else if keyword is :copies {
    @settings.copies = Copies.of(number) else fail keyword.misused()
  } else {
    @settings.successor_count = Capacity.of(number) else fail keyword.misused()
  }
}

fn parse_command(circle: Circle, keyword: Keyword, arguments: [Str]) -> Command {
  count = arguments.size
  match (keyword, arguments) {
    (:start, [id]) => :start(parse_id(circle, id))
    (:join, [_, .., "via", contact]) =>
      :join(parse_ids(circle, arguments[..count - 2]), parse_id(circle, contact))
    (:crash, [_, .., "in", after]) =>
      :crash(parse_ids(circle, arguments[..count - 2]), parse_time(after))
    (:crash, [_, ..]) => :crash(parse_ids(circle, arguments), none)
    (:leave, [id]) => :leave(parse_id(circle, id))
    (:lookup, [key, "from", origin]) => :look_up(parse_id(circle, key), parse_id(circle, origin))
    (:put, [key, value, "from", origin]) =>
      :put(parse_id(circle, key), value, parse_id(circle, origin))
    (:get, [key, "from", origin]) => :get(parse_id(circle, key), parse_id(circle, origin))
    (:wait, [length]) => :wait(parse_time(length))
    (:settle, []) => :settle(default_settle_limit)
    (:settle, [limit]) => :settle(parse_time(limit))
    (:check, []) => :check
    (:show, []) => :show
    (:entries, []) => :entries
    (:loss, [chance]) => :loss(parse_percent(chance) else fail keyword.misused())
    (:duplicate, [chance]) => :duplicate(parse_percent(chance) else fail keyword.misused())
    (:delay, [shortest, longest]) => :delay(parse_delay(shortest, longest))
    (:partition, [_, ..]) => :partition(parse_ids(circle, arguments))
    (:heal, []) => :heal
    else => fail keyword.misused()
  }
}

fn parse_id(circle: Circle, word: Str) -> Id {
  if word.to_u64() is some(id) and circle.has(id) { return id }
  fail Mistake { message: "\"{word}\" isn't an identifier from 0 to {circle.last()}" }
}

fn parse_ids(circle: Circle, words: [Str]) -> List<Id> {
  var ids = Set<Id>()
  for word in words {
    if not ids.add(parse_id(circle, word)) { fail Mistake { message: "{word} is listed twice" } }
  }

  ids.keys()
}

fn parse_time(word: Str) -> Duration {
  if time.parse_duration(word) is some(length) and length >= 0s and length.micros() % 1000 == 0 {
    return length
  }

  fail Mistake { message: "\"{word}\" isn't a time in whole milliseconds, such as 250ms, 5s or 2m" }
}

fn parse_percent(word: Str) -> Percent? { Percent.of(try word.trim_suffix("%").to_int()) }

fn parse_delay(first: Str, second: Str) -> Delay {
  shortest = parse_time(first)
  longest = parse_time(second)
  if shortest > longest {
    fail Mistake { message: "the shortest delay has to come first" }
  }

  Delay { shortest, longest }
}
