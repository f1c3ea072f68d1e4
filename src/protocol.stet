// Reads the lines that clients send. README.md describes the protocol.
import ./access { Caller }
import ./alarms { AlarmKind }
import ./cartons { Carton, Dimensions, Length, Limit, Name, Strength, Weighing, Weight }

pub type Command =
  | next(robot: Name)
  | placed(carton: Name, robot: Name)
  | reject(carton: Name, robot: Name)
  | due(List<Carton>)
  | open(space: Dimensions, limit: Limit?)
  | withdraw(carton: Name)
  | clear(carton: Name, kind: AlarmKind)
  | end
  | pause
  | resume
  | plan
  | watch

pub data Request { cell: Name, command: Command }

// Returns the token in a connection's first line.
pub fn parse_login(line: Str) -> Str? {
  ["login", token] = line.words().list() else return none
  token
}

// A robot speaks only for itself, in its own cell. Neither it nor an operator can make the other's
// requests.
pub spec fn may_make(caller: Caller, request: Request) -> Bool {
  match request.command {
    :next(name) | :placed(_, name) | :reject(_, name) =>
      caller is :robot(robot) and robot.name == name and robot.cell == request.cell
    else => caller is :operator
  }
}

// An operator names the cell after the verb, and a robot's requests are about its own cell.
pub fn parse(line: Str, caller: Caller) -> Request? {
  claim if result is some(request) { may_make(caller, request) }

  words = line.words().list()
  match caller {
    :robot(robot) => Request {
      cell: robot.cell,
      command: try parse_robot_command(words, robot.name),
    }
    :operator => {
      [verb, cell, ..] = words else return none
      Request { cell: try Name.of(cell), command: try parse_operator_command(verb, words[2..]) }
    }
  }
}

fn parse_robot_command(words: [Str], robot: Name) -> Command? {
  match words {
    ["next"] => :next(robot)
    ["placed", id] => :placed(try Name.of(id), robot)
    ["reject", id] => :reject(try Name.of(id), robot)
    else => none
  }
}

fn parse_operator_command(verb: Str, arguments: [Str]) -> Command? {
  match (verb, arguments) {
    ("due", [length, width, height, _, ..]) => {
      size = try parse_dimensions(length, width, height)
      weighing = parse_weighing(arguments[3..])
      ids = arguments[if weighing is none { 3 } else { 5 }..]
      if ids.is_empty() { return none }

      // A barcode has no `=`, so this also refuses any other use of `weight=` or `bears=`.
      var cartons = List<Carton>()
      for id in ids { cartons.push(Carton { id: try Name.of(id), size, weighing }) }
      :due(cartons)
    }
    ("open", [length, width, height]) => :open(try parse_dimensions(length, width, height), none)
    ("open", [length, width, height, word]) => {
      limit = try Limit.of(try parse_grams(word, "limit="))
      :open(try parse_dimensions(length, width, height), limit)
    }
    ("withdraw", [id]) => :withdraw(try Name.of(id))
    ("clear", [id, kind]) => :clear(try Name.of(id), try AlarmKind.from_name(kind))
    ("end", []) => :end
    ("pause", []) => :pause
    ("resume", []) => :resume
    ("plan", []) => :plan
    ("watch", []) => :watch
    else => none
  }
}

fn parse_dimensions(length: Str, width: Str, height: Str) -> Dimensions? {
  Dimensions {
    length: try parse_length(length),
    width: try parse_length(width),
    height: try parse_length(height),
  }
}

fn parse_weighing(words: [Str]) -> Weighing? {
  [weight, bears, ..] = words else return none
  Weighing {
    weight: try Weight.of(try parse_grams(weight, "weight=")),
    bears: try Strength.of(try parse_grams(bears, "bears=")),
  }
}

fn parse_grams(word: Str, label: Str) -> Int? { (try word.strip_prefix(label)).parse_digits(10) }

fn parse_length(word: Str) -> Length? { Length.of(try word.parse_digits(10)) }
