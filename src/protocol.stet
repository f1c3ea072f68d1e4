// Reads the lines that clients send. README.md describes the protocol.
import ./access { Caller }
import ./cartons { Carton, Dimensions, Length, Name }

pub type Command = due(List<Carton>)
pub data Request { cell: Name, command: Command }

// Returns the token in a connection's first line.
pub fn parse_login(line: Str) -> Str? {
  ["login", token] = line.words().list() else return none
  token
}

pub fn parse(line: Str, caller: Caller) -> Request? {
  if caller is not :operator { return none }
  words = line.words().list()
  [verb, cell, ..] = words else return none
  Request { cell: try Name.of(cell), command: try parse_command(verb, words[2..]) }
}

fn parse_command(verb: Str, arguments: [Str]) -> Command? {
  match (verb, arguments) {
    ("due", [length, width, height, _, ..]) => {
      size = try parse_dimensions(length, width, height)
      var cartons = List<Carton>()
      for id in arguments[3..] { cartons.push(Carton { id: try Name.of(id), size }) }
      :due(cartons)
    }
    else => none
  }
}

fn parse_dimensions(length: Str, width: Str, height: Str) -> Dimensions? {
  Dimensions {
    length: try parse_length(length),
    width: try parse_length(width),
    height: try parse_length(height),
  }
}

fn parse_length(word: Str) -> Length? { Length.of(try word.parse_digits(10)) }
