// Who may connect. Each robot and each operator has a token, and a robot belongs to one cell.
import net
import server/auth_throttle
import server/config
import ./cartons { Name }

pub data Robot { cell: Name, name: Name }
pub type Caller = robot(Robot) | operator

pub type Roster { robot_tokens: config.Tokens, operator_tokens: config.Tokens }

pub fn Roster.from_env() -> Roster {
  robot_tokens = config.tokens_from_env("ROBOT_TOKENS")
  operator_tokens = config.tokens_from_env("OPERATOR_TOKENS")
  if robot_tokens.names().any(name => parse_robot(name) is none) {
    fail config.invalid("ROBOT_TOKENS", "each entry has to be CELL/ROBOT:TOKEN")
  }

  if robot_tokens.overlaps(operator_tokens) {
    fail config.invalid("OPERATOR_TOKENS", "a robot has one of these tokens too")
  }

  Roster { robot_tokens, operator_tokens }
}

// The cells are those that have a robot.
pub fn Roster.cells(self) -> List<Name> {
  Set.of(@robot_tokens.names().map(name => robot_named(name).cell)).keys()
}

pub fn Roster.sign_in(self, socket: net.Conn, token: Str) -> Caller? {
  if auth_throttle.verify_token_text(socket, token, @robot_tokens) is :valid(name) {
    return :robot(robot_named(name))
  }

  if auth_throttle.verify_token_text(socket, token, @operator_tokens) is :valid(_) {
    :operator
  } else {
    none
  }
}

fn robot_named(name: Str) -> Robot {
  parse_robot(name) else panic("the names were checked at startup")
}

fn parse_robot(text: Str) -> Robot? {
  (cell, name) = text.cut('/')
  Robot { cell: try Name.of(cell), name: try Name.of(try name) }
}
