// These tests run the real main on a simulated network and clock.
import server/scenarios { checkpoint, send_sigterm, wait, write_bytes }

const robot_tokens = "east/r1:token-of-robot-r1,east/r2:token-of-robot-r2,west/r3:token-of-robot-r3"
const operator_tokens = "ann:token-of-operator"

// Starts the server, and signs in the consoles ann and bob and the robots r1, r2 and r3.
fn with_server(scenario: fn()) {
  settings = [
    "--listen",
    "127.0.0.1:8090",
    "ROBOT_TOKENS={robot_tokens}",
    "OPERATOR_TOKENS={operator_tokens}",
  ]
  scenarios.run(main, settings: settings.map(it => it[..]), () => {
    for name in ["ann", "bob"] { expect send(name, "login token-of-operator\n") == "ok\n" }
    for name in ["r1", "r2", "r3"] { expect send(name, "login token-of-robot-{name}\n") == "ok\n" }
    scenario()
  })
}

// Sends text on the named connection, which stays open, and returns what arrives within a second.
fn send(connection: Str, text: Str) -> Text {
  write_bytes(connection, text, 1s).bytes().utf8_lossy()
}

test "a carton is announced once, and a refused line adds none of its cartons" with scenarios {
  with_server(() => {
    expect send("ann", "due east 400 300 200 a b\r\n") == "ok\n"
    expect send("bob", "due east 400 300 200 c a\ndue east 400 300 200 c\n")
      == "err duplicate\nok\n"
    expect send("ann", "due north 400 300 200 d\n") == "err unknown_cell\n"
  })
}

test "a line may arrive in parts" with scenarios {
  with_server(() => {
    expect send("ann", "due east 400 3") == ""
    expect send("ann", "00 200 a\n") == "ok\n"
  })
}

test "a bad line closes the connection" with scenarios {
  with_server(() => {
    bad_lines = [
      "",
      "GET / HTTP/1.1",
      "due east 400 300 200",
      "due east 0 1 1 a",
      "due east 1 1 10001 a",
      "due east 1 1 1 a/b",
    ]
    for index, line in bad_lines {
      expect send("console-{index}", "login token-of-operator\n") == "ok\n"
      reply = write_bytes("console-{index}", "{line}\ndue east 1 1 1 a\n", 1s)
      expect reply.bytes() == "err bad_request\n" and reply.is_closed()
    }

    reply = write_bytes("ann", "a".repeat(4097), 1s)
    expect reply.bytes() == "err too_long\n" and reply.is_closed()
  })
}

test "a shutdown doesn't wait long for an idle client" with scenarios {
  with_server(() => {
    expect send("ann", "due east 400 300 200 a\n") == "ok\n"
    since = checkpoint()
    send_sigterm()
    expect since.exit_codes() == [0]
    expect checkpoint().at - since.at < 2000
  })
}

test "nothing is done for a client without a token, or for a robot that acts as an operator"
    with scenarios {
  with_server(() => {
    attempts = [
      ("stranger", "due east 1 1 1 a\n", "err bad_request\n"),
      ("guesser", "login token\ndue east 1 1 1 a\n", "err bad_token\n"),
      ("r1", "due east 1 1 1 a\n", "err bad_request\n"),
    ]
    for (name, text, answer) in attempts {
      reply = write_bytes(name, text, 1s)
      expect reply.bytes() == answer and reply.is_closed()
    }

    expect send("ann", "due east 1 1 1 a\n") == "ok\n"
  })
}

test "a client has five seconds to sign in, and may then be silent" with scenarios {
  with_server(() => {
    expect send("stranger", "log") == ""
    wait(5s)
    expect send("stranger", "") == "err timed_out\n"
    wait(1h)
    expect send("ann", "due east 1 1 1 a\n") == "ok\n"
  })
}

test "a robot that signs in again loses its old connection" with scenarios {
  with_server(() => {
    expect send("r1 again", "login token-of-robot-r1\n") == "ok\n"
    reply = write_bytes("r1", "", 1s)
    expect reply.bytes() == "err replaced\n" and reply.is_closed()
    expect not write_bytes("r2", "", 1s).is_closed()
  })
}

test "the server doesn't start with a robot that has no cell, or an operator's token"
    with scenarios {
  robots = each("ROBOT_TOKENS=r1:token-of-robot-r1", "ROBOT_TOKENS=east/r1:token-of-operator")
  settings = ["--listen", "127.0.0.1:8090", robots, "OPERATOR_TOKENS=ann:token-of-operator"]
  scenarios.run(main, autostart: false, settings, () => {
    since = checkpoint()
    _ = scenarios.start([])
    expect since.exit_codes() == [2]
  })
}
