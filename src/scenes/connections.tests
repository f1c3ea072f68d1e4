// Signing in, reading lines, and connections that are lost.
import server/scenarios { checkpoint, wait, write_bytes }
import ../main { east_plan, order, send, with_server }

// ## Signing in

test "nothing is done for a client without a token, or for a robot that acts as an operator"
    with scenarios {
  with_server(() => {
    attempts = [
      ("stranger", "due east 1 1 1 a\n", "err bad_request\n"),
      ("guesser", "login token\ndue east 1 1 1 a\n", "err bad_token\n"),
      ("r1", "due east 1 1 1 a\n", "err bad_request\n"),
      ("r2", "clear east a stray\n", "err bad_request\n"),
    ]
    for (name, text, answer) in attempts {
      reply = write_bytes(name, text, 1s)
      expect reply.bytes() == answer and reply.is_closed()
    }

    order("due east 1 1 1 a")
  })
}

test "a wrong token gets the same answer however near it is, and no token is logged"
    with scenarios {
  guesses = [
    "nothing-like-any-of-them",
    "token-of-robot-r",
    "token-of-robot-r11",
    "TOKEN-OF-ROBOT-R1",
    "token-of-operato",
    "east/r1",
    "ann:token-of-operator",
  ]
  with_server(() => {
    since = checkpoint()
    for guess in guesses {
      reply = write_bytes(guess, "login {guess}\n", 1s)
      expect reply.bytes() == "err bad_token\n" and reply.is_closed()
    }

    expect send("typo", "logon token-of-robot-r1\n") == "err bad_request\n"
    expect send("r1", "login token-of-robot-r1\n") == "err bad_request\n"
    expect send("r2 again", "login token-of-robot-r2\n") == "ok\n"
    expect not since.was_logged("token-of-") and since.output() == ""
  })
}

test "a client has five seconds to sign in, and may then be silent" with scenarios {
  with_server(() => {
    expect send("stranger", "log") == ""
    wait(5s)
    expect send("stranger", "") == "err timed_out\n"
    wait(1h)
    order("due east 1 1 1 a")
  })
}

test "a robot that signs in again loses its old connection" with scenarios {
  with_server(() => {
    expect send("r1 again", "login token-of-robot-r1\n") == "ok\n"
    reply = write_bytes("r1", "", 1s)
    expect reply.bytes() == "err replaced\n" and reply.is_closed()
    expect not write_bytes("r2", "", 1s).is_closed()
  })
}

// ## Reading lines

test "a line may arrive in parts" with scenarios {
  with_server(() => {
    expect send("ann", "due east 400 3") == ""
    expect send("ann", "00 200 a\n") == "ok\n"
  })
}

test "a bad line closes the connection" with scenarios {
  with_server(() => {
    bad_lines = [
      "",
      "GET / HTTP/1.1",
      "due east 400 300 200",
      "due east 0 1 1 a",
      "due east 1 1 10001 a",
      "due east 1 1 1 a/b",
      "clear east a",
      "clear east a lost",
    ]
    for index, line in bad_lines {
      expect send("console-{index}", "login token-of-operator\n") == "ok\n"
      reply = write_bytes("console-{index}", "{line}\ndue east 1 1 1 a\n", 1s)
      expect reply.bytes() == "err bad_request\n" and reply.is_closed()
    }

    reply = write_bytes("ann", "a".repeat(4097), 1s)
    expect reply.bytes() == "err too_long\n" and reply.is_closed()
  })
}

test "a line may have 4,096 bytes, and a longer one isn't carried out" with scenarios {
  with_server(() => {
    order("pause east".pad_end(4096))
    reply = write_bytes("ann", "{"resume east".pad_end(4097)}\n", 1s)
    expect reply.bytes() == "err too_long\n" and reply.is_closed()
    expect send("r1", "next\n") == "wait paused\n"
  })
}

test "a barcode may have 64 letters, and no more" with scenarios {
  with_server(() => {
    order("due east 600 800 200 {"a".repeat(64)}")
    reply = write_bytes("ann", "due east 600 800 200 {"b".repeat(65)}\n", 1s)
    expect reply.bytes() == "err bad_request\n" and reply.is_closed()
  })
}

test "a line that's cut off isn't carried out, since it may name another carton" with scenarios {
  with_server(() => {
    order("due east 400 300 200 a1 a12")
    expect send("r1", "reject a1") == ""
    scenarios.close("r1")
    wait(1s)
    expect east_plan() == "plan east running\ndue a1 400 300 200\ndue a12 400 300 200\ndone\n"
  })
}

// ## Lost connections

test "a robot that lost an answer can repeat its request" with scenarios {
  with_server(() => {
    order("due east 600 800 200 a b")
    order("open east 1200 800 400")
    expect send("r1", "next\n") == "place a 0 0 0 0\n"
    scenarios.close("r1")
    expect send("r2", "next\n") == "place b 600 0 0 0\n"
    expect send("r1", "login token-of-robot-r1\nnext\n") == "ok\nplace a 0 0 0 0\n"
    expect send("r1", "placed a\nplaced a\n") == "ok\nok\n"
  })
}

test "a pause and a held placement outlast their connections, a day and the pallet's end"
    with scenarios {
  with_server(() => {
    order("due east 600 800 200 a b")
    order("open east 1200 800 400")
    expect send("r1", "next\n") == "place a 0 0 0 0\n"
    order("pause east")
    order("end east")
    for name in ["ann", "r1"] { scenarios.close(name) }
    wait(24h)

    expect send("r1", "login token-of-robot-r1\nnext\n") == "ok\nwait paused\n"
    expect send("bob", "resume east\n") == "ok\n"
    expect send("r2", "next\n") == "wait no_pallet\n"
    expect send("r1", "next\n") == "place a 0 0 0 0\n"
  })
}
