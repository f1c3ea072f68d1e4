// These tests run the real main on a simulated network and clock.
import server/scenarios { checkpoint, send_sigterm, write_bytes }

fn with_server(scenario: fn()) {
  scenarios.run(main, settings: ["--listen", "127.0.0.1:8090"], scenario)
}

// Sends text on the named connection, which stays open, and returns what arrives within a second.
fn send(connection: Str, text: Str) -> Text {
  write_bytes(connection, text, 1s).bytes().utf8_lossy()
}

test "a carton is announced once, and a refused line adds none of its cartons" with scenarios {
  with_server(() => {
    expect send("ann", "due east 400 300 200 a b\r\n") == "ok\n"
    expect send("bob", "due east 400 300 200 c a\ndue east 400 300 200 c\n")
      == "err duplicate\nok\n"
    expect send("ann", "due north 400 300 200 d\n") == "err unknown_cell\n"
  })
}

test "a line may arrive in parts" with scenarios {
  with_server(() => {
    expect send("ann", "due east 400 3") == ""
    expect send("ann", "00 200 a\n") == "ok\n"
  })
}

test "a bad line closes the connection" with scenarios {
  with_server(() => {
    bad_lines = [
      "",
      "GET / HTTP/1.1",
      "due east 400 300 200",
      "due east 0 1 1 a",
      "due east 1 1 10001 a",
      "due east 1 1 1 a/b",
    ]
    for index, line in bad_lines {
      reply = write_bytes("console-{index}", "{line}\ndue east 1 1 1 a\n", 1s)
      expect reply.bytes() == "err bad_request\n" and reply.is_closed()
    }

    reply = write_bytes("ann", "a".repeat(4097), 1s)
    expect reply.bytes() == "err too_long\n" and reply.is_closed()
  })
}

test "a shutdown doesn't wait long for an idle client" with scenarios {
  with_server(() => {
    expect send("ann", "due east 400 300 200 a\n") == "ok\n"
    since = checkpoint()
    send_sigterm()
    expect since.exit_codes() == [0]
    expect checkpoint().at - since.at < 2000
  })
}
