// A scene runs the real main on a simulated network and clock. This file has the helpers that all
// scenes share, and those on the server as a whole. The rest are in scenes/, by topic.
import sim
import server/scenarios { checkpoint, send_sigterm, write_bytes }
import ./cell { Cell }
import ./owner { Probe }

// ## Helpers

const usual_settings: List<Text> = [
  "--listen",
  "127.0.0.1:8090",
  "ROBOT_TOKENS=east/r1:token-of-robot-r1,east/r2:token-of-robot-r2,west/r3:token-of-robot-r3",
  "OPERATOR_TOKENS=ann:token-of-operator",
]

// The size of a carton that covers a whole pallet.
pub const slab = "1200 800 200"

// Starts the server, and signs in the consoles ann and bob and the robots r1, r2 and r3.
pub fn with_server(flags: [Text] = [], scenario: fn()) {
  scenarios.run(main, settings: (flags + usual_settings).map(it => it[..]), () => {
    for name in ["ann", "bob"] { expect send(name, "login token-of-operator\n") == "ok\n" }
    for name in ["r1", "r2", "r3"] { expect send(name, "login token-of-robot-{name}\n") == "ok\n" }
    scenario()
  })
}

// Starts the server with four cartons due in the east cell, of which r1 has been handed the first.
pub fn with_carton_held(scenario: fn()) {
  with_server(() => {
    order("due east 600 800 200 a b c d")
    order("open east 1200 800 1500")
    expect send("r1", "next\n") == "place a 0 0 0 0\n"
    scenario()
  })
}

// Sends text on the named connection, which stays open, and returns what arrives within a second.
pub fn send(connection: Str, text: Str) -> Text {
  write_bytes(connection, text, 1s).bytes().utf8_lossy()
}

// Has ann make a request that has to be accepted.
pub fn order(request: Str) { expect send("ann", "{request}\n") == "ok\n" }

pub fn east_plan() -> Text { send("ann", "plan east\n") }

// Announces a carton, which r1 is handed and places.
pub fn stack_carton(details: Str, id: Str) {
  order("due east {details} {id}")
  expect send("r1", "next\n").starts_with("place {id} ") and send("r1", "placed {id}\n") == "ok\n"
}

// Has r1 place all that it's handed, and returns how many that was.
pub fn place_all() -> Int {
  var count = 0
  while send("r1", "next\n").words().list() is ["place", id, ..] {
    expect send("r1", "placed {id}\n") == "ok\n"
    count += 1
  }

  count
}

// Barcodes such as "a1 a2 a3".
pub fn numbered(prefix: Str, count: Size) -> Text {
  List.filled_by(count, index => "{prefix}{index + 1}").join(" ")
}

// ## Starting and stopping

test "a shutdown doesn't wait long for an idle client" with scenarios {
  with_server(() => {
    order("due east 400 300 200 a")
    since = checkpoint()
    send_sigterm()
    expect since.exit_codes() == [0]
    expect checkpoint().at - since.at < 2000
  })
}

test "the server doesn't start with a robot that has no cell, or an operator's token"
    with scenarios {
  robots = each("ROBOT_TOKENS=r1:token-of-robot-r1", "ROBOT_TOKENS=east/r1:token-of-operator")
  settings = ["--listen", "127.0.0.1:8090", robots, "OPERATOR_TOKENS=ann:token-of-operator"]
  scenarios.run(main, autostart: false, settings, () => {
    since = checkpoint()
    _ = scenarios.start([])
    expect since.exit_codes() == [2]
  })
}

test "the server doesn't start with a --support or an --offset that's out of range" with scenarios {
  (flag, value) =
    each(("--support", "0"), ("--support", "101"), ("--offset", "-1"), ("--offset", "10001"))
  settings = [Text(flag), Text(value)] + usual_settings
  scenarios.run(main, autostart: false, settings: settings.map(it => it[..]), () => {
    since = checkpoint()
    _ = scenarios.start([])
    expect since.exit_codes() == [2] and not since.output().contains("listening")
  })
}

test "the server starts with --support and --offset at the ends of their ranges" with scenarios {
  (support, offset) = each(("1", "0"), ("100", "10000"))
  with_server(["--support", support, "--offset", offset], () => {
    expect east_plan() == "plan east running\ndone\n"
  })
}

// ## The flags' effects

// The second layer's only carton is twice as long as what it rests on.
test "--support sets how much of a carton has to be supported" with scenarios {
  (percent, answer) = each(("50", "place b 0 0 200 0\n"), ("51", "wait no_pallet\n"))
  with_server(["--support", percent], () => {
    order("due east 600 600 200 a")
    order("open east 1200 600 400")
    expect send("r1", "next\nplaced a\n") == "place a 0 0 0 0\nok\n"
    order("due east 1200 600 200 b")
    expect send("r1", "next\n") == answer
  })
}

// The first layer's seam is at 600, and the second's could only be at 500 or 700.
test "--offset sets how far apart seams have to be" with scenarios {
  (offset, count) = each(("99", 2), ("100", 1))
  with_server(["--offset", offset], () => {
    order("due east 600 100 200 a b")
    order("open east 1200 100 400")
    _ = send("r1", "next\nplaced a\nnext\nplaced b\n")
    order("due east 500 100 200 c")
    order("due east 700 100 200 d")
    expect east_plan().count("planned") == count
  })
}

// ## Surviving a bug

// Strikes once a request has taken r1's carton away from it.
type PlantedBug {}

PlantedBug is Probe {
  fn draft_was_edited(self, draft: Cell) {
    if draft.pallet?.handouts.get("a") is some(handout) and handout.progress is not :held {
      panic("a planted bug")
    }
  }
}

test "a request that panics part of the way through changes nothing, and the server carries on"
    with scenarios, Probe = PlantedBug {} {
  request = each("placed a\n", "reject a\n")
  sim.allow_panics(1)
  with_carton_held(() => {
    plan = east_plan()
    expect send("bob", "watch east\n") == "ok\n{plan}"
    since = checkpoint()

    expect send("r1", request) == "err internal\n"
    expect since.was_logged("a request to cell east was stopped")
    expect east_plan() == plan and send("bob", "") == ""
    expect send("r1", "next\n") == "place a 0 0 0 0\n"
  })
}
