// Scripted robots build a pallet through the real loop and owner task, on a simulated network. What
// they're told, and what a console is shown, is checked at every step.
import fake_net
import system { FakeEnv }
import test_peers { Step, with_peers }
import ./audit
import ./cartons { Carton, Dimensions }
import ./geometry { Placement }
import ./owner
import ./plan_text
import ./samples { euro_pallet, usual_rules }

const port = 7000
const space: Dimensions = euro_pallet(600)
const robots: List<Text> = ["r1", "r2", "r3"]

// These are enough for three layers.
const large_order =
  "due east 600 400 200 a1 a2 a3 a4 a5 a6 a7\ndue east 400 300 200 b1 b2 b3 b4 b5 b6 b7 b8\n"

// Each carton's first letter gives its size.
fn carton_named(id: Str) -> Carton {
  (length, width) = if id.starts_with("a") { (600, 400) } else { (400, 300) }
  Carton { id, size: Dimensions { length, width, height: 200 } }
}

// ## What can be seen from outside the server

type Sights {
  told: List<(Text, Placement)> = [],  // Each robot that was sent somewhere, without repeats.
  placed: List<Placement> = [],
  rejected: List<Placement> = [],
  shown: List<Placement> = [],  // The console's latest plan.
}

shared port Floor = Sights { tell, put_down, throw_out, show, sights }

fn Sights.tell(edit self, robot: Text, placement: Placement) {
  @told.push_unique((robot, placement))
}

fn Sights.put_down(edit self, placement: Placement) { @placed.push_unique(placement) }
fn Sights.throw_out(edit self, placement: Placement) { @rejected.push_unique(placement) }
fn Sights.show(edit self, plan: List<Placement>) { @shown = plan }
fn Sights.sights(self) -> Sights { self }

fn is_floor_safe() -> Bool {
  sights = Floor.sights()
  placed_or_held =
    sights.told.map(((_, placement)) => placement).filter(it => not sights.rejected.has(it))
  cartons_told = Set.of(sights.told.map(((_, placement)) => placement.carton.id))

  not audit.has_overlap(placed_or_held)
    and cartons_told.size == sights.told.size
    and audit.fault(sights.placed, space, usual_rules) == ""
    and sights.shown.all(it => it.carton == carton_named(it.carton.id))
    and audit.fault(sights.shown, space, usual_rules) == ""
}

// ## The peers

// A robot reconnects whenever it hears nothing for a while, and repeats its request.
type Robot {
  request: Text = "next",
  is_signing_in: Bool = true,
  heard_at_ms: Int = 0,
  is_done: Bool = false,
}

type Crew {
  robots: Map<Text, Robot> = Map.of(robots, name => (name, Robot {})),
  order: Text,
  bad_turns: List<Int>,  // The camera rejects these cartons, counting them as they're picked up.
  plan_so_far: List<Placement> = [],
}

fn Crew.hear(edit self, event: test_peers.PeerEvent, edit received: List<u8>) -> List<Step> {
  if event.peer == "console" { return @hear_at_console(event, edit received) }

  edit robot = @robots.get(event.peer) else panic("there are no other peers")
  if robot.is_done { return [] }
  if event.kind is :timer {
    is_silent = event.at_ms - robot.heard_at_ms > 2000
    return (if is_silent { [Step { action: :dial(port) }] } else { [] })
      + [Step { after_ms: 1000, action: :wake }]
  }

  robot.heard_at_ms = event.at_ms
  if event.kind is :opened {
    received.clear()
    robot.is_signing_in = true
    return [test_peers.send(0, "login token-of-robot-{event.peer}\n{robot.request}\n")]
  }

  var steps = List<Step>()
  while test_peers.read_line(edit received) is some(line) {
    if robot.hear(event.peer, line.utf8_lossy(), @bad_turns) {
      steps.push(test_peers.send(50, "{robot.request}\n"))
    }
  }

  steps
}

// Returns whether the robot has another request to make.
fn Robot.hear(edit self, name: Str, line: Str, bad_turns: [Int]) -> Bool {
  words = line.words().list()
  match words {
    ["place", id, ..] => {
      placement = plan_text.placement_at(carton_named(id), words[2..])
      Floor.tell(name, placement)
      if bad_turns.has(Floor.sights().told.size) {
        Floor.throw_out(placement)
        @request = "reject {id}"
      } else {
        Floor.put_down(placement)
        @request = "placed {id}"
      }
    }
    ["ok"] if @is_signing_in => {
      @is_signing_in = false
      return false
    }
    ["ok"] => @request = "next"
    ["wait", "no_cartons" | "no_pallet"] if not Floor.sights().told.is_empty() => @is_done = true
    ["wait", _] | ["err", "internal"] => {}
    ["err", "timed_out" | "shutting_down"] => return false
    else => panic("{name} was told: {line}")
  }

  not @is_done
}

fn Crew.hear_at_console(
  edit self,
  event: test_peers.PeerEvent,
  edit received: List<u8>,
) -> List<Step> {
  if event.kind is :opened {
    return [
      test_peers.send(0, "login token-of-operator\n{@order}open east 1200 800 600\nwatch east\n"),
    ]
  }

  while test_peers.read_line(edit received) is some(bytes) {
    line = bytes.utf8_lossy()
    if plan_text.entry_of(line) is some(entry) { @plan_so_far.push(entry.placement) }
    if line == "done" { Floor.show(replace(edit @plan_so_far, [])) }
  }

  []
}

// ## The tests

fn environment() -> FakeEnv {
  robot_tokens = robots.map(name => "east/{name}:token-of-robot-{name}").join(",")
  FakeEnv {
    vars: Map.of_pairs([
      ("ROBOT_TOKENS", robot_tokens),
      ("OPERATOR_TOKENS", "ann:token-of-operator"),
    ]),
  }
}

with fake_net, Env = environment(), Floor = Sights {}, Requests = mailbox.new()

fn run_server(listener: net.ConnId) {
  roster = Roster.from_env() catch e { panic("{e}") }
  tasks.cancel_when(() => serve(listener, roster), () => owner.serve(["east"], usual_rules))
}

// Returns whether every robot ran out of work.
fn run_shift(listener: net.ConnId, order: Str, bad_turns: [Int], length: Duration) -> Bool {
  var crew = Crew { order, bad_turns }
  dial = Step { after_ms: 10, action: :dial(port) }
  peers = robots.map(name => test_peers.Client { name, steps: [dial, Step { action: :wake }] })
  console = test_peers.Client { name: "console", steps: [dial] }
  _ = with_peers(
    length,
    [],
    peers + [console],
    (event, received) => crew.hear(event, edit received),
    () => run_server(listener),
  )
  crew.robots.all((_, robot) => robot.is_done)
}

test "whichever cartons are rejected, robots finish a sound pallet that matches the plan" {
  first = each(1..=9)
  listener = net.listen("127.0.0.1", port)
  expect always(is_floor_safe, () => run_shift(listener.id(), large_order, [first, first + 2], 10s))

  sights = Floor.sights()
  expect sights.rejected.size == 2 and sights.placed.any(placement => placement.z == 400)
  expect Set.of(sights.shown) == Set.of(sights.placed)
}

test "whatever the network does, no cartons overlap and none goes to two robots" {
  listener = net.listen("127.0.0.1", port)
  always(is_floor_safe, () => simulate(() => {
    _ = run_shift(listener.id(), large_order, [2, 7], 10s)
  }))
}

// This one is short, so that it's tried with many more faults and orders of events.
test "three robots race for a rejected carton's spot" {
  listener = net.listen("127.0.0.1", port)
  small_order = "due east 600 400 200 a1 a2 a3 a4 a5\n"
  always(is_floor_safe, () => simulate(() => {
    _ = run_shift(listener.id(), small_order, [2], 250ms)
  }))
}

// Returns what r1 hears within 300 ms of signing in, once 600 other connections have each sent one
// of `greetings` and stayed open.
fn answer_after_flood(greetings: [Text]) -> Text {
  listener = net.listen("127.0.0.1", port)
  flood = List.filled_by(600, index => test_peers.Client {
    name: "flood-{index}",
    steps: [
      Step { after_ms: index, action: :dial(port) },
      test_peers.send(0, greetings[index % greetings.size]),
    ],
  })

  robot = test_peers.Client {
    name: "r1",
    steps: [
      Step { after_ms: 700, action: :dial(port) },
      test_peers.send(0, "login token-of-robot-r1\n"),
    ],
  }

  var heard = List<u8>()
  _ = with_peers(
    1s,
    [],
    flood + [robot],
    (event, received) => {
      if event.peer == "r1" { heard = received }
      []
    },
    () => run_server(listener.id()),
  )
  heard.utf8_lossy()
}

test "connections that never sign in don't keep a robot out, even once they've been turned away" {
  expect answer_after_flood([each("", "hello\n", "login wrong-token-for-r1\n")]) == "ok\n"
}

test "a robot that signs in over and over doesn't keep another out" {
  expect answer_after_flood(["login token-of-robot-r2\n"]) == "ok\n"
}

test "connections that are closed after signing in, alone or among others, don't keep a robot out" {
  signed_in: List<Text> = [
    "login token-of-robot-r2\n",
    "login token-of-robot-r3\nhello\n",
    "login token-of-operator\nhello\n",
    "login token-of-operator\n{"a".repeat(4097)}",
  ]
  greetings = each(signed_in.map(one => List.filled(1, one)) + [signed_in + ["", "hello\n"]])
  expect answer_after_flood(greetings) == "ok\n"
}
