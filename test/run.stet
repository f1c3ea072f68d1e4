// Runs the built server over real sockets, with as many cartons as a cell may have or remember, and
// more connections than it takes. PROGRAM is the server's path, and PORT is a free port.
import exec
import net
import settings
import streams
import tasks

const east_tokens: Literal =
  "east/r0:token-of-robot-r0,east/r1:token-of-robot-r1,east/r2:token-of-robot-r2"

const other_tokens: Literal =
  "old/r3:token-of-robot-r3,new/r4:token-of-robot-r4,weighed/r5:token-of-robot-r5"

const carton_count = 10_000

type Client { socket: net.Conn, lines: streams.LineReader = streams.LineReader.new(4096) }

fn sign_in(port: net.Port, token: Str) -> Client {
  var client = Client { socket: net.connect("127.0.0.1", port) }
  client.order("login {token}")
  client
}

fn Client.read_line(edit self) -> Text {
  if not tasks.limit_waits(30s, () => @socket.next_line(edit @lines)) {
    panic("the server hung up")
  }

  @lines.line().utf8_lossy()
}

fn Client.ask(edit self, request: Str) -> Text {
  @socket.add("{request}\n")
  @read_line()
}

fn Client.order(edit self, request: Str) {
  reply = @ask(request)
  if reply != "ok" { panic("{request} got {reply}") }
}

// `weights` gives the words that go after the size in each line.
fn announce_cartons(edit console: Client, cell: Str, weights: fn(Int) -> Text) {
  sizes = ["400 300 200", "300 200 200", "600 400 200", "350 250 150", "200 150 150"]
  for line in 0..carton_count / 10 {
    ids = List.filled_by(10, index => "c{10 * line + index}")
    console.order("due {cell} {sizes[line % sizes.size]} {weights(line)} {ids.join(" ")}")
  }

  if console.ask("due {cell} 1 1 1 extra") != "err too_many" { panic("the limit wasn't kept") }
}

// Works until the pallet is full, and returns the cartons that it placed.
fn work_as_robot(port: net.Port, number: Int) -> List<Text> {
  var robot = sign_in(port, "token-of-robot-r{number}"), placed = List<Text>()
  loop {
    reply = robot.ask("next")
    match reply.words().list() {
      ["place", id, ..] if id.ends_with("7") => robot.order("reject {id}")
      ["place", id, ..] => {
        robot.order("placed {id}")
        placed.push(id)
      }
      ["wait", "layer_busy"] => _ = tasks.sleep(5ms)
      ["wait", "no_pallet"] => return placed
      else => panic("next got {reply}")
    }
  }
}

// A placed carton's line in a plan. `grams` has its weight, bears and load, if it's weighed.
data Placed { id: Text, grams: Map<Text, Int> }

fn placed_in_plan(edit console: Client, cell: Str) -> List<Placed> {
  var placed = List<Placed>(), line = console.ask("plan {cell}")
  while line != "done" {
    words = line.words().list()
    if words is ["placed", id, ..] {
      placed.push(Placed { id, grams: Map.of(words[10..], word => labeled_grams(word)) })
    }

    line = console.read_line()
  }

  placed
}

fn labeled_grams(word: Str) -> (Text, Int) {
  (label, grams) = word.cut('=')
  (label, grams?.to_int() else panic("{word} isn't a weight"))
}

// Takes every carton off the full pallet, from the top down.
fn take_apart(edit console: Client) {
  placed = placed_in_plan(edit console, "east").map(carton => carton.id)
  if console.ask("withdraw east {placed[0]}") != "err placed" {
    panic("a carton was taken from under the load")
  }

  for id in reverse placed { console.order("withdraw east {id}") }
  if not placed_in_plan(edit console, "east").is_empty() {
    panic("a withdrawn carton is in the plan")
  }
}

fn check_weights(edit console: Client) {
  placed = placed_in_plan(edit console, "weighed")
  for carton in placed {
    if carton.grams["load"] > carton.grams["bears"] { panic("{carton.id} is crushed") }
  }

  total = placed.sum(carton => carton.grams["weight"])
  if placed.size < 80 or total > 1_000_000 { panic("{placed.size} cartons weigh {total} g") }
}

// The cells take turns to build a pallet, and the best times count.
fn compare_weighed_with_unweighed(edit console: Client, port: net.Port) {
  announce_cartons(
    edit console,
    "weighed",
    line => "weight={500 + line * 7919 % 15_000} bears={line * 104_729 % 100_000}",
  )

  var unweighed_time = 1h, weighed_time = 1h
  for _ in 0..3 {
    began = Clock.monotonic()
    console.order("open east 1200 1000 2000")
    _ = work_as_robot(port, 0)
    halfway = Clock.monotonic()
    console.order("open weighed 1200 1000 2000 limit=1000000")
    _ = work_as_robot(port, 5)
    unweighed_time = min(unweighed_time, halfway - began)
    weighed_time = min(weighed_time, Clock.monotonic() - halfway)
    check_weights(edit console)
  }

  if weighed_time > unweighed_time * 4 {
    panic("a weighed pallet took {weighed_time}, and an unweighed one {unweighed_time}")
  }
}

// Announces 50 cartons, and times their rejection, with a request that changes nothing after each.
fn time_rejections(edit console: Client, edit robot: Client, cell: Str, batch: Int) -> Duration {
  ids = List.filled_by(50, index => "{batch}-{index}".pad_start(64, '0'))
  console.order("due {cell} 400 300 200 {ids.join(" ")}")

  began = Clock.monotonic()
  robot.socket.add(ids.map(id => "reject {id}\nnext\n").join(""))
  for _ in ids {
    if robot.read_line() != "ok" { panic("a rejection was refused") }
    if robot.read_line() != "wait no_pallet" { panic("a robot had no pallet to go to") }
  }

  Clock.monotonic() - began
}

// The cells take turns, and the best times count, so a busy machine favors neither.
fn compare_old_cell_with_new(edit console: Client, port: net.Port) {
  var veteran = sign_in(port, "token-of-robot-r3"), novice = sign_in(port, "token-of-robot-r4")
  for batch in 20..420 {
    _ = time_rejections(edit console, edit veteran, "old", batch)
  }

  var old_time = 1h, new_time = 1h
  for batch in 0..20 {
    old_time = min(old_time, time_rejections(edit console, edit veteran, "old", batch))
    new_time = min(new_time, time_rejections(edit console, edit novice, "new", batch))
  }

  if old_time > new_time * 3 {
    panic("an old cell took {old_time}, and a new one {new_time}")
  }
}

fn main() {
  program = Env.get("PROGRAM") else panic("PROGRAM isn't set")
  port = settings.port("PORT") else panic("PORT isn't set")
  tokens: List<exec.EnvVar> = [
    exec.EnvVar { name: "ROBOT_TOKENS", value: "{east_tokens},{other_tokens}" },
    exec.EnvVar { name: "OPERATOR_TOKENS", value: "ann:token-of-operator" },
  ]
  command = exec.any_program(program, ["--listen", "127.0.0.1:{port}"])
  :started(server) = exec.start(command, exec.Start {
    output: :pipe,
    error: :inherit,
    settings: tokens,
  }) else panic("the server didn't start")

  if Exec.stream(server, :output)?.next() is none { panic("the server didn't start") }

  // A newcomer doesn't have to wait for connections that never sign in to time out.
  began = Clock.monotonic()
  var strangers = List<net.Conn>()
  for _ in 0..600 { strangers.push(net.connect("127.0.0.1", port)) }
  var console = sign_in(port, "token-of-operator")
  if Clock.monotonic() - began >= 5s { panic("strangers kept the console out") }

  announce_cartons(edit console, "east", _ => "")
  console.order("open east 1200 1000 2000")
  placed = tasks.map_index(3, number => work_as_robot(port, number)).flat_map(ids => ids)
  if placed.size < 80 { panic("the pallet has only {placed.size} cartons") }
  if placed.sorted() != placed_in_plan(edit console, "east").map(carton => carton.id).sorted() {
    panic("the plan isn't what was built")
  }

  take_apart(edit console)
  compare_weighed_with_unweighed(edit console, port)
  compare_old_cell_with_new(edit console, port)
  if exec.stop(server, :term, 10s) is not :exited(0) { panic("the server didn't stop cleanly") }
}
