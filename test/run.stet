// Runs the built server over real sockets, with as many cartons as a cell may have and more
// connections than it takes. PROGRAM is the server's path, and PORT is a free port.
import exec
import net
import settings
import streams
import tasks

const robot_tokens = "east/r0:token-of-robot-r0,east/r1:token-of-robot-r1,east/r2:token-of-robot-r2"
const carton_count = 10_000

type Client { socket: net.Conn, lines: streams.LineReader = streams.LineReader.new(4096) }

fn sign_in(port: net.Port, token: Str) -> Client {
  var client = Client { socket: net.connect("127.0.0.1", port) }
  client.order("login {token}")
  client
}

fn Client.read_line(edit self) -> Text {
  if not tasks.limit_waits(30s, () => @socket.next_line(edit @lines)) {
    panic("the server hung up")
  }

  @lines.line().utf8_lossy()
}

fn Client.ask(edit self, request: Str) -> Text {
  @socket.add("{request}\n")
  @read_line()
}

fn Client.order(edit self, request: Str) {
  reply = @ask(request)
  if reply != "ok" { panic("{request} got {reply}") }
}

fn announce_cartons(edit console: Client) {
  sizes = ["400 300 200", "300 200 200", "600 400 200", "350 250 150", "200 150 150"]
  for line in 0..carton_count / 10 {
    ids = List.filled_by(10, index => "c{10 * line + index}")
    console.order("due east {sizes[line % sizes.size]} {ids.join(" ")}")
  }

  if console.ask("due east 1 1 1 extra") != "err too_many" { panic("the limit wasn't kept") }
}

// Works until the pallet is full, and returns the cartons that it placed.
fn work_as_robot(port: net.Port, number: Int) -> List<Text> {
  var robot = sign_in(port, "token-of-robot-r{number}"), placed = List<Text>()
  loop {
    reply = robot.ask("next")
    match reply.words().list() {
      ["place", id, ..] if id.ends_with("7") => robot.order("reject {id}")
      ["place", id, ..] => {
        robot.order("placed {id}")
        placed.push(id)
      }
      ["wait", "layer_busy"] => _ = tasks.sleep(5ms)
      ["wait", "no_pallet"] => return placed
      else => panic("next got {reply}")
    }
  }
}

fn placed_in_plan(edit console: Client) -> List<Text> {
  var placed = List<Text>(), line = console.ask("plan east")
  while line != "done" {
    if line.words().list() is ["placed", id, ..] { placed.push(id) }
    line = console.read_line()
  }

  placed
}

fn main() {
  program = Env.get("PROGRAM") else panic("PROGRAM isn't set")
  port = settings.port("PORT") else panic("PORT isn't set")
  tokens: List<exec.EnvVar> = [
    exec.EnvVar { name: "ROBOT_TOKENS", value: robot_tokens },
    exec.EnvVar { name: "OPERATOR_TOKENS", value: "ann:token-of-operator" },
  ]
  command = exec.any_program(program, ["--listen", "127.0.0.1:{port}"])
  :started(server) = exec.start(command, exec.Start {
    output: :pipe,
    error: :inherit,
    settings: tokens,
  }) else panic("the server didn't start")

  if Exec.stream(server, :output)?.next() is none { panic("the server didn't start") }

  // A newcomer doesn't have to wait for connections that never sign in to time out.
  began = Clock.monotonic()
  var strangers = List<net.Conn>()
  for _ in 0..600 { strangers.push(net.connect("127.0.0.1", port)) }
  var console = sign_in(port, "token-of-operator")
  if Clock.monotonic() - began >= 5s { panic("strangers kept the console out") }

  announce_cartons(edit console)
  console.order("open east 1200 1000 2000")
  placed = tasks.map_index(3, number => work_as_robot(port, number)).flat_map(ids => ids)
  if placed.size < 80 { panic("the pallet has only {placed.size} cartons") }
  if placed.sorted() != placed_in_plan(edit console).sorted() {
    panic("the plan isn't what was built")
  }

  if exec.stop(server, :term, 10s) is not :exited(0) { panic("the server didn't stop cleanly") }
}
