// placement-server --listen HOST:PORT
//
// Hands stacking robots their next placement. ROBOT_TOKENS and OPERATOR_TOKENS say who may connect.
// README.md describes them, and the protocol.
import cli
import net
import serving
import sockets
import tasks
import server/mailbox
import ./access { Roster }
import ./clients
import ./owner { Requests }

data Options is cli.Cli {
  listen: net.Address,  // where robots and consoles connect
}

// The exit code is 2 for a bad setting, and 1 for any other failure.
fn main() {
  options = cli.read<Options>("placement-server")
  roster = Roster.from_env()
  _ = sockets.until_signal([:term, :int], 5s, () => {
    _serving = serving.begin()
    listener = net.listen(options.listen.host, options.listen.port)
    port = LocalPort.of_conn(listener) else panic("a TCP listener has a port")
    Console.line("listening on {options.listen.line_with_port(port)}")
    with Requests = mailbox.new() {
      tasks.cancel_when(
        () => clients.serve(listener.id(), roster),
        () => owner.serve(roster.cells()),
      )
    }
  })
}
