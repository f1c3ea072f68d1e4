// placement-server --listen HOST:PORT [--support PERCENT] [--offset MM]
//
// Hands stacking robots their next placement. ROBOT_TOKENS and OPERATOR_TOKENS say who may connect.
// README.md describes them, and the protocol.
import cli
import net
import serving
import sockets
import tasks
import server/mailbox
import ./access { Roster }
import ./clients
import ./geometry { Coordinate }
import ./owner { Requests }
import ./rules { Percent, Rules }

data Options is cli.Cli {
  listen: net.Address,      // where robots and consoles connect
  support: Percent = 75,    // the percentage of a carton's footprint that has to be supported
  offset: Coordinate = 30,  // seams have to be more than this many millimetres from those below
}

// The exit code is 2 for a bad setting, and 1 for any other failure.
fn main() {
  // The cells get the rules that the command line gave.
  claim before owner.serve(_, given) {
    any cli.read<Options>(_, _, _, _, _) returned flags {
      given.support_percent == flags.support and given.seam_offset == flags.offset
    }
  }

  options = cli.read<Options>("placement-server")
  rules = Rules { support_percent: options.support, seam_offset: options.offset }
  roster = Roster.from_env()
  _ = sockets.until_signal([:term, :int], 5s, () => {
    _serving = serving.begin()
    listener = net.listen(options.listen.host, options.listen.port)
    port = LocalPort.of_conn(listener) else panic("a TCP listener has a port")
    Console.line("listening on {options.listen.line_with_port(port)}")
    with Requests = mailbox.new() {
      tasks.cancel_when(
        () => clients.serve(listener.id(), roster),
        () => owner.serve(roster.cells(), rules),
      )
    }
  })
}
