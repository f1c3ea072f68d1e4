// The task that owns every cell, and carries out requests one at a time.
import tasks
import server/mailbox
import ./cartons { Name }
import ./cell { Cell }
import ./protocol { Request }
import ./replies
import ./rules { Rules }

pub shared port Requests = mailbox.Mailbox<Request, Text>

// Answers requests until this task is canceled.
pub fn serve(cell_names: [Name], rules: Rules) {
  var cells = Map.of(cell_names, name => (name, Cell.new(rules)))
  mailbox.serve(Requests, request => {
    edit cell = cells.get(request.cell) else return "err unknown_cell\n"
    answer(edit cell, request)
  })
}

// Works on a copy of the cell, so that a bug in one request can't lose the pallets being built.
fn answer(edit cell: Cell, request: Request) -> Text {
  (changed, reply) = tasks.isolated(() => {
    var draft = copy cell
    text = run(edit draft, request) catch refusal { "err {refusal.name}\n" }
    (draft, text)
  }) catch report {
    Log.line("a request to cell {request.cell} was stopped: {report}")
    return "err internal\n"
  }

  cell = changed
  reply
}

fn run(edit cell: Cell, request: Request) -> Text {
  match request.command {
    :next(robot) => return replies.instruction(cell.next(robot))
    :placed(id, robot) => cell.confirm(id, robot)
    :reject(id, robot) => cell.reject(id, robot)
    :due(cartons) => cell.announce(cartons)
    :open(space) => cell.open_pallet(space)
    :withdraw(id) => cell.withdraw(id)
    :end => cell.end_pallet()
    :pause => cell.set_paused(true)
    :resume => cell.set_paused(false)
    :plan => return replies.plan(request.cell, cell)
  }

  "ok\n"
}
