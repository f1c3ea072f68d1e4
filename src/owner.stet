// The task that owns every cell, and carries out requests one at a time.
import tasks
import server/mailbox
import ./cartons { Name }
import ./cell { Cell }
import ./protocol { Request }
import ./refusal { Refusal }
import ./replies
import ./rules { Rules }

pub type Outcome = refused | unchanged | changed
pub data Reply { text: Text, outcome: Outcome }

pub shared port Requests = mailbox.Mailbox<Request, Reply>

// Answers requests until this task is canceled.
pub fn serve(cell_names: [Name], rules: Rules) {
  var cells = Map.of(cell_names, name => (name, Cell.new(rules)))
  mailbox.serve(Requests, request => {
    edit cell = cells.get(request.cell) else return refuse("unknown_cell")
    answer(edit cell, request)
  })
}

// Works on a copy of the cell, so that a bug in one request can't lose the pallets being built.
fn answer(edit cell: Cell, request: Request) -> Reply {
  (changed, text) = tasks.isolated(() => {
    var draft = copy cell
    said = run(edit draft, request)
    (draft, said)
  }) catch e {
    match e {
      Refusal(refusal) => return refuse(refusal.name)
      tasks.StopReport(report) => {
        Log.line("a request to cell {request.cell} was stopped: {report}")
        return refuse("internal")
      }
    }
  }

  outcome: Outcome = if changed == cell { :unchanged } else { :changed }
  cell = changed
  Reply { text, outcome }
}

fn refuse(reason: Str) -> Reply { Reply { text: "err {reason}\n", outcome: :refused } }

fn run(edit cell: Cell, request: Request) -> Text {
  match request.command {
    :next(robot) => return replies.instruction(cell.next(robot))
    :placed(id, robot) => cell.confirm(id, robot)
    :reject(id, robot) => cell.reject(id, robot)
    :due(cartons) => cell.announce(cartons)
    :open(space) => cell.open_pallet(space)
    :withdraw(id) => cell.withdraw(id)
    :end => cell.end_pallet()
    :pause => cell.set_paused(true)
    :resume => cell.set_paused(false)
    :plan => return replies.plan(request.cell, cell)
    :watch => {}  // The cell exists, and clients.stet does the rest.
  }

  "ok\n"
}
