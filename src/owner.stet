// The task that owns every cell, and carries out requests one at a time.
import tasks
import server/mailbox
import ./alarms { Alarm }
import ./cartons { Name }
import ./cell {
  Cell, has_become_full, has_cleared, has_raised, has_same_cartons, has_same_departures,
  has_same_handouts, has_thrown_out, keeps_placed_cartons, remembers_what_left,
  remembers_what_is_thrown_out,
}
import ./pallet { Progress }
import ./protocol { Command, Request }
import ./refusal { Refusal }
import ./replies
import ./rules { Rules }

pub type Outcome = refused | unchanged | changed
pub data Reply { text: Text, outcome: Outcome }

pub shared port Requests = mailbox.Mailbox<Request, Reply>

// Does nothing in the program. A test provides one that panics, to stand in for a bug.
pub port Probe {
  draft_was_edited(draft: Cell)
}

type NoProbe {}

NoProbe is Probe {
  fn draft_was_edited(self, _draft: Cell) {}
}

default Probe = NoProbe {}

type Plant { rules: Rules, cells: Map<Name, Cell> }
  claim every _, cell in @cells { cell.rules == @rules }

// Answers requests until this task is canceled.
pub fn serve(cell_names: [Name], rules: Rules) {
  // Every request is carried out on a cell that has these rules.
  claim before run(cell, _) { cell.rules == rules }

  var plant = Plant { rules, cells: Map.of(cell_names, name => (name, Cell.new(rules))) }
  mailbox.serve(Requests, request => plant.dispatch(request))
}

fn Plant.dispatch(edit self, request: Request) -> Reply {
  // A request changes only its own cell.
  claim every name: Name {
    name == request.cell or identical(@cells.get(name), (old @cells).get(name))
  }

  claim match (old @cells).get(request.cell) {
    some(before) => @cells.get(request.cell) is some(after)
      and is_answered(before, after, request.command, result)
    none => not @cells.has(request.cell) and result.outcome is :refused
  }

  edit cell = @cells.get(request.cell) else return refuse("unknown_cell")
  answer(edit cell, request)
}

// Works on a copy of the cell, so that a bug in one request can't lose the pallets being built.
fn answer(edit cell: Cell, request: Request) -> Reply {
  claim is_answered(old cell, cell, request.command, result)

  (changed, text) = tasks.isolated(() => {
    var draft = copy cell
    said = run(edit draft, request)
    Probe.draft_was_edited(draft)
    (draft, said)
  }) catch e {
    match e {
      Refusal(refusal) => return refuse(refusal.name)
      tasks.StopReport(report) => {
        Log.line("a request to cell {request.cell} was stopped: {report}")
        return refuse("internal")
      }
    }
  }

  outcome: Outcome = if changed.looks_like(cell) { :unchanged } else { :changed }
  cell = changed
  Reply { text, outcome }
}

fn refuse(reason: Str) -> Reply { Reply { text: "err {reason}\n", outcome: :refused } }

fn run(edit cell: Cell, request: Request) -> Text {
  claim if succeeds { is_carried_out(old cell, cell, request.command) }
  claim if succeeds and cell.looks_like(old cell) {
    identical(cell.departures, old cell.departures)
  }

  claim if succeeds { is_truthful(result, cell, request.command) }
  claim if request.command is :next(_) | :pause | :plan | :watch { succeeds }
  claim if request.command is :resume { succeeds == (old cell).alarms.is_empty() }
  claim if alarm_for(old cell, request.command) is not none { succeeds }

  match request.command {
    :next(robot) => return replies.instruction(cell.next(robot))
    :placed(id, robot) => cell.confirm(id, robot)
    :reject(id, robot) => cell.reject(id, robot)
    :due(cartons) => cell.announce(cartons)
    :open(space, limit) => cell.open_pallet(space, limit)
    :withdraw(id) => cell.withdraw(id)
    :clear(id, kind) => cell.clear(id, kind)
    :end => cell.end_pallet()
    :pause => cell.pause()
    :resume => cell.resume()
    :plan => return replies.plan(request.cell, cell)
    :watch => {}  // The cell exists, and clients.stet does the rest.
  }

  "ok\n"
}

// ## What a request may do

// A request that's refused changes nothing, and the outcome tells watchers of every change.
spec fn is_answered(before: Cell, after: Cell, command: Command, reply: Reply) -> Bool {
  if reply.outcome is :refused {
    return identical(after, before) and reply.text.starts_with("err ")
  }

  is_carried_out(before, after, command)
    and is_truthful(reply.text, after, command)
    and (reply.outcome is :unchanged) == (after == before)
}

// The alarm that a report raises, if it contradicts the plan.
spec fn alarm_for(cell: Cell, command: Command) -> Alarm? {
  match command {
    :placed(carton, robot) if cell.needs_stray_alarm(carton, robot) => Alarm {
      carton,
      kind: :stray,
      robot,
    }
    :reject(carton, robot) if cell.needs_bad_alarm(carton, robot) => Alarm {
      carton,
      kind: :bad,
      robot,
    }
    else => none
  }
}

// Each arm is the whole rule for its command, unless that raises an alarm.
spec fn is_carried_out(before: Cell, after: Cell, command: Command) -> Bool {
  if after.rules != before.rules { return false }
  if alarm_for(before, command) is some(alarm) { return has_raised(before, after, alarm) }

  match command {
    :next(robot) => hands_out_only_to(before, after, robot)
      and keeps_pallet(before, after, but: none)
      and keeps_memory(before, after)
      and keeps_pause_and_alarms(before, after)
    :placed(id, robot) => before.handout(id)?.robot == robot
      and is_with(after, id, robot, :placed)
      and has_same_handouts(before, after, but: id)
      and after.due == before.due
      and keeps_pallet(before, after, but: none)
      and keeps_memory(before, after)
      and keeps_pause_and_alarms(before, after)
    :reject(id, robot) => (before.handout(id) is none or before.handout(id)?.robot == robot)
      and has_thrown_out(before, after, id)
      and keeps_pallet(before, after, but: none)
      and remembers_what_left(before, after)
      and keeps_pause_and_alarms(before, after)
    :withdraw(id) => has_thrown_out(before, after, id)
      and keeps_pallet(before, after, but: id)
      and has_same_departures(before, after)
      and keeps_pause_and_alarms(before, after)
    :due(cartons) => after.due == before.due + cartons
      and has_same_handouts(before, after, but: none)
      and keeps_pallet(before, after, but: none)
      and keeps_memory(before, after)
      and keeps_pause_and_alarms(before, after)
    :open(space, limit) => after.pallet is some(pallet)
      and pallet.stack.top.space == space
      and pallet.stack.limit == limit
      and pallet.handouts.is_empty()
      and after.due == before.due
      and keeps_memory(before, after)
      and keeps_pause_and_alarms(before, after)
    :end => after.pallet?.status != :building
      and has_same_handouts(before, after, but: none)
      and after.due == before.due
      and keeps_pallet(before, after, but: none)
      and keeps_memory(before, after)
      and keeps_pause_and_alarms(before, after)
    :clear(id, kind) => has_cleared(before, after, id, kind) and after.is_paused == before.is_paused
    :pause => after.is_paused and after.alarms == before.alarms and has_same_cartons(before, after)
    :resume => not after.is_paused
      and after.alarms == before.alarms
      and (has_same_cartons(before, after) or has_become_full(before, after))
    :plan | :watch => identical(after, before)
  }
}

// Any new handout is this robot's, in a running cell, and a carton leaves the conveyor just if it's
// handed out.
spec fn hands_out_only_to(before: Cell, after: Cell, robot: Name) -> Bool {
  (every carton in before.due { after.due.has(carton) == (after.handout(carton.id) is none) })
    and (every carton in after.due { before.due.has(carton) })
    and every id: Name {
      after.handout(id) == before.handout(id)
        or (not before.is_paused
          and before.handout(id) is none
          and is_with(after, id, robot, :held))
    }
}

spec fn is_with(cell: Cell, id: Name, robot: Name, progress: Progress) -> Bool {
  cell.handout(id) is some(handout) and handout.robot == robot and handout.progress == progress
}

// The pallet keeps its size, its limit and its placed cartons, apart from `but`.
spec fn keeps_pallet(before: Cell, after: Cell, but: Name?) -> Bool {
  after.pallet?.stack.top.space == before.pallet?.stack.top.space
    and after.pallet?.stack.limit == before.pallet?.stack.limit
    and keeps_placed_cartons(before, after, but)
}

// The cell remembers what has left its conveyor, and no carton is newly thrown out.
spec fn keeps_memory(before: Cell, after: Cell) -> Bool {
  remembers_what_left(before, after) and remembers_what_is_thrown_out(before, after, newly: none)
}

spec fn keeps_pause_and_alarms(before: Cell, after: Cell) -> Bool {
  after.is_paused == before.is_paused and after.alarms == before.alarms
}

// A robot is told the position that's recorded for it, and in a running cell it's only told to
// wait if nothing is planned. A plan's text is only tested.
spec fn is_truthful(text: Text, cell: Cell, command: Command) -> Bool {
  match command {
    :next(robot) => if cell.is_paused {
      text == "wait paused\n"
    } else if cell.pallet is some(pallet) and pallet.held_by(robot) is some(it) {
      degrees = if it.turn is :lengthwise { 0 } else { 90 }
      text == "place {it.carton.id} {it.x} {it.y} {it.z} {degrees}\n"
    } else {
      text.starts_with("wait ") and (cell.pallet?.plans_only([]) else true)
    }
    :plan => true
    else => text == "ok\n"
  }
}
