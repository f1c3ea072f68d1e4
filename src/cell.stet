// One palletising cell: the cartons on its conveyor, and the pallet that they go to. Nothing here
// waits.
//
// These requests replan, or judge whether the pallet is full. The others do neither, and nor does
// one that's refused, raises an alarm or repeats a report or a withdrawal.
//
//   Request       Its plan                                               Judges fullness
//   open_pallet   A first layout                                         No
//   announce      A new layout                                           Unless paused
//   withdraw      A new layout                                           Unless paused
//   reject        The same layout if an alike carton fits, or a new one  Unless paused
//   confirm       A new layout, if it completes the layer                Then, unless paused
//   resume        The same plan                                          Yes
part cell_terms

import ./alarms { Alarm, AlarmKind }
import ./cartons { Carton, Dimensions, Limit, Name, have_distinct_ids }
import ./departures { Departures, has_added }
import ./geometry { Placement }
import ./pallet { Handout, Pallet, keeps_handouts }
import ./refusal { Refusal }
import ./rules { Rules }

// How many cartons may be due in a cell, or have been handed out for its latest pallet.
const max_cartons = 10_000

// Why a robot has nothing to do for now.
pub type Wait =
  | paused      // An operator or an alarm has paused the cell.
  | no_pallet   // No pallet is being built.
  | no_cartons  // No carton is due that the pallet could take.
  | layer_busy  // The rest of the layer is in other robots' hands.

pub type Instruction = place(Placement) | wait(Wait)

// The claims below hold for every operation, and each operation adds its own. cell_terms.stet
// defines the words that they use.
pub type Cell {
  pub readonly rules: Rules,
  pub readonly is_paused: Bool = false,
  pub readonly due: List<Carton> = [],  // The cartons that no robot has been handed, oldest first.
  pub readonly pallet: Pallet? = none,  // The latest one, which stays until the next is opened.
  pub readonly departures: Departures = Departures.new(),  // The latest to leave the conveyor.
  pub readonly alarms: List<Alarm> = [],  // Those that stand, oldest first.
}
  // ### Where each carton is
  // A carton is either due, once, or has been handed out. Only cartons that are due are planned.
  claim have_distinct_ids(@due)
  claim if @pallet is some(pallet) {
    pallet.has_handed_out_none_of(@due) and pallet.plans_only(@due)
  }

  // Only an announcement makes a carton due, so one that has left the conveyor can't come back by
  // itself, even for a later pallet.
  claim every method except [announce] {
    every carton in @due { (old @due).has(carton) }
  }

  // No carton is lost. Unless it's rejected or withdrawn, it stays due until a robot holds it.
  claim every method except [reject, withdraw] {
    every carton in old @due {
      @due.has(carton)
        or (@handout(carton.id) is some(now)
          and now.placement.carton == carton
          and now.progress is :held)
    }
  }

  // Only `next` hands a carton out.
  claim every method except [next] { hands_out_nothing(old self, self) }

  // Whatever is handed out was due until then, with that size.
  claim every method {
    every id: Name {
      if @handout(id) is some(now) and (old self).handout(id) is none {
        (old @due).has(now.placement.carton)
      }
    }
  }

  // Only a report marks a carton as placed.
  claim every method except [confirm] {
    every id: Name {
      if @handout(id)?.progress == :placed { (old self).handout(id)?.progress == :placed }
    }
  }

  // Only a rejection or a withdrawal takes a carton away from its robot.
  claim every method except [reject, withdraw] {
    every id: Name {
      if @handout(id)?.progress == :thrown_out { (old self).handout(id)?.progress == :thrown_out }
    }
  }

  // A placed carton stays just where it is, until it's withdrawn or the next pallet is opened.
  claim every method except [open_pallet, withdraw] {
    keeps_placed_cartons(old self, self, but: none)
  }

  // ### What the cell remembers

  // A barcode that the cell remembers is never due.
  claim every carton in @due { not @departures.has(carton.id) }

  // A carton that leaves the conveyor is remembered, unless it's withdrawn, and nothing else makes
  // the cell forget an older one.
  claim every method except [next, reject] { has_same_departures(old self, self) }
  claim every method except [withdraw] { remembers_what_left(old self, self) }

  // For as long as a carton is remembered, so is whether it was rejected or withdrawn.
  claim every method except [reject, withdraw] {
    remembers_what_is_thrown_out(old self, self, newly: none)
  }
  claim every id: Name {
    if @departures.has(id) { @departures.is_thrown_out(id) == @is_thrown_out(id) }
  }

  // The departures never change unless the plan does.
  claim every method {
    if @looks_like(old self) { identical(@departures, old @departures) }
  }

  // ### The pallet

  // Every pallet is judged by the rules that the cell was made with.
  claim if @pallet is some(pallet) { pallet.stack.top.rules == @rules }
  claim every method { @rules == old @rules }

  // Only opening the next pallet changes the size or the limit, or lets go of what was handed out
  // for this one.
  claim every method except [open_pallet] {
    if old @pallet is some(before) {
      @pallet is some(after)
        and after.stack.top.space == before.stack.top.space
        and after.stack.limit == before.stack.limit
        and keeps_handouts(before.handouts, after.handouts)
    } else {
      @pallet is none
    }
  }

  // A pallet that's full or has ended stays so, and nothing more is handed out for it.
  claim every method except [open_pallet] {
    if old @pallet is some(before) and before.status is not :building {
      @pallet?.status == before.status and hands_out_nothing(old self, self)
    }
  }

  // A pallet never becomes full while its cell is paused, so an operator has time to put it right.
  claim every method {
    if @is_paused and @pallet?.status == :full { (old @pallet)?.status == :full }
  }

  // ### Pauses, alarms and refusals

  // A pause lasts until it's lifted, and nothing is handed out meanwhile.
  claim every method except [pause, resume] {
    @is_paused == (old @is_paused or not @alarms.is_empty())
  }
  claim every method {
    if old @is_paused { hands_out_nothing(old self, self) }
  }

  // The cell is paused while any alarm stands. Only a report raises one, and only `clear` ends one.
  claim @is_paused or @alarms.is_empty()
  claim @alarms.all_distinct(alarm => (alarm.carton, alarm.kind))
  claim every method except [confirm, reject, raise, clear] { @alarms == old @alarms }
  claim every method except [clear] {
    every alarm in old @alarms { @alarms.has(alarm) }
  }

  // A request that's refused changes nothing.
  claim every method {
    if fails { identical(self, old self) }
  }

// ## Making and reading a cell

pub fn Cell.new(rules: Rules) -> Cell {
  claim result.rules == rules and result.due.is_empty() and result.pallet is none
  claim result.alarms.is_empty() and every id: Name { not result.remembers(id) }

  Cell { rules }
}

// Whether the two have the same plan. It skips the departures, which take a while to compare.
pub fn Cell.looks_like(self, other: Cell) -> Bool {
  @is_paused == other.is_paused
    and @due == other.due
    and @pallet == other.pallet
    and @alarms == other.alarms
}

// Whether the cell remembers that this carton was rejected or withdrawn.
pub fn Cell.is_thrown_out(self, id: Name) -> Bool {
  handout = @pallet?.handouts.get(id) else return @departures.is_thrown_out(id)
  handout.progress is :thrown_out
}

// ## What operators do

// Adds cartons to the conveyor.
pub fn Cell.announce(edit self, cartons: [Carton]) {
  claim if succeeds { @due == old @due + cartons }

  // They're refused only for a barcode that the cell knows, or for going over its limit.
  claim succeeds
    == (have_distinct_ids(old @due + cartons)
      and (every carton in cartons { not (old self).remembers(carton.id) })
      and (old @due).size + cartons.size + ((old @pallet)?.handouts.size else 0) <= 10_000)

  ids = @due.map(carton => carton.id) + cartons.map(carton => carton.id)
  if Set.of(ids).size < ids.size { fail Refusal.duplicate }
  if cartons.any(carton => @departures.has(carton.id)) { fail Refusal.duplicate }

  var known = ids.size
  if @pallet is some(pallet) {
    if cartons.any(carton => pallet.handouts.has(carton.id)) { fail Refusal.duplicate }
    known += pallet.handouts.size
  }

  if known > max_cartons { fail Refusal.too_many }
  @due.extend(cartons)
  if edit @pallet is some(pallet) { pallet.replan(@due) }
  @judge_fullness()
}

pub fn Cell.open_pallet(edit self, space: Dimensions, limit: Limit? = none) {
  // The new pallet has the size and limit that were asked for, isn't full, and nothing on it has
  // been handed out.
  claim if succeeds {
    @pallet is some(opened)
      and opened.stack.top.space == space
      and opened.stack.limit == limit
      and opened.status is :building
      and opened.handouts.is_empty()
  }

  // It's opened just if the last is finished, and no robot can bring a placement for that one.
  claim succeeds
    == if old @pallet is some(last) {
      last.status is not :building
        and every _, handout in last.handouts { handout.progress is not :held }
    } else {
      true
    }

  if @pallet is some(pallet) and (pallet.status is :building or pallet.has_held_cartons()) {
    fail Refusal.in_use
  }

  var opened = Pallet.new(space, @rules, limit)
  opened.replan(@due)
  @pallet = opened
}

pub fn Cell.end_pallet(edit self) {
  claim succeeds == (@pallet is not none) and @pallet?.status != :building

  edit pallet = @pallet else fail Refusal.no_pallet
  pallet.end()
}

pub fn Cell.pause(edit self) {
  claim @is_paused and has_same_cartons(old self, self)

  @is_paused = true
}

// Lifts a pause, and then judges whether the pallet is full, which nothing did during the pause.
pub fn Cell.resume(edit self) {
  claim succeeds == @alarms.is_empty()
  claim if succeeds { not @is_paused }
  claim has_same_cartons(old self, self) or has_become_full(old self, self)

  if not @alarms.is_empty() { fail Refusal.alarm }
  @is_paused = false
  @judge_fullness()
}

// Removes one alarm. The cell stays paused.
pub fn Cell.clear(edit self, id: Name, kind: AlarmKind) {
  claim succeeds == (old self).has_alarm(id, kind)
  claim if succeeds { has_cleared(old self, self, id, kind) }

  if not @alarms.any(alarm => alarm.is_for(id, kind)) { fail Refusal.no_alarm }
  @alarms.retain(alarm => not alarm.is_for(id, kind))
}

// Takes out a carton that's due, held by a robot that has broken down, or placed but damaged. A
// spot on the pallet may be given to another, so the cell has to be stopped until someone has
// emptied it.
pub fn Cell.withdraw(edit self, id: Name) {
  claim succeeds
    == if (old self).handout(id) is some(was) {
      is_stopped = @is_paused or (old @pallet)?.status != :building
      match was.progress {
        :held => is_stopped
        :placed => is_stopped and (old @pallet)?.covers(was.placement) == false
        :thrown_out => true
      }
    } else {
      any carton in old @due { carton.id == id }
    }

  claim if succeeds { has_thrown_out(old self, self, id) }
  claim keeps_placed_cartons(old self, self, but: id)
  claim if (old self).is_thrown_out(id) { identical(self, old self) }

  // A carton that was handed out leaves the stack, so its weight stops counting.
  claim if succeeds and (old self).handout(id) is not none {
    every placement: Placement { placement.carton.id != id or not @has_stacked(placement) }
  }

  // Nobody is told to pull a carton out from under one that rests on it, or is about to.
  claim if succeeds and (old self).handout(id) is some(was) and was.progress is :placed {
    every other: Name {
      if (old self).handout(other) is some(it) and it.progress is not :thrown_out {
        rules.contact_area(it.placement, was.placement) == 0
      }
    }
  }

  if @pallet is some(pallet) and pallet.handouts.get(id) is some(handout) {
    is_running = pallet.status is :building and not @is_paused
    match handout.progress {
      :thrown_out => return  // Another replan could move the planned cartons.
      :held => if is_running { fail Refusal.held }
      :placed => if is_running or pallet.has_carton_over(handout.placement) { fail Refusal.placed }
    }

    @departures.throw_out(id)
  } else {
    remove_from_conveyor(edit @due, id)
  }

  if edit @pallet is some(pallet) { pallet.withdraw(id, @due) }
  @judge_fullness()
}

// ## What robots do

// A robot that asks again before it has reported gets the same placement, in case the first answer
// was lost.
pub fn Cell.next(edit self, robot: Name) -> Instruction {
  // A robot is only ever sent to a placement that's recorded as its own.
  claim if result is :place(placement) {
    @pallet is some(pallet)
      and pallet.handouts.get(placement.carton.id) == Handout { placement, robot, progress: :held }
  }

  // Until it reports, it gets the same placement and no other.
  claim every id: Name {
    if (old self).handout(id) is some(was) and was.robot == robot and was.progress is :held {
      old @is_paused or result == :place(was.placement)
    }
  }

  claim match result {
    :place(placement) => has_same_handouts(old self, self, but: placement.carton.id)
    :wait(_) => has_same_handouts(old self, self, but: none)
  }

  // It's sent nowhere while the cell is paused, and otherwise never waits if a carton is planned.
  claim (result == :wait(:paused)) == old @is_paused
  claim if not old @is_paused and old @pallet is some(pallet) and not pallet.plans_only([]) {
    result is :place(_)
  }

  if @is_paused { return :wait(:paused) }
  edit pallet = @pallet else return :wait(:no_pallet)
  if pallet.held_by(robot) is some(placement) { return :place(placement) }
  if pallet.status is not :building { return :wait(:no_pallet) }

  placement = pallet.hand_out(robot)
    else return :wait(if pallet.is_layer_under_way() { :layer_busy } else { :no_cartons })
  @due.retain(carton => carton.id != placement.carton.id)
  @departures.add(placement.carton.id)
  :place(placement)
}

pub fn Cell.confirm(edit self, id: Name, robot: Name) {
  // Any robot can report a stray. Otherwise only the one that was handed a carton can report it as
  // placed, and that marks no other.
  claim succeeds
    == ((old self).needs_stray_alarm(id, robot) or (old self).handout(id)?.robot == robot)
  claim if (old self).needs_stray_alarm(id, robot) {
    has_raised(old self, self, Alarm { carton: id, kind: :stray, robot })
  } else if succeeds {
    @handout(id)?.progress == :placed and @alarms == old @alarms
  }

  claim has_same_handouts(old self, self, but: id)

  // No report on a carton that's due or was handed out for this pallet is lost. Either the plan
  // shows that this robot placed it, or the cell has stopped with an alarm.
  claim if (old self).handout(id) is not none or any carton in old @due { carton.id == id } {
    succeeds
      and ((@handout(id)?.progress == :placed and @handout(id)?.robot == robot)
        or (@is_paused and @has_alarm(id, :stray)))
  }

  is_stray = match @pallet?.handouts.get(id) {
    some(handout) => handout.progress is :thrown_out or handout.robot != robot
    none => @departures.is_thrown_out(id) or @due.any(carton => carton.id == id)
  }

  if is_stray { return @raise(Alarm { carton: id, kind: :stray, robot }) }

  edit pallet = @pallet else fail Refusal.not_yours
  was_under_way = pallet.is_layer_under_way()
  pallet.confirm(id, robot)
  if was_under_way and not pallet.is_layer_under_way() {
    pallet.replan(@due)
    @judge_fullness()
  }
}

// A robot can throw out the carton that it holds, or any that's still on the conveyor. One that's
// out of its reach needs an operator.
pub fn Cell.reject(edit self, id: Name, robot: Name) {
  claim succeeds
    == if (old self).handout(id) is some(was) {
      was.robot == robot or was.progress is not :thrown_out
    } else {
      any carton in old @due { carton.id == id }
    }

  claim if (old self).needs_bad_alarm(id, robot) {
    has_raised(old self, self, Alarm { carton: id, kind: :bad, robot })
  } else if succeeds {
    has_thrown_out(old self, self, id) and @alarms == old @alarms
  }

  // No rejection is lost: while the carton is due, held or placed, an alarm says that it's bad.
  claim @has_alarm(id, :bad)
    or ((every carton in @due { carton.id != id })
      and (@handout(id) is none or @handout(id)?.progress == :thrown_out))

  if @pallet?.handouts.get(id) is some(handout) {
    is_own = handout.robot == robot
    match handout.progress {
      :held if is_own => {}
      :held | :placed => return @raise(Alarm { carton: id, kind: :bad, robot })
      :thrown_out if is_own => return  // Another replan could give up the spots that were kept.
      :thrown_out => fail Refusal.not_yours
    }
  } else {
    remove_from_conveyor(edit @due, id)
    @departures.add(id)
  }

  @departures.throw_out(id)
  if edit @pallet is some(pallet) { pallet.reject(id, @due) }
  @judge_fullness()
}

// ## Helpers

// In a pause, this is left to `resume`, so that an operator has time to put the pallet right.
fn Cell.judge_fullness(edit self) {
  claim has_same_cartons(old self, self) or (not @is_paused and has_become_full(old self, self))

  if not @is_paused and edit @pallet is some(pallet) { pallet.close_if_full(@due) }
}

// There's no replan, so the operator is shown the plan that the report contradicts.
fn Cell.raise(edit self, alarm: Alarm) {
  claim has_raised(old self, self, alarm)

  @is_paused = true
  if not @alarms.any(other => other.is_for(alarm.carton, alarm.kind)) { @alarms.push(alarm) }
}

// This isn't a method, since a cell's claims don't hold between a change to `due` and the replan.
fn remove_from_conveyor(edit due: List<Carton>, id: Name) {
  index = due.find_where(carton => carton.id == id) else fail Refusal.unknown_carton
  _ = due.remove(index)
}
