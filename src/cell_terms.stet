// The words that claims use about a cell, here and in owner.stet. Only claims use these functions,
// so keep them apart from the operations that they judge. Most compare a cell `before` and `after`.
part of cell

// ## Where each carton is

// What was handed out with this barcode for the latest pallet.
pub spec fn Cell.handout(self, id: Name) -> Handout? { (try @pallet).handouts.get(id) }

// The latest pallet's stack has this carton, just there.
pub spec fn Cell.has_stacked(self, placement: Placement) -> Bool {
  @pallet is some(pallet) and pallet.stack.has(placement)
}

spec fn hands_out_nothing(before: Cell, after: Cell) -> Bool {
  every id: Name { after.handout(id) is none or before.handout(id) is not none }
}

// Each carton, apart from `but`, has the same robot, spot and progress, or still has none.
pub spec fn has_same_handouts(before: Cell, after: Cell, but: Name?) -> Bool {
  every id: Name { id == but or after.handout(id) == before.handout(id) }
}

// Each placed carton, apart from `but`, is still placed and in the stack, just where it was.
pub spec fn keeps_placed_cartons(before: Cell, after: Cell, but: Name?) -> Bool {
  every id: Name {
    if id != but and before.handout(id) is some(was) and was.progress is :placed {
      after.handout(id) == was and after.has_stacked(was.placement)
    }
  }
}

// That carton is no longer due, held or placed, and every other is as it was.
pub spec fn has_thrown_out(before: Cell, after: Cell, id: Name) -> Bool {
  after.due == before.due.filter(carton => carton.id != id)
    and (after.handout(id) is none or after.handout(id)?.progress == :thrown_out)
    and has_same_handouts(before, after, but: id)
    and remembers_what_is_thrown_out(before, after, newly: id)
}

// Every carton is where it was, and in the same state.
pub spec fn has_same_cartons(before: Cell, after: Cell) -> Bool {
  after.due == before.due
    and identical(after.pallet, before.pallet)
    and identical(after.departures, before.departures)
}

// A pallet that had no planned or held cartons is now full, and nothing else has changed about it.
pub spec fn has_become_full(before: Cell, after: Cell) -> Bool {
  was = before.pallet else return false
  now = after.pallet else return false
  was.status is :building
    and not was.is_layer_under_way()
    and now.status is :full
    and identical(now.stack, was.stack)
    and identical(now.handouts, was.handouts)
    and after.due == before.due
    and identical(after.departures, before.departures)
}

// ## What the cell remembers

pub spec fn Cell.remembers(self, id: Name) -> Bool {
  @handout(id) is not none or @departures.has(id)
}

// The cell's memory of what left the conveyor has neither gained nor lost a barcode.
pub spec fn has_same_departures(before: Cell, after: Cell) -> Bool {
  every id: Name { after.departures.age(id) == before.departures.age(id) }
}

// If a carton has left the conveyor, it's the newest departure. Otherwise the departures stay as
// they were.
pub spec fn remembers_what_left(before: Cell, after: Cell) -> Bool {
  if every carton in before.due { after.due.has(carton) } {
    has_same_departures(before, after)
  } else {
    every carton in before.due {
      after.due.has(carton) or has_added(before.departures, after.departures, carton.id)
    }
  }
}

// Of the cartons that are still remembered, the same ones count as thrown out, and so does `newly`.
pub spec fn remembers_what_is_thrown_out(before: Cell, after: Cell, newly: Name?) -> Bool {
  every id: Name {
    after.is_thrown_out(id) == (after.remembers(id) and (id == newly or before.is_thrown_out(id)))
  }
}

// ## Alarms

// This robot's `placed` would contradict the plan, since the carton is thrown out, due or another
// robot's.
pub spec fn Cell.needs_stray_alarm(self, id: Name, robot: Name) -> Bool {
  @is_thrown_out(id)
    or (any carton in @due { carton.id == id })
    or (@handout(id) is some(handout) and handout.robot != robot)
}

// This robot's `reject` would contradict the plan, since the carton is placed or another robot
// holds it.
pub spec fn Cell.needs_bad_alarm(self, id: Name, robot: Name) -> Bool {
  handout = @handout(id) else return false
  match handout.progress {
    :held => handout.robot != robot
    :placed => true
    :thrown_out => false
  }
}

pub spec fn Cell.has_alarm(self, id: Name, kind: AlarmKind) -> Bool {
  any alarm in @alarms { alarm.carton == id and alarm.kind == kind }
}

// The cell has stopped with this alarm, or an earlier one like it, and no carton has moved.
pub spec fn has_raised(before: Cell, after: Cell, alarm: Alarm) -> Bool {
  is_repeat = before.has_alarm(alarm.carton, alarm.kind)
  after.is_paused
    and after.alarms == (if is_repeat { before.alarms } else { before.alarms + [alarm] })
    and has_same_cartons(before, after)
}

// Just that alarm has gone, and no carton has moved.
pub spec fn has_cleared(before: Cell, after: Cell, id: Name, kind: AlarmKind) -> Bool {
  after.alarms == before.alarms.filter(alarm => alarm.carton != id or alarm.kind != kind)
    and has_same_cartons(before, after)
}
