// One pallet: its stack of placed and planned cartons, and which robot was handed each one.
import ./cartons { Carton, Dimensions, Limit, Name, have_distinct_ids }
import ./geometry { Placement }
import ./layer { Layer }
import ./lineup
import ./planner
import ./refusal { Refusal }
import ./rules { Rules }
import ./stack { Stack }

// A carton is thrown out when a robot rejects it or an operator withdraws it.
pub type Progress = held | placed | thrown_out

pub data Handout { placement: Placement, robot: Name, progress: Progress = :held }

pub type Status = building | full | ended

// A carton of the stack that has no handout is only planned, and a replan may move it.
pub type Pallet {
  pub readonly stack: Stack,
  pub readonly handouts: Map<Name, Handout> = Map(),  // By carton.
  pub readonly status: Status = :building,
}
  // Unless it's thrown out, a carton that was handed out stays just where its robot was told to put
  // it.
  claim every id, handout in @handouts {
    handout.placement.carton.id == id
      and (handout.progress is :thrown_out or @stack.has(handout.placement))
  }

  // Whatever carries a layer has really been placed, and just there.
  claim every layer in @stack.lower {
    every placement in layer.placements {
      is_placed(@handouts, placement) and @handouts.get(placement.carton.id)?.placement == placement
    }
  }

  // A carton of the top layer is in it once, and is either planned or where its robot was sent.
  claim @stack.top.placements.all_distinct(placement => placement.carton.id)
  claim every placement in @stack.top.placements {
    match @handouts.get(placement.carton.id) {
      some(handout) => handout.placement == placement and handout.progress is not :thrown_out
      none => @status is :building
    }
  }

  // A robot holds at most one placement.
  claim every a, first in @handouts {
    every b, second in @handouts {
      if first.progress is :held and second.progress is :held and first.robot == second.robot {
        a == b
      }
    }
  }

  // Planning and ending leave the handouts alone.
  claim every method except [hand_out, confirm, reject, withdraw, throw_out] {
    identical(@handouts, old @handouts)
  }

  // A handout is never forgotten, moved or passed to another robot, and its outcome is final unless
  // a placed carton is withdrawn.
  claim every method { keeps_handouts(old @handouts, @handouts) }
  claim every method except [withdraw, throw_out] { keeps_placed(old @handouts, @handouts) }

  // The pallet is always judged by the size, the rules and the limit that it was opened with.
  claim every method {
    @stack.top.space == old @stack.top.space
      and @stack.top.rules == old @stack.top.rules
      and @stack.limit == old @stack.limit
  }

  // Once a pallet is full or has been ended, no more cartons are handed out for it.
  claim every method {
    if old @status is not :building {
      @status == old @status and @handouts.size == (old @handouts).size
    }
  }

pub spec fn keeps_handouts(before: Map<Name, Handout>, after: Map<Name, Handout>) -> Bool {
  every id, was in before {
    after.get(id) is some(now)
      and now.placement == was.placement
      and now.robot == was.robot
      and (was.progress is :held or now.progress == was.progress or now.progress is :thrown_out)
  }
}

pub spec fn keeps_placed(before: Map<Name, Handout>, after: Map<Name, Handout>) -> Bool {
  every id, was in before { was.progress is not :placed or after.get(id) == was }
}

// No robot is sent to where another carton is, or is about to be.
pub proof fn robots_never_share_a_spot(pallet: Pallet, a: Name, b: Name) {
  require a != b
  claim if pallet.handouts.get(a) is some(first) and pallet.handouts.get(b) is some(second) {
    first.progress is :thrown_out
      or second.progress is :thrown_out
      or not rules.overlap(first.placement, second.placement)
  }
}

// Each carton that's only planned is one of `due`, with the same barcode and size.
pub spec fn Pallet.plans_only(self, due: [Carton]) -> Bool {
  every placement in @stack.top.placements {
    @handouts.has(placement.carton.id) or due.has(placement.carton)
  }
}

pub spec fn Pallet.has_handed_out_none_of(self, due: [Carton]) -> Bool {
  every carton in due { not @handouts.has(carton.id) }
}

// Some carton that's placed or held is above this one.
pub spec fn Pallet.covers(self, placement: Placement) -> Bool {
  any _, handout in @handouts {
    handout.progress is not :thrown_out and rules.is_above(handout.placement, placement)
  }
}

// The carton isn't thrown out already, and if it's placed, nothing is in the way of lifting it.
pub spec fn Pallet.can_throw_out(self, id: Name) -> Bool {
  handout = @handouts.get(id) else return true
  handout.progress is :held or (handout.progress is :placed and not @covers(handout.placement))
}

// If that carton was handed out, it's now thrown out. Every other handout is as it was.
pub spec fn Pallet.has_thrown_out_only(self, before: Pallet, id: Name) -> Bool {
  progress: Progress? = if before.handouts.has(id) { :thrown_out } else { none }
  @handouts.get(id)?.progress == progress and every other: Name {
    other == id or @handouts.get(other) == before.handouts.get(other)
  }
}

fn is_placed(handouts: Map<Name, Handout>, placement: Placement) -> Bool {
  claim result == (handouts.get(placement.carton.id)?.progress == :placed)

  handouts.get(placement.carton.id) is some(handout) and handout.progress is :placed
}

pub fn Pallet.new(space: Dimensions, rules: Rules, limit: Limit? = none) -> Pallet {
  claim result.stack.top.space == space and result.stack.top.rules == rules
  claim result.stack.limit == limit
  claim result.status is :building and result.handouts.is_empty()
  claim result.stack.lower.is_empty() and result.stack.top.placements.is_empty()

  Pallet { stack: Stack.new(space, rules, limit) }
}

// The cartons that are in the plan, but that no robot has been handed.
pub fn Pallet.planned(self) -> List<Placement> {
  @stack.top.placements.filter(placement => not @handouts.has(placement.carton.id))
}

// Whether some carton of the top layer is still planned or held.
pub fn Pallet.is_layer_under_way(self) -> Bool {
  not @stack.top.placements.all(placement => is_placed(@handouts, placement))
}

// Whether some robot may still be on its way to this pallet.
pub fn Pallet.has_held_cartons(self) -> Bool {
  @handouts.any((_, handout) => handout.progress is :held)
}

// Whether a carton that's placed or held would be in the way of lifting this one.
pub fn Pallet.has_carton_over(self, placement: Placement) -> Bool {
  claim result == @covers(placement)

  @handouts.any((_, it) => it.progress is not :thrown_out and it.placement.is_over(placement))
}

// The robot holds no placement.
pub spec fn Pallet.is_idle(self, robot: Name) -> Bool {
  every _, handout in @handouts { handout.progress is not :held or handout.robot != robot }
}

pub fn Pallet.held_by(self, robot: Name) -> Placement? {
  claim if result is some(placement) {
    @handouts.get(placement.carton.id) == Handout { placement, robot, progress: :held }
  }

  claim (result is none) == @is_idle(robot)

  for _, handout in @handouts {
    if handout.progress is :held and handout.robot == robot { return handout.placement }
  }

  none
}

// ## Handing out and finishing

// Hands the robot a placement, if any is planned. They're planned in the conveyor's order.
pub fn Pallet.hand_out(edit self, robot: Name) -> Placement? {
  proved require @is_idle(robot)
  claim if result is some(placement) {
    not (old @handouts).has(placement.carton.id)
      and @handouts.get(placement.carton.id) == Handout { placement, robot, progress: :held }
  }

  if @status is not :building { return none }
  placement = try @planned().first()
  @handouts[placement.carton.id] = Handout { placement, robot }
  placement
}

// Records that the robot has put its carton down. Saying so again does no harm.
pub fn Pallet.confirm(edit self, id: Name, robot: Name) {
  edit handout = @handouts.get(id) else fail Refusal.not_yours
  if handout.robot != robot or handout.progress is :thrown_out { fail Refusal.not_yours }
  handout.progress = :placed
}

// Gives up the planned cartons. Those that robots hold are still placed or rejected.
pub fn Pallet.end(edit self) {
  claim @status is not :building

  if @status is not :building { return }
  _ = @remove_planned()
  @stack.drop_empty_layers()
  @status = :ended
}

// The pallet is full if its layer is complete, and the last replan found no place for any of `due`.
pub fn Pallet.close_if_full(edit self, due: [Carton]) {
  if @status is not :building or @is_layer_under_way() or @stack.top.placements.is_empty() {
    return
  }

  // A carton that the empty pallet couldn't take says nothing about whether this one is full.
  bare_deck = Layer.first(@stack.top.space, @stack.top.rules)
  if due.any(carton => bare_deck.has_space_for(carton.size) and carton.is_allowed(@stack.limit)) {
    @status = :full
  }
}

// ## Replanning
// Each of these three gives up the planned cartons, and plans with those that are now due, around
// those that have been handed out. None plans for a pallet that's full or has ended, or judges
// whether it's full.

// Searches for a new layout.
pub fn Pallet.replan(edit self, due: [Carton]) {
  proved require have_distinct_ids(due) and @has_handed_out_none_of(due)
  claim @plans_only(due) and @status == old @status

  if @status is not :building { return }
  earlier_plan = @remove_planned()
  @plan_top_layer_or_next(due, earlier_plan)
}

// Throws out a carton, wherever it was, and searches for a new layout.
pub fn Pallet.withdraw(edit self, id: Name, due: [Carton]) {
  proved require have_distinct_ids(due) and @has_handed_out_none_of(due)
  proved require @can_throw_out(id)
  claim @plans_only(due) and @status == old @status and @has_thrown_out_only(old self, id)

  var earlier_plan = @remove_planned()

  // The planner tries a placed carton's spot first, since the layer was laid out around it.
  if @handouts.get(id) is some(handout) and handout.progress is :placed {
    earlier_plan.insert(0, handout.placement)
  }

  @throw_out(id)
  if @status is :building { @plan_top_layer_or_next(due, earlier_plan) }
}

// Throws out a carton that isn't placed. The layout is kept if an alike carton can make up for it,
// since another search might not find one that's as good to build on.
pub fn Pallet.reject(edit self, id: Name, due: [Carton]) {
  proved require have_distinct_ids(due) and @has_handed_out_none_of(due)
  proved require @handouts.get(id) is none or @handouts[id].progress is :held
  claim @plans_only(due) and @status == old @status and @has_thrown_out_only(old self, id)

  spot = copy @stack.top.placements.first_where(it => it.carton.id == id)
  earlier_plan = @remove_planned()
  @throw_out(id)
  if @status is not :building { return }

  if spot is some(freed) and lineup.refill(@stack, earlier_plan, freed, due) is some(chosen) {
    @add_to_plan(chosen, due)
  } else {
    @plan_top_layer_or_next(due, earlier_plan)
  }
}

// ## The steps of a replan

// Takes the planned cartons out of the stack, and returns where they were.
fn Pallet.remove_planned(edit self) -> List<Placement> {
  claim @plans_only([]) and @status == old @status

  planned = @planned()
  for done, placement in planned {
    invariant every left in @stack.top.placements {
      @handouts.has(left.carton.id) or planned[done..].has(left)
    }

    @stack.remove(placement)
  }

  planned
}

// Takes a held or placed carton out of the stack for good. One that was never handed out has
// already left with the plan.
fn Pallet.throw_out(edit self, id: Name) {
  proved require @plans_only([]) and @can_throw_out(id)
  claim @plans_only([]) and @status == old @status and @has_thrown_out_only(old self, id)

  // The carton leaves the stack, so it can't count as support.
  claim every placement: Placement { placement.carton.id != id or not @stack.has(placement) }

  if not @handouts.has(id) { return }
  prove every it: Placement {
    if @stack.has(it) {
      @handouts.get(it.carton.id) is some(handout)
        and handout.placement == it
        and handout.progress is not :thrown_out
    }
  }

  prove every it: Placement {
    if @stack.has(it) { rules.contact_area(it, @handouts[id].placement) == 0 }
  }

  @handouts[id].progress = :thrown_out
  @stack.remove(@handouts[id].placement)
  prove every layer in @stack.lower {
    every it in layer.placements {
      @stack.is_buried(it)
        and is_placed(@handouts, it)
        and @handouts.get(it.carton.id)?.placement == it
    }
  }
}

// Plans the rest of the top layer, or the next layer if that one is complete.
fn Pallet.plan_top_layer_or_next(edit self, due: [Carton], earlier_plan: [Placement]) {
  proved require @status is :building and @plans_only([])
  proved require have_distinct_ids(due) and @has_handed_out_none_of(due)
  claim @plans_only(due)

  // A layer that nobody has started on is given up, in case a new carton fills a gap under it.
  @stack.drop_empty_layers()
  @plan_top_layer(due, earlier_plan)
  if @is_layer_under_way() or @stack.top.placements.is_empty() { return }

  @stack.begin_layer()
  @plan_top_layer(due, earlier_plan)
  @stack.drop_empty_layers()
}

fn Pallet.plan_top_layer(edit self, due: [Carton], earlier_plan: [Placement]) {
  proved require @status is :building and @plans_only([])
  proved require have_distinct_ids(due) and @has_handed_out_none_of(due)
  claim @plans_only(due)

  var patterns: List<List<Placement>> = [
    earlier_plan.filter(placement => placement.z == @stack.top.floor),
  ]
  if @stack.lower.last() is some(below) { patterns.push(below.below) }

  @add_to_plan(planner.plan(@stack, due, patterns), due)
}

fn Pallet.add_to_plan(edit self, chosen: [Placement], due: [Carton]) {
  proved require @status is :building and @plans_only([])
  proved require have_distinct_ids(due) and @has_handed_out_none_of(due)
  claim @plans_only(due)

  placements = in_conveyor_order(lineup.oldest_first(@stack, chosen, due), due)
  if not @stack.add(placements) {
    panic("a layer that keeps the rules can be built in any order")
  }
}

// Only the position is taken from the planner, which isn't proved.
fn in_conveyor_order(chosen: [Placement], due: [Carton]) -> List<Placement> {
  proved require have_distinct_ids(due)
  claim every placement in result { due.has(placement.carton) }
  claim result.all_distinct(placement => placement.carton.id)

  by_carton = Map.of(chosen, placement => (placement.carton.id, placement))
  var placements = List<Placement>()
  for index, carton in due {
    invariant every placement in placements { due[..index].has(placement.carton) }

    proposed = by_carton.get(carton.id) else continue
    placements.push(Placement { ..proposed, carton })
  }

  placements
}
