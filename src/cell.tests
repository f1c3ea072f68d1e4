// Generated runs compare a cell with a plain model. Keep the model apart from the code that it
// checks.
import ./audit
import ./cartons { Length, Weighing }
import ./geometry { Turn }
import ./loads
import ./pallet { Progress }
import ./samples { cartons_of, euro_pallet, usual_rules, weighed }

// ## What a run can do

table Kind | length: Length | width: Length | height: Length {
  large    | 600            | 400           | 200
  medium   | 500            | 300           | 200
  small    | 250            | 333           | 100
  tall     | 400            | 400           | 300
  long     | 1000           | 250           | 100
  oversize | 1300           | 400           | 200
}

// Weights on the scale of three layers, so that each rule often decides what fits.
type Heft = Int where 1 <= it <= 20
type Toughness = Int where 0 <= it <= 60
type Rack = Int where 1 <= it <= 200
data Label { weight: Heft, bears: Toughness }

// Pallets on the scale of those cartons, since most of `Dimensions` would take none or all of them.
type Extent = Int where 200 <= it <= 1400
data Deck { length: Extent, width: Extent, height: Extent }

type Arm = left | right | rear

// The carton that a request names. `announced` may be anywhere by now, even on an earlier pallet,
// and so may `gone`, which counts back through those that have left the conveyor.
type Target = held_by(Arm) | due(u8) | announced(u8) | gone(u8)

type Action =
  | supply(Kind)
  | supply_weighed(Kind, Label)
  | supply_again(Target, Kind)
  | ask(Arm)
  | put_down(Arm)
  | place_several(Arm)
  | reject_held(Arm)
  | confirm(Target, Arm)
  | reject(Target, Arm)
  | withdraw(Target)
  | pause
  | resume
  | clear(Target, AlarmKind)
  | clear_all
  | end
  | open(Deck?)  // With none, it's the same size as the last.
  | open_limited(Rack)

fn Kind.size(self) -> Dimensions {
  Dimensions { length: @length, width: @width, height: @height }
}

fn Deck.space(self) -> Dimensions {
  Dimensions { length: @length, width: @width, height: @height }
}

// ## The model

data Trip { placement: Placement, arm: Arm, progress: Progress = :held }

// A cell, and what its robots and operators know from its answers alone.
type Witness {
  cell: Cell,
  rules: Rules,
  space: Dimensions,
  limit: Limit? = none,
  is_paused: Bool = false,
  is_open: Bool = false,  // A pallet has been opened, and no operator has ended it.
  announced: List<Name> = [],
  waiting: List<Carton> = [],
  trips: Map<Name, Trip> = Map(),  // For the latest pallet.
  gone: List<Name> = [],  // Each carton that was handed out or rejected, as it left the conveyor.
  thrown_out: Set<Name> = Set(),  // Those of them that were rejected or withdrawn.
  alarms: List<Alarm> = [],
}

fn refusal_of(request: fn() fails Refusal) -> Refusal? {
  request() catch refusal { return refusal }
  none
}

// A new cell, whose first pallet is opened once the cartons of `queue` are due.
fn Witness.new(
  rules: Rules,
  space: Dimensions,
  queue: [Carton] = [],
  limit: Limit? = none,
) -> Witness {
  announced = queue.map(carton => carton.id)
  var witness = Witness { cell: Cell.new(rules), rules, space, announced }
  witness.announce(queue)
  witness.open(space, limit)
  witness
}

fn Witness.run(edit self, actions: [Action]) {
  for action in actions {
    @act(action)
    @check()
  }
}

fn Witness.act(edit self, action: Action) {
  match action {
    :supply(kind) => @supply(kind, none)
    :supply_weighed(kind, it) => @supply(kind, Weighing { weight: it.weight, bears: it.bears })
    :supply_again(target, kind) => @announce([Carton { id: @id_of(target), size: kind.size() }])
    :ask(arm) => @ask(arm)
    :put_down(arm) => @confirm(@id_of(:held_by(arm)), arm)
    :place_several(arm) => for _ in 0..4 {
      @ask(arm)
      @confirm(@id_of(:held_by(arm)), arm)
    }
    :reject_held(arm) => @reject(@id_of(:held_by(arm)), arm)
    :confirm(target, arm) => @confirm(@id_of(target), arm)
    :reject(target, arm) => @reject(@id_of(target), arm)
    :withdraw(target) => @withdraw(@id_of(target))
    :pause => {
      @cell.pause()
      @is_paused = true
    }
    :resume => @resume()
    :clear(target, kind) => @clear(@id_of(target), kind)
    :clear_all => while @alarms.last() is some(alarm) { @clear(alarm.carton, alarm.kind) }
    :end => {
      @cell.end_pallet()
      @is_open = false
    }
    :open(deck) => @open(deck?.space() else @space, none)
    :open_limited(limit) => @open(@space, limit)
  }
}

fn Witness.supply(edit self, kind: Kind, weighing: Weighing?) {
  ids = List.filled_by(3, index => Name("c{@announced.size + index}"))
  @announced.extend(ids)
  @announce(ids.map(id => Carton { id, size: kind.size(), weighing }))
}

fn Witness.id_of(self, target: Target) -> Name {
  match target {
    :held_by(arm) => @held_by(arm)?.carton.id else "unknown"
    :due(index) => @waiting.get(index % max(@waiting.size, 1))?.id else "unknown"
    :announced(index) => @announced[index % @announced.size]
    :gone(index) => @gone.reversed().get(index % max(@gone.size, 1)) else "unknown"
  }
}

fn Witness.placements(self, progress: Progress) -> List<Placement> {
  @trips.values().filter(trip => trip.progress == progress).map(trip => trip.placement)
}

fn Witness.held_by(self, arm: Arm) -> Placement? {
  @trips.values().first_where(trip => trip.arm == arm and trip.progress is :held)?.placement
}

// When a pallet is full is the planner's to say.
fn Witness.is_building(self) -> Bool { @is_open and @cell.pallet?.status != :full }

fn Witness.is_waiting(self, id: Name) -> Bool { @waiting.any(carton => carton.id == id) }

fn Witness.remembers(self, id: Name) -> Bool { @gone.last_items(10_000).has(id) or @trips.has(id) }

fn Witness.is_within_limit(self, cartons: [Carton]) -> Bool {
  limit = @limit else return true
  weights = cartons.filter_map(carton => carton.weighing?.weight)
  weights.size == cartons.size and weights.sum(it => Int(it)) <= limit
}

fn Witness.fits_empty_pallet(self, carton: Carton) -> Bool {
  size = carton.size
  @is_within_limit([carton])
    and size.height <= @space.height
    and ((size.length <= @space.length and size.width <= @space.width)
      or (size.width <= @space.length and size.length <= @space.width))
}

fn Witness.whole_plan(self) -> List<Placement> {
  stack = @cell.pallet?.stack else panic("a pallet was opened first")
  (stack.lower + [stack.top]).flat_map(layer => layer.placements)
}

// The cartons that are due and have no place yet, oldest first.
fn Witness.unplanned(self) -> List<Carton> {
  plan = @whole_plan()
  @waiting.filter(carton => plan.all(placement => placement.carton != carton))
}

// Whether this carton is like the one in that spot, and the weight rules would allow it there.
fn Witness.could_stand_in(self, carton: Carton, spot: Placement) -> Bool {
  if not audit.are_alike(carton, spot.carton) { return false }
  plan = @whole_plan().filter(it => it != spot) + [Placement { ..spot, carton }]
  audit.weight_fault(plan) == "" and @is_within_limit(plan.map(it => it.carton))
}

fn spots_of(plan: [Placement]) -> Set<(Dimensions, Int, Int, Int, Turn)> {
  Set.of(plan.map(it => (it.carton.size, Int(it.x), Int(it.y), Int(it.z), it.turn)))
}

fn Witness.announce(edit self, cartons: [Carton]) {
  is_known = cartons.any(carton => @is_waiting(carton.id) or @remembers(carton.id))
  expected: Refusal? = if is_known { :duplicate } else { none }
  expect refusal_of(() => @cell.announce(cartons)) == expected
  if expected is none { @waiting.extend(cartons) }
}

fn Witness.open(edit self, space: Dimensions, limit: Limit?) {
  is_in_use = @is_building() or not @placements(:held).is_empty()
  expected: Refusal? = if is_in_use { :in_use } else { none }
  expect refusal_of(() => @cell.open_pallet(space, limit)) == expected
  if expected is none {
    (@space, @limit, @is_open, @trips) = (space, limit, true, Map())
  }
}

fn Witness.ask(edit self, arm: Arm) {
  planned = @cell.pallet?.planned().map(placement => placement.carton) else []
  instruction = @cell.next(arm.name)
  if @is_paused {
    expect instruction == :wait(:paused)
  } else if @held_by(arm) is some(earlier) {
    expect instruction == :place(earlier)
  } else if not @is_building() {
    expect instruction == :wait(:no_pallet)
  } else if instruction is :place(placement) {
    index = @waiting.find(placement.carton) else panic("that carton isn't on the conveyor")
    expect not @waiting[..index].any(older => planned.has(older))
    _ = @waiting.remove(index)
    @trips[placement.carton.id] = Trip { placement, arm }
    @gone.push(placement.carton.id)
  } else if @placements(:held).is_empty() {
    expect instruction == :wait(:no_cartons)
    expect not @waiting.any(carton => @fits_empty_pallet(carton))
  } else {
    expect instruction == :wait(:layer_busy)
  }
}

fn Witness.confirm(edit self, id: Name, arm: Arm) {
  is_anothers = @trips.get(id) is some(trip) and trip.arm != arm
  if @is_waiting(id) or is_anothers or (@remembers(id) and @thrown_out.has(id)) {
    return @expect_alarm(id, :stray, arm, (edit cell) => cell.confirm(id, arm.name))
  }

  expected: Refusal? = if @trips.get(id)?.arm == arm { none } else { :not_yours }
  expect refusal_of(() => @cell.confirm(id, arm.name)) == expected
  if expected is none { @trips[id].progress = :placed }
}

fn Witness.reject(edit self, id: Name, arm: Arm) {
  if @trips.get(id) is some(trip)
      and (trip.progress is :placed or (trip.progress is :held and trip.arm != arm)) {
    return @expect_alarm(id, :bad, arm, (edit cell) => cell.reject(id, arm.name))
  }

  expected: Refusal? = match @trips.get(id) {
    some(trip) => if trip.arm == arm { none } else { :not_yours }
    none => if @is_waiting(id) { none } else { :unknown_carton }
  }

  plan = @whole_plan()
  keeps_spots = @is_building()
    and plan.first_where(it => it.carton.id == id) is some(freed)
    and @unplanned().any(carton => @could_stand_in(carton, freed))
  is_repeat = @trips.get(id)?.progress == :thrown_out

  expect refusal_of(() => @cell.reject(id, arm.name)) == expected
  if keeps_spots { expect spots_of(@whole_plan()) == spots_of(plan) }
  if is_repeat { expect @whole_plan() == plan }
  if expected is not none { return }
  if @is_waiting(id) { @gone.push(id) }
  @throw_out(id)
}

fn Witness.withdraw(edit self, id: Name) {
  is_running = @is_building() and not @is_paused
  out = @placements(:placed) + @placements(:held)
  expected: Refusal? = match @trips.get(id)?.progress {
    some(:held) => if is_running { :held } else { none }
    some(:placed) => if is_running or audit.is_covered(@trips[id].placement, out) {
      :placed
    } else {
      none
    }
    some(:thrown_out) => none
    none => if @is_waiting(id) { none } else { :unknown_carton }
  }

  before = copy @cell
  expect refusal_of(() => @cell.withdraw(id)) == expected
  if expected is none and @trips.get(id)?.progress != :thrown_out {
    @throw_out(id)
  } else {
    expect @cell.looks_like(before)
  }

  if before.pallet?.status != :building { expect @cell.pallet?.status == before.pallet?.status }
}

// A report that contradicts the plan is accepted, and stops the cell with every carton as it was.
fn Witness.expect_alarm(
  edit self,
  id: Name,
  kind: AlarmKind,
  arm: Arm,
  report: fn(edit Cell) fails Refusal,
) {
  pallet = copy @cell.pallet
  expect report(edit @cell) succeeds
  expect @cell.pallet == pallet
  @is_paused = true
  if @find_alarm(id, kind) is none { @alarms.push(Alarm { carton: id, kind, robot: arm.name }) }
}

fn Witness.find_alarm(self, id: Name, kind: AlarmKind) -> Int? {
  @alarms.find_where(alarm => alarm.carton == id and alarm.kind == kind)
}

fn Witness.clear(edit self, id: Name, kind: AlarmKind) {
  index = @find_alarm(id, kind)
  pallet = copy @cell.pallet
  expected: Refusal? = if index is none { :no_alarm } else { none }
  expect refusal_of(() => @cell.clear(id, kind)) == expected
  expect @cell.pallet == pallet
  if index is some(at) { _ = @alarms.remove(at) }
}

fn Witness.resume(edit self) {
  expected: Refusal? = if @alarms.is_empty() { none } else { :alarm }
  expect refusal_of(() => @cell.resume()) == expected
  if expected is none { @is_paused = false }
}

fn Witness.throw_out(edit self, id: Name) {
  if @remembers(id) { @thrown_out.add(id) }
  @waiting.retain(carton => carton.id != id)
  if edit @trips.get(id) is some(trip) { trip.progress = :thrown_out }
}

fn Witness.check(self) {
  pallet = @cell.pallet else panic("a pallet was opened first")
  out = @placements(:placed) + @placements(:held)
  whole_plan = @whole_plan()

  expect audit.fault(@placements(:placed), @space, @rules) == ""
  expect audit.fault(whole_plan, @space, @rules) == ""
  expect @is_within_limit(whole_plan.map(placement => placement.carton))
  expect loads.of_layers(pallet.stack.lower, pallet.stack.top).join([]) == audit.loads(whole_plan)
  expect Set.of(whole_plan) == Set.of(out + pallet.planned())
  expect pallet.planned().all(placement => @waiting.has(placement.carton))
  expect @cell.due == @waiting and @cell.is_paused == @is_paused and @cell.alarms == @alarms
  expect not @cell.due.any(carton => @remembers(carton.id))

  // A carton is passed over for a newer, alike one only where a weight rule keeps it from the spot.
  for older in @unplanned() {
    newer = @waiting[(@waiting.find(older) else panic("it's due"))..]
    expect not pallet.planned().any(spot => newer.has(spot.carton) and @could_stand_in(older, spot))
  }
}

// ## Generated runs
// After each action, the pallet is sound, no carton is lost and no robot has waited in vain.
// Actions that are drawn freely seldom reach some states, so most of these tests script the way
// there.

// Starts with an empty pallet and a few cartons of two sizes.
fn check_run(rules: Rules, space: Dimensions, actions: [Action]) {
  var witness = Witness.new(rules, space)
  witness.run([:supply(:large), :supply(:medium)])
  witness.run(actions)
}

test "a cell agrees with the model, whatever happens" (actions: [Action]) {
  check_run(usual_rules, euro_pallet(600), actions)
}

test "a cell agrees with the model for any rules, on pallets of other sizes" (
  rules: Rules,
  deck: Deck,
  actions: [Action],
) {
  check_run(rules, deck.space(), actions)
}

// The robots work between the generated actions, to get the pallet past its first layer.
test "a cell agrees with the model in the upper layers, and from one pallet to the next" (
  rules: Rules,
  deck: Deck,
  rounds: [(Kind, Action, Action); 10],
) {
  steps = rounds.flat_map(((kind, first, second)) => {
    round: List<Action> = [
      :open(none),
      :supply(kind),
      :ask(:left),
      first,
      :place_several(:right),
      second,
      :put_down(:left),
      :clear_all,
      :resume,
    ]
    round
  })

  check_run(rules, deck.space(), steps)
}

// Each round announces weighed cartons, and tries to open a pallet that may have a limit.
test "a cell agrees with the model by weight, on pallets with and without a limit" (
  rounds: [(Rack?, Kind, Label, Action, Action); 10],
) {
  steps = rounds.flat_map(((limit, kind, label, first, second)) => {
    round: List<Action> = [
      if limit is some(it) { :open_limited(it) } else { :open(none) },
      :supply_weighed(kind, label),
      :ask(:left),
      first,
      :place_several(:right),
      second,
      :put_down(:left),
      :clear_all,
      :resume,
    ]
    round
  })

  check_run(usual_rules, euro_pallet(1000), [Action.end] + steps)
}

// Each round has robots report on cartons that have left the conveyor.
test "a cell agrees with the model for reports on cartons that are held, placed or thrown out" (
  rounds: [(Action, Action, Arm, u8); 8],
) {
  steps = rounds.flat_map(((first, second, arm, index)) => {
    round: List<Action> = [
      :supply(:large),
      :clear_all,
      :resume,
      :ask(:left),
      :ask(:right),
      :put_down(:right),
      first,
      :reject(:gone(index % 4), arm),
      :end,
      :withdraw(:held_by(:left)),
      :confirm(:gone(index), arm),
      second,
      :open(none),
      :confirm(:gone(index / 2), arm),
    ]
    round
  })

  check_run(usual_rules, euro_pallet(600), steps)
}

// Each round withdraws a recent carton, and one from any layer.
test "a cell agrees with the model when placed cartons are taken off" (
  is_weighed: Bool,
  rounds: [(Kind, Label, Action, u8, u8); 10],
) {
  steps = rounds.flat_map(((kind, label, action, recent, any_one)) => {
    round: List<Action> = [
      :open(none),
      if is_weighed { :supply_weighed(kind, label) } else { :supply(kind) },
      :place_several(:right),
      :ask(:left),
      :pause,
      action,
      :withdraw(:gone(recent % 4)),
      :withdraw(:gone(any_one)),
      :put_down(:left),
      :clear_all,
      :resume,
    ]
    round
  })

  check_run(usual_rules, euro_pallet(1000), steps)
}

// Weights from a checkweigher, of which most pairs are alike and some just aren't.
type Reading = Int where 100 <= it <= 107
type Tonnage = Int where 300 <= it <= 2000

// The queue leaves cartons waiting that are like those in the plan, but for a few grams.
test "a cell agrees with the model when alike cartons queue up, and some are rejected" (
  readings: [(Bool, Reading); 30],
  toughness: Toughness,
  limit: Tonnage?,
  rounds: [(Action, u8); 8],
) {
  var queue = List<Carton>()
  for index, (is_large, weight) in readings {
    kind: Kind = if is_large { :large } else { :medium }
    weighing = Weighing { weight, bears: 100 + 5 * toughness }
    queue.push(Carton { id: "c{index}", size: kind.size(), weighing })
  }

  var witness = Witness.new(usual_rules, euro_pallet(1600), queue, limit)
  for (action, index) in rounds {
    round: List<Action> = [
      :ask(:left),
      action,
      :reject(if index % 2 == 0 { :held_by(:left) } else { :due(index % 8 / 2) }, :left),
      :put_down(:left),
      :clear_all,
      :resume,
      :ask(:right),
      :put_down(:right),
    ]
    witness.run(round)
  }
}

test "a pallet can be taken apart in any order that its cartons allow" (
  has_ended: Bool,
  kinds: [Kind; 4],
  picks: [u8; 12],
) {
  var steps = kinds[..].map(kind => Action.supply(kind))
  steps.extend(List<Action>.filled(4, :place_several(:right)))
  steps.extend([Action.ask(:left), if has_ended { :end } else { :pause }])
  steps.extend(picks.map(pick => Action.withdraw(:gone(pick))))
  steps.extend(List.filled_by(17, index => Action.withdraw(:gone(u8(index)))))
  check_run(usual_rules, euro_pallet(600), steps)
}

// ## What a cell knows and remembers

const cube: Dimensions = Dimensions { length: 100, width: 100, height: 100 }

fn announce_and_reject(edit cell: Cell, id: Name) {
  cell.announce([Carton { id, size: cube }])
  cell.reject(id, "r1")
}

test "a cell knows up to 10,000 cartons" {
  size = Dimensions { length: 1, width: 1, height: 1 }
  var cell = Cell.new(usual_rules)
  cell.announce(List.filled_by(10_000, index => Carton { id: "c{index}", size }))
  expect cell.announce([Carton { id: "extra", size }]) fails :too_many
  cell.withdraw("c0")
  cell.announce([Carton { id: "extra", size }])
}

test "a cell remembers the last 10,000 cartons to leave, which don't count toward its limit" {
  var cell = Cell.new(usual_rules)
  announce_and_reject(edit cell, "x")
  for index in 0..9999 { announce_and_reject(edit cell, "c{index}") }
  expect cell.announce([Carton { id: "x", size: cube }]) fails :duplicate

  announce_and_reject(edit cell, "last")
  cell.announce([Carton { id: "x", size: cube }])
  cell.announce(List.filled_by(9999, index => Carton { id: "d{index}", size: cube }))
  expect cell.announce([Carton { id: "extra", size: cube }]) fails :too_many
}

test "a cell remembers what was handed out for its latest pallet, however many have left since" {
  var cell = Cell.new(usual_rules)
  cell.announce([Carton { id: "x", size: cube }])
  cell.open_pallet(euro_pallet(600))
  expect cell.next("r2") is :place(_)
  cell.confirm("x", "r2")
  cell.end_pallet()
  for index in 0..10_000 { announce_and_reject(edit cell, "c{index}") }
  expect cell.announce([Carton { id: "x", size: cube }]) fails :duplicate

  cell.open_pallet(euro_pallet(600))
  cell.announce([Carton { id: "x", size: cube }])
}

test "a stray raises an alarm for as long as it's remembered, and the alarm outlasts that" {
  var cell = Cell.new(usual_rules)
  cell.announce([Carton { id: "x", size: cube }])
  cell.open_pallet(euro_pallet(600))
  expect cell.next("r2") is :place(_)
  cell.end_pallet()
  for index in 0..10_000 { announce_and_reject(edit cell, "c{index}") }
  cell.withdraw("x")
  cell.confirm("x", "r2")
  cell.confirm("c0", "r2")

  cell.open_pallet(euro_pallet(600))
  announce_and_reject(edit cell, "last")
  for id in ["x", "c0"] { expect cell.confirm(id, "r2") fails :not_yours }
  expect cell.alarms.map(alarm => alarm.carton) == ["x", "c0"]
}

// ## How full a pallet gets, and with which cartons

// Has one robot place all that it's handed on a tall pallet.
fn build_pallet(cartons: [Carton]) -> List<Placement> {
  var cell = Cell.new(usual_rules), placed = List<Placement>()
  cell.announce(cartons)
  cell.open_pallet(euro_pallet(1600))
  while cell.next("r1") is :place(placement) {
    cell.confirm(placement.carton.id, "r1")
    placed.push(placement)
  }

  placed
}

test "a rejection in the first layer doesn't leave the load standing as two columns" {
  size = Dimensions { length: 700, width: 540, height: 300 }
  var cell = Cell.new(usual_rules), placed = List<Placement>()
  cell.announce(List.filled_by(40, index => Carton { id: "c{index}", size }))
  cell.open_pallet(euro_pallet(1600))
  while cell.next("r1") is :place(placement) {
    if placement.carton.id == "c1" {
      cell.reject(placement.carton.id, "r1")
    } else {
      cell.confirm(placement.carton.id, "r1")
      placed.push(placement)
    }
  }

  // Wherever the load might part, some carton lies across.
  spans = placed.map(placement => placement.footprint().x)
  expect placed.size == 10
  for at in 300..=900 { expect spans.any(span => span.from < at < span.to) }
}

// None of these can be the pallet's last carton if it stands at 1,000 mm or lower.
type Side = Int where 50 <= it <= 800
type Rise = Int where 50 <= it <= 400
data Parcel { length: Side, width: Side, height: Rise }

test "weak cartons of any sizes cost nothing to the layers that they stay out of" (
  parcels: [Parcel; 2],
  are_weak_first: Bool,
) {
  kind = each(Kind.large, :medium)
  strong = weighed(cartons_of(60, kind.length, kind.width, kind.height), 5000, 300_000)
  var weak = List<Carton>()
  for index, it in parcels {
    weak.extend(weighed(cartons_of(5, it.length, it.width, it.height, "{index}-"), 2000, 0))
  }

  mixed = build_pallet(if are_weak_first { weak + strong } else { strong + weak })
  level = min(mixed.first_where(it => weak.has(it.carton))?.z else 1000, 1000)
  expect mixed.count(it => it.z <= level and strong.has(it.carton))
    >= build_pallet(strong).count(it => it.z <= level)
}
