import ./audit
import ./cartons { Length }
import ./samples { euro_pallet, usual_rules }

const space: Dimensions = euro_pallet(600)

// A pallet, with the conveyor that feeds it.
type Bench {
  pallet: Pallet = Pallet.new(space, usual_rules),
  due: List<Carton> = [],
  count: Int = 0,
}

fn Bench.supply(edit self, count: Size, length: Length = 400) {
  for _ in 0..count {
    @count += 1
    @due.push(Carton { id: "c{@count}", size: Dimensions { length, width: 300, height: 200 } })
  }

  @pallet.replan(@due)
}

fn Bench.hand_out(edit self, robot: Name) -> Placement? {
  placement = try @pallet.hand_out(robot)
  @due.retain(carton => carton.id != placement.carton.id)
  placement
}

// Places every carton that can be, and returns them in order.
fn Bench.build(edit self) -> List<Placement> {
  var placed = List<Placement>()
  while @hand_out("r1") is some(placement) {
    @pallet.confirm(placement.carton.id, "r1") catch _ { panic("it's r1's") }
    placed.push(placement)
    if not @pallet.is_layer_under_way() { @pallet.replan(@due) }
  }

  placed
}

test "cartons are handed out in the conveyor's order, until the pallet is full" {
  var bench = Bench {}
  bench.supply(30)
  placed = bench.build()
  bench.pallet.close_if_full(bench.due)
  expect placed.size >= 20 and bench.pallet.status is :full
  expect placed.map(it => it.carton.id) == List.filled_by(placed.size, index => "c{index + 1}")
  expect audit.fault(placed, space, usual_rules) == ""
}

test "a pallet that runs out of cartons waits, and later ones go on with the same layer" {
  var bench = Bench {}
  bench.supply(1, length: 1300)
  for _ in 0..6 {
    bench.supply(1)
    expect bench.build().map(it => it.z) == [0]
    bench.pallet.close_if_full(bench.due)
    expect bench.pallet.status is :building
  }
}

test "the next layer waits for the last carton of this one" {
  var bench = Bench {}
  bench.supply(30)
  last = bench.hand_out("r2") else panic("there's a plan")
  expect bench.build().size == 7
  bench.supply(1)
  expect bench.hand_out("r1") is none and bench.pallet.held_by("r2") == last

  expect bench.pallet.confirm(last.carton.id, "r1") fails :not_yours
  bench.pallet.confirm(last.carton.id, "r2")
  bench.pallet.replan(bench.due)
  expect bench.hand_out("r1")?.z == 200 and bench.pallet.held_by("r2") is none
}

test "a carton of the same size gets the spot of one that's taken off, and the pallet still fills" {
  count = each(1..=12)
  var bench = Bench {}, untouched = Bench {}, placed = List<Placement>()
  bench.supply(30, length: 500)
  untouched.supply(30, length: 500)
  for _ in 0..count {
    placement = bench.hand_out("r1") else panic("the pallet takes 12 cartons")
    bench.pallet.confirm(placement.carton.id, "r1")
    if not bench.pallet.is_layer_under_way() { bench.pallet.replan(bench.due) }
    placed.push(placement)
  }

  damaged = placed.pop() else panic("one was placed")
  bench.pallet.withdraw(damaged.carton.id, bench.due)
  rest = bench.build()
  expect rest.any(it => it.z == damaged.z and it.footprint() == damaged.footprint())
  expect placed.size + rest.size == untouched.build().size
  expect audit.fault(placed + rest, space, usual_rules) == ""
}

test "a rejection anywhere in the second layer keeps the interlock, and moves nothing" {
  before_rejection = each(8..14)
  var bench = Bench {}, placed = List<Placement>()
  bench.supply(14)
  for _ in 0..before_rejection {
    placement = bench.hand_out("r1") else panic("two layers take 14 cartons")
    bench.pallet.confirm(placement.carton.id, "r1")
    bench.pallet.replan(bench.due)
    placed.push(placement)
  }

  rejected = bench.hand_out("r1") else panic("two layers take 14 cartons")
  bench.pallet.reject(rejected.carton.id, bench.due)
  bench.supply(6, length: 250)
  rest = bench.build()
  expect rest.count(it => it.z == 200) >= 14 - before_rejection
  expect audit.fault(placed + rest, space, usual_rules) == ""
  expect (bench.pallet.stack.lower + [bench.pallet.stack.top]).flat_map(it => it.placements)
    == placed + rest
}
