import ./audit
import ./cartons { Dimensions, Limit, Weighing }
import ./rules { Rules }
import ./samples { cartons_of, euro_pallet, usual_rules, weighed }

const space: Dimensions = euro_pallet(1600)

// Plans layer after layer, and returns all of their cartons.
fn build(cartons: [Carton], rules: Rules = usual_rules) -> List<Placement> {
  var stack = Stack.new(space, rules), due = copy cartons, stacked = List<Placement>()
  var two_below = List<Placement>()
  loop {
    planned = plan(stack, due, [two_below])
    if planned.is_empty() { return stacked }
    expect stack.add(planned)
    due.retain(carton => planned.all(placement => placement.carton.id != carton.id))
    stacked.extend(planned)
    two_below = stack.top.below
    stack.begin_layer()
  }
}

fn percent_filled(placements: [Placement]) -> Int {
  volume = placements.sum(placement => placement.footprint().area() * placement.carton.size.height)
  100 * volume / (1200 * 800 * 1600)
}

test "common cartons fill three quarters of a pallet, to its full height" {
  cartons = each(
    cartons_of(100, 400, 300, 200),
    cartons_of(100, 600, 400, 200),
    cartons_of(10, 600, 400, 300) + cartons_of(30, 400, 300, 200) + cartons_of(60, 300, 200, 100),
  )
  stacked = build(cartons)
  expect audit.fault(stacked, space, usual_rules) == ""
  expect percent_filled(stacked) >= 75 and stacked.any(placement => placement.top() == 1600)
}

test "a few cartons of different heights go side by side, and not in a tower" {
  stacked = build(
    cartons_of(1, 400, 300, 100) + cartons_of(1, 400, 300, 150) + cartons_of(1, 400, 300, 200)
  )
  expect stacked.map(placement => placement.z) == [0, 0, 0]
}

test "a tall carton joins a layer that has barely begun, but doesn't spoil one that's nearly full" {
  short_count = each(1, 7)
  var stack = Stack.new(space, usual_rules)
  expect stack.add(plan(stack, cartons_of(8, 400, 300, 100), [])[..short_count])
  expect plan(stack, cartons_of(20, 400, 300, 200), []).is_empty() == (short_count == 7)
}

test "a carton that's too large is left out, and one that only fits turned is turned" {
  stacked = build(
    cartons_of(1, 1201, 10, 10) + cartons_of(1, 10, 10, 1601) + cartons_of(1, 800, 1200, 1600)
  )
  expect stacked.map(placement => (placement.carton.size.length, placement.turn))
    == [(800, :crosswise)]
}

test "the audit notices each kind of fault" {
  [first, second] = build(cartons_of(2, 600, 800, 200)) else panic("both fit")
  expect audit.fault([first, Placement { ..second, x: 599 }], space, usual_rules) == "overlap"
  expect audit.fault([Placement { ..second, x: 601 }], space, usual_rules) == "overhang"
  expect audit.fault([first, Placement { ..second, z: 200 }], space, usual_rules) == "support"
  columns = [first, second, Placement { ..first, z: 200 }, Placement { ..second, z: 200 }]
  expect audit.fault(columns, space, usual_rules) == "seam"
}

test "any cartons are stacked by any rules" (sizes: [(Int, Int, Bool); 3], rules: Rules) {
  var cartons = List<Carton>()
  for index, (length, width, is_tall) in sizes {
    height = if is_tall { 300 } else { 200 }
    cartons.extend(
      cartons_of(5, 200 + length.floor_mod(600), 200 + width.floor_mod(600), height, "{index}-")
    )
  }

  stacked = build(cartons, rules)
  expect audit.fault(stacked, space, rules) == "" and not stacked.is_empty()
  expect Set.of(stacked.map(placement => placement.carton.id)).size == stacked.size
}

test "the audit notices a carton that's crushed, or that carries an unweighed one" {
  slabs = cartons_of(3, 1200, 800, 200)
  column = build(weighed(slabs, 10, 20))
  expect audit.loads(column) == [20, 10, 0] and audit.fault(column, space, usual_rules) == ""

  (top, fault) = each((weighed(slabs, 11, 20)[2], "crushed"), (slabs[2], "unweighed"))
  changed = column[..2] + [Placement { ..column[2], carton: top }]
  expect audit.fault(changed, space, usual_rules) == fault
}

test "weights that are well within what the cartons bear don't change the plan" {
  plain = cartons_of(10, 600, 400, 300) + cartons_of(30, 400, 300, 200)
  var checkweighed = List<Carton>()
  for index, carton in plain {
    checkweighed.push(Carton {
      ..carton,
      weighing: Weighing { weight: 5000 + index * 37 % 100, bears: 1_000_000 },
    })
  }

  unweighed_again = build(checkweighed).map(placement => Placement {
    ..placement,
    carton: Carton { ..placement.carton, weighing: none },
  })

  expect unweighed_again == build(plain)
}

// At a few grams, the rounding of shares decides whether a carton is crushed.
test "cartons of any weights are stacked without crushing one" (
  kinds: [(Int, Int, (u8, u8)?); 3],
  is_in_grams: Bool,
) {
  var cartons = List<Carton>()
  unit = if is_in_grams { 1 } else { 997 }
  for index, (length, width, weighing) in kinds {
    batch = cartons_of(8, 250 + length.floor_mod(400), 250 + width.floor_mod(400), 200, "{index}-")
    cartons.extend(match weighing {
      some((weight, bears)) => weighed(batch, unit * (1 + weight % 16), unit * (bears % 64))
      none => batch
    })
  }

  stacked = build(cartons)
  expect audit.fault(stacked, space, usual_rules) == "" and not stacked.is_empty()
}

test "a lighter carton takes a place that older ones of its size are too heavy for" {
  limit: Limit? = each(none, 150)
  slab = cartons_of(1, 1200, 800, 200)
  var stack = Stack.new(space, usual_rules, limit)
  expect stack.add(plan(stack, weighed(slab, 100, if limit is none { 50 } else { 999 }), []))
  stack.begin_layer()

  due = slab + weighed(slab, 70, 999) + weighed(slab, 50, 0) + weighed(slab, 51, 999)
  expect plan(stack, due, []).map(placement => placement.carton) == [due[2]]
}

fn strengths(placements: [Placement]) -> List<Int> {
  placements.filter_map(placement => placement.carton.weighing).map(it => Int(it.bears))
}

test "slabs that only stack one way are all stacked, whatever order they came in" (
  shuffle: [u8; 8],
) {
  order = List.filled_by(8, it => it).sorted_by(it => shuffle[it])
  slabs = order.flat_map(above => weighed(cartons_of(1, 1200, 800, 200), 1000, 1000 * above))
  expect strengths(build(slabs)) == [7000, 6000, 5000, 4000, 3000, 2000, 1000, 0]
}

test "older weak cartons get the top layer, even if there are enough strong ones" {
  slabs = cartons_of(9, 1200, 800, 400)
  stacked = build(weighed(slabs, 1000, 0) + weighed(slabs, 1000, 9000))
  expect strengths(stacked) == [9000, 9000, 9000, 0]
}

test "heavy cartons don't use up the strength that light ones could fill the pallet with" {
  cartons = cartons_of(60, 400, 300, 200)
  expect build(weighed(cartons, 20_000, 40_000) + weighed(cartons, 1000, 25_000)).size >= 50
}

// The weak cartons come first, and could be packed more tightly.
test "strong cartons go under weak ones of another size, and the pallet still fills" {
  (weak, strong) = each(
    (weighed(cartons_of(16, 600, 400, 200), 2000, 12_000), cartons_of(60, 300, 200, 200)),
    (weighed(cartons_of(30, 400, 300, 200), 2000, 10_000), cartons_of(50, 350, 250, 150)),
    (weighed(cartons_of(30, 400, 300, 200), 2000, 10_000), cartons_of(60, 400, 300, 100)),
  )
  stacked = build(weak + weighed(strong, 8000, 100_000))
  expect audit.fault(stacked, space, usual_rules) == "" and percent_filled(stacked) >= 70
  expect strengths(stacked.filter(placement => placement.z < 600)).min() == 100_000
}

test "slabs of different heights are stacked by strength too" (shuffle: [u8; 8]) {
  order = List.filled_by(8, it => it).sorted_by(it => shuffle[it])
  slabs =
    order.flat_map(above => weighed(cartons_of(1, 1200, 800, 200 - above), 1000, 1000 * above))
  expect strengths(build(slabs)) == [7000, 6000, 5000, 4000, 3000, 2000, 1000, 0]
}

test "small fragile cartons don't fill the gaps that the next layer has to bridge" {
  eggs = weighed(cartons_of(100, 200, 100, 200), 200, 0)
  stacked = build(eggs + weighed(cartons_of(60, 400, 300, 200), 12_000, 100_000))
  expect percent_filled(stacked) >= 80
}

test "unweighed cartons go under weighed ones, whichever came first" {
  unweighed = each(cartons_of(25, 400, 300, 200), cartons_of(40, 300, 200, 200))
  stacked = build(weighed(cartons_of(30, 400, 300, 200), 5000, 100_000) + unweighed)
  expect stacked.all(placement => placement.z >= 400 or not placement.carton.is_weighed())
  expect percent_filled(stacked) >= 70
}

test "a strong carton and a weak one go side by side, so that later ones still have a place" {
  one = cartons_of(1, 400, 300, 200)
  expect build(weighed(one, 2000, 0) + weighed(one, 9000, 90_000)).map(it => it.z) == [0, 0]
}

test "cartons that are too heavy don't use up the search for one that isn't" {
  var stack = Stack.new(space, usual_rules)
  for level in 0..8 {
    small = weighed(cartons_of(40, 200, 150, 100), 100, 5000 + level)
    expect stack.add(plan(stack, small, [stack.lower.last()?.below else []]))
    stack.begin_layer()
  }

  heavy = List.filled_by(60, it => weighed(cartons_of(1, 210 + it, 160, 100), 900_000, 900_000)[0])
  light = weighed(cartons_of(1, 200, 150, 100), 100, 0)
  expect plan(stack, heavy + light, []).map(placement => placement.carton) == light
}

test "a carton may take more than an even share of what the stack can carry" {
  var stack = Stack.new(space, usual_rules)
  expect stack.add(plan(stack, weighed(cartons_of(1, 1200, 800, 200), 1000, 5000), []))
  stack.begin_layer()

  half = cartons_of(1, 600, 800, 200)
  expect plan(stack, weighed(half, 4000, 0) + weighed(half, 1000, 0), []).size == 2
}
