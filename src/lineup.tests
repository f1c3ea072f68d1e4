import ./cartons { Dimensions, Limit, Strength, Weighing, Weight }
import ./rules { Rules }
import ./samples { euro_pallet, usual_rules }

const half: Dimensions = Dimensions { length: 600, width: 800, height: 200 }

fn carton(id: Name, weight: Weight, bears: Strength = 0) -> Carton {
  Carton { id, size: half, weighing: Weighing { weight, bears } }
}

// Two cartons side by side, which cover the pallet.
fn pair(left: Carton, right: Carton, z: Int = 0) -> List<Placement> {
  [
    Placement { carton: left, x: 0, y: 0, z, turn: :lengthwise },
    Placement { carton: right, x: 600, y: 0, z, turn: :lengthwise },
  ]
}

// The seams don't matter here, since a lineup never moves a spot.
fn stack_on(below: [Placement], limit: Limit? = none) -> Stack {
  var stack = Stack.new(euro_pallet(1600), Rules { ..usual_rules, seam_offset: 0 }, limit)
  expect stack.add(below)
  if not below.is_empty() { stack.begin_layer() }
  stack
}

// The barcodes from left to right, once the left carton of `planned` has been rejected.
fn refilled(stack: Stack, planned: [Placement], spares: [Carton]) -> Text? {
  placements = try refill(stack, planned, planned[0], [planned[1].carton] + spares)
  placements.sorted_by(it => it.x).map(it => Text(it.carton.id)).join(" ")
}

test "a freed spot goes to the oldest alike carton that the weight rules allow" {
  planned = pair(carton("a", 1000), carton("b", 1000))
  unlike = [carton("heavy", 1051), carton("light", 952), carton("strong", 1000, bears: 1)]
  spares = unlike[..] + [carton("c", 1050), carton("d", 1020), carton("e", 953)]
  (limit, expected) = each((2050, "c b"), (2049, "d b"), (2019, "e b"))
  expect refilled(stack_on([], limit), planned, spares) == expected
  expect refilled(stack_on([], limit), planned, unlike) is none
}

test "a planned carton makes way for a lighter one, if that's what keeps both spots" {
  planned = pair(carton("a", 1000), carton("b", 1040))
  spares = [carton("c", 1020), carton("d", 1020)]
  expect refilled(stack_on([], limit: 2040), planned, spares) == "c d"
  expect refilled(stack_on([], limit: 2040), planned, spares[..1]) is none
}

test "a planned carton moves to the freed spot, if only its own can take the newcomer" {
  stack = stack_on(pair(carton("weak", 1, bears: 1000), carton("strong", 1, bears: 1010)))
  planned = pair(carton("a", 1000), carton("b", 1000), z: 200)
  expect refilled(stack, planned, [carton("c", 1010)]) == "b c"
  expect refilled(stack, planned, [carton("c", 1011)]) is none
}
