import ./cartons { Carton, Name, Weighing }
import ./geometry { Coordinate }
import ./samples { usual_rules }

fn box_at(id: Name, x: Coordinate, z: Coordinate, weighing: Weighing? = none) -> Placement {
  size = Dimensions { length: 400, width: 400, height: 200 }
  Placement { carton: Carton { id, size, weighing }, x, y: 0, z, turn: :lengthwise }
}

fn empty_stack(limit: Limit? = none) -> Stack {
  space = Dimensions { length: 800, width: 400, height: 600 }
  Stack.new(space, usual_rules, limit)
}

test "a layer lies on the one before, which is open again once the top one is emptied" {
  space = Dimensions { length: 800, width: 400, height: 400 }
  var stack = Stack.new(space, usual_rules)
  expect stack.add([box_at("a", 0, 0)])

  stack.begin_layer()
  expect not stack.add([box_at("b", 400, 0)]) and not stack.add([box_at("b", 400, 200)])
  expect stack.add([box_at("b", 0, 200)])
  stack.drop_empty_layers()
  expect stack.lower.size == 1

  stack.remove(box_at("b", 0, 200))
  stack.drop_empty_layers()
  expect stack.add([box_at("b", 400, 0)])
}

test "weight reaches all the way down, and cartons that would crush another are all refused" {
  var stack = empty_stack()
  expect stack.add([box_at("a", 0, 0, Weighing { weight: 1, bears: 50 })])
  stack.begin_layer()
  expect stack.add([box_at("b", 0, 200, Weighing { weight: 30, bears: 99 })])
  stack.begin_layer()
  expect not stack.add([box_at("c", 0, 400, Weighing { weight: 21, bears: 0 })])
  expect stack.top.placements.is_empty()
  expect stack.add([box_at("c", 0, 400, Weighing { weight: 20, bears: 0 })])
}

test "an unweighed carton can't rest on a weighed one, even by a millimetre" {
  var stack = empty_stack()
  strong = Weighing { weight: 1, bears: 10_000_000 }
  expect stack.add([box_at("a", 0, 0), box_at("b", 400, 0, strong)])
  stack.begin_layer()
  expect not stack.add([box_at("c", 1, 200)]) and stack.add([box_at("c", 0, 200)])
}

test "the cartons may weigh just the limit, and none may be unweighed" {
  var stack = empty_stack(limit: 30)
  expect not stack.add([box_at("a", 0, 0)])
  expect stack.add([box_at("a", 0, 0, Weighing { weight: 10, bears: 99 })])
  (weight, is_allowed) = each((10, true), (11, false))
  expect stack.add([box_at("b", 400, 0, Weighing { weight: 10, bears: 0 })])
  stack.begin_layer()
  expect stack.add([box_at("c", 0, 200, Weighing { weight, bears: 0 })]) == is_allowed
}

test "a carton that's taken out of a lower layer stops counting, as weight and as support" {
  var stack = empty_stack(limit: 30)
  light = Weighing { weight: 10, bears: 99 }
  (a, b, c) = (box_at("a", 0, 0, light), box_at("b", 400, 0, light), box_at("c", 0, 200, light))
  expect stack.add([a, b])
  stack.begin_layer()
  expect stack.add([c])

  stack.remove(b)
  expect stack.lower[0].placements == [a] and stack.top.placements == [c]
  expect stack.allowance() == 10
  stack.remove(c)
  expect not stack.add([box_at("c", 400, 200, light)]) and stack.add([c])
}
