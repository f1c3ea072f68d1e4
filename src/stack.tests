import ./cartons { Carton }
import ./geometry { Coordinate }

fn box_at(id: Name, x: Coordinate, z: Coordinate) -> Placement {
  size = Dimensions { length: 400, width: 400, height: 200 }
  Placement { carton: Carton { id, size }, x, y: 0, z, turn: :lengthwise }
}

test "a layer lies on the one before, which is open again once the top one is emptied" {
  space = Dimensions { length: 800, width: 400, height: 400 }
  var stack = Stack.new(space, Rules { support_percent: 75, seam_offset: 30 })
  expect stack.add(box_at("a", 0, 0))

  stack.begin_layer()
  expect not stack.add(box_at("b", 400, 0)) and not stack.add(box_at("b", 400, 200))
  expect stack.add(box_at("b", 0, 200))
  stack.drop_empty_layer()
  expect stack.lower.size == 1

  stack.remove("b")
  stack.drop_empty_layer()
  expect stack.add(box_at("b", 400, 0))
}
