import ./cartons { Carton, Length }
import ./samples { euro_pallet, usual_rules }

fn carton_at(
  x: Coordinate,
  y: Coordinate,
  z: Coordinate,
  length: Length = 400,
  height: Length = 200,
) -> Placement {
  size = Dimensions { length, width: 400, height }
  Placement { carton: Carton { id: "at-{x}-{y}-{z}", size }, x, y, z, turn: :lengthwise }
}

fn first_layer(placements: [Placement], support_percent: rules.Percent = 75) -> Layer {
  var layer = Layer.first(euro_pallet(1000), Rules { ..usual_rules, support_percent })
  for placement in placements { expect layer.add(placement) }
  layer
}

test "cartons may touch each other and the edge, but not overlap or overhang by a millimetre" {
  var layer = first_layer([carton_at(0, 0, 0)])
  expect not layer.add(carton_at(399, 399, 0))
  expect not layer.add(carton_at(801, 0, 0)) and not layer.add(carton_at(0, 401, 0))
  expect not layer.add(carton_at(400, 0, 0, height: 1001)) and not layer.add(carton_at(400, 0, 1))
  expect layer.add(carton_at(400, 0, 0, height: 1000)) and layer.add(carton_at(800, 400, 0))
}

test "a turned carton's length runs along the pallet's width" {
  var layer = first_layer([])
  expect not layer.add(Placement { ..carton_at(0, 0, 0, length: 801), turn: :crosswise })
  expect layer.add(Placement { ..carton_at(800, 0, 0, length: 800), turn: :crosswise })
}

test "exactly the configured share of support is enough" {
  var layer = first_layer([carton_at(0, 0, 0)]).above()
  expect not layer.add(carton_at(101, 0, 200)) and layer.add(carton_at(100, 0, 200))
}

test "a shorter carton gives no support" {
  var layer = first_layer([carton_at(0, 0, 0), carton_at(400, 0, 0, height: 199)]).above()
  expect not layer.add(carton_at(400, 0, 200)) and not layer.add(carton_at(200, 0, 200))
}

test "a seam has to be more than the offset from the one below" {
  seam = each(369, 370, 400, 430, 431)
  var layer = first_layer([carton_at(0, 0, 0), carton_at(400, 0, 0)]).above()
  expect layer.add(carton_at(0, 0, 200, length: seam))
  expect layer.add(carton_at(seam, 0, 200)) == (seam == 369 or seam == 431)
}

test "a gap doesn't hide a seam" {
  gap = each(1, 31, 300)
  var layer = first_layer([carton_at(0, 0, 0), carton_at(400 + gap, 0, 0)]).above()
  expect layer.add(carton_at(0, 0, 200)) and not layer.add(carton_at(400 + gap, 0, 200))
}

// The gap starts at 400, and the seam above is well clear of both its sides.
test "a seam can't lie over a gap, unless the gap has room for a carton" {
  (gap, is_allowed) = each((100, false), (399, false), (400, true))
  var layer =
    first_layer([carton_at(0, 0, 0), carton_at(400 + gap, 0, 0)], support_percent: 50).above()
  expect layer.add(carton_at(0, 0, 200, length: 450))
  expect layer.add(carton_at(450, 0, 200, length: 750)) == is_allowed
}

test "a gap can't lie over a seam, unless it has room for a carton" {
  (gap, is_allowed) = each((100, false), (299, false), (300, true))
  var layer = first_layer([carton_at(0, 0, 0), carton_at(400, 0, 0, length: 800)]).above()
  expect layer.add(carton_at(50, 0, 200, length: 300))
  expect layer.add(carton_at(350 + gap, 0, 200)) == is_allowed
}

test "seams may cross, or line up end to end" {
  below = first_layer([carton_at(0, 0, 0), carton_at(400, 0, 0), carton_at(0, 400, 0, length: 800)])
  var layer = below.above()
  expect layer.add(carton_at(0, 400, 200)) and layer.add(carton_at(400, 400, 200))

  layer = first_layer([carton_at(0, 0, 0), carton_at(400, 0, 0)]).above()
  flat = Carton { id: "flat", size: Dimensions { length: 800, width: 200, height: 200 } }
  expect [0, 200].all(y => layer.add(Placement { ..carton_at(0, y, 200), carton: flat }))
}
