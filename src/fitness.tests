import ./geometry { Placement }
import ./samples { cartons_of, euro_pallet, usual_rules }

test "a carton is set aside if it's less than half as fit as the best, or if none can carry" {
  cartons = cartons_of(4, 400, 300, 200)
  fitness: List<Fitness> = [:carries(0.4), :carries(0.8), :carries(0.39), :too_heavy]
  expect without_weak(cartons, fitness) == cartons[..2]
  expect without_weak(cartons[..2], [:carries(0.0), :too_heavy]).is_empty()
}

test "the first drafts only get the standards that make a difference, the strictest first" {
  expect first_standards([:carries(1.0), :carries(0.75)]) == [lenient]
  expect first_standards([:too_heavy]) == [lenient, :any_carton]
  expect first_standards([:too_heavy, :carries(0.74), :carries(1.0)])
    == [Standard.at_least(0.75), lenient, :any_carton]
}

test "a choosy draft takes a weak carton that's too short to carry, but not one that's too heavy" {
  carrier = cartons_of(1, 400, 300, 200)[0]
  var layer = Layer.first(euro_pallet(1600), usual_rules)
  expect layer.add(Placement { carton: carrier, x: 0, y: 0, z: 0, turn: :lengthwise })

  choosy = Standard.choosy(:carries(1.0))
  short = Dimensions { ..carrier.size, height: 199 }
  expect not choosy.admits(:carries(0.0), carrier.size, layer)
  expect choosy.admits(:carries(0.0), short, layer) and not choosy.admits(:too_heavy, short, layer)
  expect Standard.any_carton.admits(:too_heavy, carrier.size, layer)
}
