// Works out what each carton of a stack carries, in grams.
import ./layer { Layer }

// The part of `burden` that goes through one contact. `support` is the area of all of them.
pub fn share(burden: Int, area: Int, support: Int) -> Int { (burden * area).ceil_div(support) }

// The load on each carton of each layer, from the deck up.
pub fn of_layers(lower: [Layer], top: Layer) -> List<List<Int>> {
  var loads = List.filled(lower.size + 1, List<Int>())
  loads[lower.size] = List.filled(top.placements.size, 0)
  for level in reverse 0..lower.size {
    above = if level + 1 < lower.size { lower[level + 1] } else { top }
    loads[level] = passed_down(above, loads[level + 1])
  }

  loads
}

// Whether some carton would carry more than it bears.
pub fn crushes(lower: [Layer], top: Layer) -> Bool {
  if not lower.any(layer => layer.has_weighed_cartons()) { return false }

  loads = of_layers(lower, top)
  for level, layer in lower {
    for index, placement in layer.placements {
      if placement.carton.weighing is some(it) and loads[level][index] > it.bears { return true }
    }
  }

  false
}

// The loads on the cartons below a layer, given those on its own.
fn passed_down(layer: Layer, loads: [Int]) -> List<Int> {
  var passed = List.filled(layer.below.size, 0)
  for index, upper in layer.placements {
    burden = upper.carton.known_weight() + loads[index]
    pass_on(burden, layer.contacts(upper.footprint()), edit passed)
  }

  passed
}

// Shares one carton's burden among those below it, which it touches over these areas.
pub fn pass_on(burden: Int, areas: [Int], edit loads: [Int]) {
  support = areas.sum()
  for index, area in areas {
    if area > 0 { loads[index] += share(burden, area, support) }
  }
}
