// Works out what each carton of a stack carries, in grams.
import ./geometry { Placement }
import ./layer { Layer }
import ./weight_rules { bears, crushes_nothing, load, passed_on, rounded_share }

// The part of `burden` that goes through one contact. `support` is the area of all of them.
pub fn share(burden: Int, area: Int, support: Int) -> Int {
  claim if burden >= 0 and area > 0 and support > 0 {
    result == rounded_share(burden, area, support)
  }

  (burden * area).ceil_div(support)
}

// Each layer was checked against the cartons that really are below it.
pub spec fn are_stacked(layers: [Layer]) -> Bool {
  every level in 1..layers.size { layers[level].below == layers[level - 1].placements }
}

// The load on each carton of each layer, from the deck up.
pub fn of_layers(lower: [Layer], top: Layer) -> List<List<Int>> {
  proved require are_stacked(lower + [top])
  claim result.size == lower.size + 1
  claim every level in 0..=lower.size { are_loads(result[level], lower + [top], level) }

  var loads = List.filled(lower.size + 1, List<Int>())
  loads[lower.size] = List.filled(top.placements.size, 0)
  for level in reverse 0..lower.size {
    invariant every done in level..=lower.size { are_loads(loads[done], lower + [top], done) }

    above = if level + 1 < lower.size { lower[level + 1] } else { top }
    loads[level] = passed_down(above, loads[level + 1])
    proof loads_pass_down(lower + [top], level, loads[level + 1], loads[level])
  }

  loads
}

spec fn are_loads(loads: [Int], layers: [Layer], level: Int) -> Bool {
  0 <= level < layers.size
    and loads.size == layers[level].placements.size
    and every index in 0..loads.size {
      loads[index] == load(layers, level, layers[level].placements[index])
    }
}

// Whether some carton would carry more than it bears.
pub fn crushes(lower: [Layer], top: Layer) -> Bool {
  proved require are_stacked(lower + [top])
  claim result == not crushes_nothing(lower + [top])

  if not lower.any(layer => layer.has_weighed_cartons()) { return false }

  loads = of_layers(lower, top)
  for level, layer in lower {
    invariant every done in 0..level {
      every it in lower[done].placements { bears(it, load(lower + [top], done, it)) }
    }

    for index, placement in layer.placements {
      invariant every done in 0..index {
        bears(layer.placements[done], load(lower + [top], level, layer.placements[done]))
      }

      if placement.carton.weighing is some(it) and loads[level][index] > it.bears { return true }
    }
  }

  false
}

// The loads on the cartons below a layer, given those on its own.
fn passed_down(layer: Layer, loads: [Int]) -> List<Int> {
  proved require loads.size == layer.placements.size and every it in loads { it >= 0 }
  claim result.size == layer.below.size
  claim every at in 0..result.size {
    result[at] == from_first(loads.size, layer, loads, layer.below[at])
  }

  var passed = List.filled(layer.below.size, 0)
  for index, upper in layer.placements {
    invariant passed.size == layer.below.size
    invariant every at in 0..passed.size {
      passed[at] == from_first(index, layer, loads, layer.below[at])
    }

    burden = upper.carton.known_weight() + loads[index]
    pass_on(burden, layer.contacts(upper.footprint()), edit passed)
  }

  passed
}

// Shares one carton's burden among those below it, which it touches over these areas.
pub fn pass_on(burden: Int, areas: [Int], edit loads: [Int]) {
  require areas.size == loads.size
  claim if burden >= 0 and areas.all(area => area >= 0) {
    every at in 0..areas.size {
      loads[at] == (old loads)[at] + rounded_share(burden, areas[at], areas.sum())
    }
  }

  support = areas.sum()
  for index, area in areas {
    if area > 0 { loads[index] += share(burden, area, support) }
  }
}

// What the first `count` cartons of a layer pass on to one below.
spec fn from_first(count: Int, layer: Layer, loads: [Int], lower: Placement) -> Int {
  if count <= 0 or count > loads.size or count > layer.placements.size { return 0 }
  from_first(count - 1, layer, loads, lower)
    + passed_on(layer, layer.placements[count - 1], loads[count - 1], lower)
}

proof fn loads_pass_down(layers: [Layer], level: Int, upper: [Int], lower: [Int]) {
  require 0 <= level, are_stacked(layers), are_loads(upper, layers, level + 1)
  require lower.size == layers[level + 1].below.size
  require every at in 0..lower.size {
    lower[at] == from_first(upper.size, layers[level + 1], upper, layers[level + 1].below[at])
  }

  claim are_loads(lower, layers, level)
}
