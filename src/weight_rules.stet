// The rules on weight, in the owner's words. Only claims use these functions, so keep them apart
// from loads.stet. `layers` are those of one stack, from the deck up.
import ./geometry { Placement }
import ./layer { Layer }
import ./rules { contact_area }

pub spec fn weight(placement: Placement) -> Int {
  if placement.carton.weighing is some(it) { it.weight } else { 0 }
}

// `part` of `whole` of a burden, rounded up to a whole gram.
pub spec fn rounded_share(burden: Int, part: Int, whole: Int) -> Int {
  if part <= 0 or whole <= 0 { 0 } else { (burden * part + whole - 1) / whole }
}

// What `upper`, which is in `layer` and carries `its_load`, passes on to `lower`.
pub spec fn passed_on(layer: Layer, upper: Placement, its_load: Int, lower: Placement) -> Int {
  whole = layer.below.sum(each => contact_area(upper, each))
  rounded_share(weight(upper) + its_load, contact_area(upper, lower), whole)
}

// What a carton of `layers[level]` carries.
pub spec fn load(layers: [Layer], level: Int, lower: Placement) -> Int {
  decreases layers.size - level
  claim result >= 0

  if level < 0 or level + 1 >= layers.size { return 0 }
  above = layers[level + 1]
  above.placements.sum(upper => passed_on(above, upper, load(layers, level + 1, upper), lower))
}

pub spec fn bears(placement: Placement, grams: Int) -> Bool {
  if placement.carton.weighing is some(it) { grams <= it.bears } else { true }
}

pub spec fn crushes_nothing(layers: [Layer]) -> Bool {
  every level in 0..layers.size {
    every placement in layers[level].placements { bears(placement, load(layers, level, placement)) }
  }
}

pub spec fn total_weight(placements: [Placement]) -> Int { placements.sum(it => weight(it)) }

// Every carton is weighed, and together they weigh no more than the limit.
pub spec fn is_within_limit(lower: [Layer], top: Layer, limit: Int) -> Bool {
  (every layer in lower { are_weighed(layer.placements) })
    and are_weighed(top.placements)
    and lower.sum(layer => total_weight(layer.placements)) + total_weight(top.placements) <= limit
}

pub spec fn are_weighed(placements: [Placement]) -> Bool {
  every placement in placements { placement.carton.weighing is not none }
}

// However small the contact, a weighed carton puts at least a gram on one that it touches.
pub proof fn contact_adds_load(layers: [Layer], level: Int, upper: Placement, lower: Placement) {
  require 0 <= level < layers.size - 1, weight(upper) > 0, contact_area(upper, lower) > 0
  require layers[level + 1].placements.has(upper), layers[level + 1].below.has(lower)
  claim load(layers, level, lower) > 0
}

// ## Changes that can't crush anything

pub proof fn empty_layer_crushes_nothing(layers: [Layer], empty: Layer) {
  require empty.placements.is_empty()
  claim crushes_nothing(layers + [empty]) == crushes_nothing(layers)

  prove every level in 0..layers.size {
    every it in layers[level].placements {
      load(layers + [empty], level, it) == load(layers, level, it)
    }
  } by {
    empty_layer_adds_no_load(layers, empty, level, it)
  }
}

proof fn empty_layer_adds_no_load(layers: [Layer], empty: Layer, level: Int, lower: Placement) {
  require empty.placements.is_empty(), 0 <= level < layers.size
  decreases layers.size - level
  claim load(layers + [empty], level, lower) == load(layers, level, lower)

  if level + 1 < layers.size {
    above = layers[level + 1]
    prove every upper in above.placements {
      load(layers + [empty], level + 1, upper) == load(layers, level + 1, upper)
    } by {
      empty_layer_adds_no_load(layers, empty, level + 1, upper)
    }
  }
}

// A carton that carries nothing has been taken out of these layers.
pub spec fn are_without(after: [Layer], before: [Layer], gone: Placement) -> Bool {
  after.size == before.size and every level in 0..before.size {
    not before[level].rests_on(gone) and after[level].is_without(before[level], gone)
  }
}

pub proof fn removal_crushes_nothing(before: [Layer], after: [Layer], gone: Placement) {
  require are_without(after, before, gone), crushes_nothing(before)
  claim crushes_nothing(after)

  prove every level in 0..after.size {
    every it in after[level].placements { load(after, level, it) <= load(before, level, it) }
  } by {
    removal_adds_no_load(before, after, gone, level, it)
  }
}

proof fn removal_adds_no_load(
  before: [Layer],
  after: [Layer],
  gone: Placement,
  level: Int,
  lower: Placement,
) {
  require are_without(after, before, gone), 0 <= level < before.size
  decreases before.size - level
  claim load(after, level, lower) <= load(before, level, lower)

  if level + 1 < before.size {
    (was, now) = (before[level + 1], after[level + 1])
    prove every upper in now.placements {
      passed_on(now, upper, load(after, level + 1, upper), lower)
        <= passed_on(was, upper, load(before, level + 1, upper), lower)
    } by {
      removal_adds_no_load(before, after, gone, level + 1, upper)
      layer.keeps_its_support(was, upper, gone)
    }

    sum_le(
      now.placements,
      upper => passed_on(now, upper, load(after, level + 1, upper), lower),
      upper => passed_on(was, upper, load(before, level + 1, upper), lower),
    )
    filter_sum(
      was.placements,
      it => it != gone,
      upper => passed_on(was, upper, load(before, level + 1, upper), lower),
    )
  }
}

pub proof fn lighter_layers_weigh_less(before: [Layer], after: [Layer]) {
  require after.size == before.size
  require every level in 0..before.size {
    total_weight(after[level].placements) <= total_weight(before[level].placements)
  }

  claim after.sum(it => total_weight(it.placements))
    <= before.sum(it => total_weight(it.placements))

  if not before.is_empty() {
    lighter_layers_weigh_less(before[..before.size - 1], after[..after.size - 1])
  }
}
