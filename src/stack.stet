// The layers on one pallet, each lying on the one before. Only the top layer ever gains a carton.
import ./cartons { Dimensions, Limit }
import ./geometry { Placement }
import ./layer { Layer }
import ./loads
import ./rules { Rules, overlap }
import ./weight_rules { crushes_nothing, is_within_limit, total_weight }

pub type Stack {
  pub readonly lower: List<Layer> = [],  // The layers under the top one, from the deck up.
  pub readonly top: Layer,
  pub readonly limit: Limit?,
}
  // Each layer was checked against the cartons that really are below it, by the same rules.
  claim if @lower.is_empty() {
    @top.floor == 0
  } else {
    @lower[0].floor == 0 and lies_on(@top, @lower[@lower.size - 1])
  }
  claim every i in 1..@lower.size { lies_on(@lower[i], @lower[i - 1]) }

  // The top layer's size and rules are those of the whole stack.
  claim every layer in @lower { layer.space == @top.space and layer.rules == @top.rules }

  // No carton reaches into any higher layer.
  claim every layer in @lower { stays_under(layer, @top.floor) }
  claim every i in 0..@lower.size {
    every j in 0..i { stays_under(@lower[j], @lower[i].floor) }
  }

  // No weighed carton carries more than it bears, and the cartons keep within any limit.
  claim crushes_nothing(@lower + [@top])
  claim if @limit is some(limit) { is_within_limit(@lower, @top, limit) }

spec fn lies_on(upper: Layer, lower: Layer) -> Bool {
  upper.below == lower.placements
    and upper.floor > lower.floor
    and upper.space == lower.space
    and upper.rules == lower.rules
}

spec fn stays_under(layer: Layer, height: Int) -> Bool {
  every placement in layer.placements { rules.top(placement) <= height }
}

pub spec fn Stack.is_buried(self, placement: Placement) -> Bool {
  any layer in @lower { layer.placements.has(placement) }
}

pub spec fn Stack.has(self, placement: Placement) -> Bool {
  @top.placements.has(placement) or @is_buried(placement)
}

// No two cartons overlap, whichever layers they're in.
pub proof fn cartons_never_overlap(stack: Stack, a: Placement, b: Placement) {
  require stack.has(a), stack.has(b), a != b
  claim not overlap(a, b)
}

// Whichever layers they're in, nothing stands on a carton that bears nothing, and no unweighed
// carton stands on a weighed one.
pub proof fn fragile_cartons_are_spared(stack: Stack, upper: Placement, lower: Placement) {
  require stack.has(upper), stack.has(lower), rules.contact_area(upper, lower) > 0
  claim if lower.carton.weighing is some(it) { it.bears > 0 and upper.carton.weighing is not none }

  layers = stack.lower + [stack.top]
  prove any level in 0..layers.size { layers[level].placements.has(lower) }
  prove any level in 0..layers.size { layers[level].placements.has(upper) }
  prove every low in 0..layers.size {
    every high in 0..layers.size {
      if layers[low].placements.has(lower) and layers[high].placements.has(upper) {
        high == low + 1
      }
    }
  }

  prove every level in 0..layers.size - 1 {
    if layers[level].placements.has(lower)
        and layers[level + 1].placements.has(upper)
        and upper.carton.weighing is not none {
      weight_rules.load(layers, level, lower) > 0
    }
  } by {
    if layers[level].placements.has(lower)
        and layers[level + 1].placements.has(upper)
        and upper.carton.weighing is not none {
      weight_rules.contact_adds_load(layers, level, upper, lower)
    }
  }
}

pub fn Stack.new(space: Dimensions, rules: Rules, limit: Limit? = none) -> Stack {
  claim result.lower.is_empty() and result.top.placements.is_empty()
  claim result.top.space == space and result.top.rules == rules and result.limit == limit

  Stack { top: Layer.first(space, rules), limit }
}

pub fn Stack.known_weight(self) -> Int {
  claim result
    == @lower.sum(layer => total_weight(layer.placements)) + total_weight(@top.placements)

  @lower.sum(layer => layer.known_weight()) + @top.known_weight()
}

// How much more the cartons may weigh, if there's a limit.
pub fn Stack.allowance(self) -> Int? { (try @limit) - @known_weight() }

// Adds cartons to the top layer, unless that would break a rule. They come together, so that the
// stack is only weighed once.
pub fn Stack.add(edit self, placements: [Placement]) -> Bool {
  claim @top.placements
    == if result { old @top.placements + placements } else { old @top.placements }

  if placements.is_empty() { return true }

  var top = copy @top, allowance = @allowance()
  for placement in placements {
    invariant if @limit is some(limit) {
      is_within_limit(@lower, top, limit)
        and allowance
          == limit
            - @lower.sum(layer => total_weight(layer.placements))
            - total_weight(top.placements)
    }

    if not (placement.carton.is_allowed(allowance) and top.add(placement)) { return false }
    allowance = allowance.map(left => left - placement.carton.known_weight())
  }

  if loads.crushes(@lower, top) { return false }
  @top = top
  true
}

// Takes a carton that carries nothing out of whichever layer it's in.
pub fn Stack.remove(edit self, gone: Placement) {
  proved require every upper: Placement { not @has(upper) or rules.contact_area(upper, gone) == 0 }
  claim @top.placements == (old @top.placements).filter(it => it != gone)
  claim every it: Placement { @is_buried(it) == ((old self).is_buried(it) and it != gone) }
  claim @top.space == old @top.space and @top.rules == old @top.rules and @limit == old @limit

  prove every level in 0..@lower.size { not @lower[level].rests_on(gone) }

  // A replan takes out every planned carton, so those mustn't each cost a pass over the stack.
  if gone.z < @top.floor {
    for level in 0..@lower.size {
      invariant every done in 0..level { @lower[done].is_without((old @lower)[done], gone) }
      invariant every left in level..@lower.size { identical(@lower[left], (old @lower)[left]) }

      @lower[level].remove(gone)
    }
  }

  @top.remove(gone)
  prove every level in 0..@lower.size { @lower[level].is_without((old @lower)[level], gone) }
  prove every it: Placement { @is_buried(it) == ((old self).is_buried(it) and it != gone) }
  prove if @limit is not none { weight_rules.are_weighed(@top.placements) }
  prove if @limit is not none {
    every layer in @lower { weight_rules.are_weighed(layer.placements) }
  }

  proof weight_rules.lighter_layers_weigh_less(old @lower, @lower)
  proof weight_rules.removal_crushes_nothing(old @lower + [old @top], @lower + [@top], gone)
}

pub fn Stack.begin_layer(edit self) {
  require not @top.placements.is_empty()

  above = @top.above()
  proof weight_rules.empty_layer_crushes_nothing(@lower + [@top], above)
  @lower.push(replace(edit @top, above))
}

// While the top layer is empty, the one under it becomes the top again.
pub fn Stack.drop_empty_layers(edit self) {
  claim @is_trimmed_from(old self)

  while @top.placements.is_empty() and @lower.pop() is some(layer) {
    invariant @is_trimmed_from(old self)

    proof weight_rules.empty_layer_crushes_nothing(@lower + [layer], @top)
    @top = layer
  }
}

// The stacks differ only in empty layers at the top of `before`.
pub spec fn Stack.is_trimmed_from(self, before: Stack) -> Bool {
  (every it: Placement { @has(it) == before.has(it) })
    and (every layer in @lower { before.lower.has(layer) })
    and (@top == before.top or before.lower.has(@top))
    and @limit == before.limit
}
