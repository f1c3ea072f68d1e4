// A slow, plain check of a whole pallet, written from SPEC.md. It calls none of the program's code,
// and works out the layers and their seams for itself.
import ./cartons { Carton, Dimensions }
import ./geometry { Placement }
import ./rules { Rules }

// Each array has an item for x, y and z.
data Block { low: [Int; 3], high: [Int; 3] }
data Seam { axis: Int, near: Int, far: Int, from: Int, to: Int }

fn block_of(placement: Placement) -> Block {
  size = placement.carton.size
  low: [Int; 3] = [placement.x, placement.y, placement.z]
  var extent: [Int; 3] = [size.length, size.width, size.height]
  if placement.turn is :crosswise { extent.swap(0, 1) }
  Block { low, high: [low[0] + extent[0], low[1] + extent[1], low[2] + extent[2]] }
}

fn common(a: Block, b: Block, axis: Int) -> Int {
  max(0, min(a.high[axis], b.high[axis]) - max(a.low[axis], b.low[axis]))
}

fn seams_of(layer: [Block]) -> List<Seam> {
  var seams = List<Seam>()
  for axis in 0..2 {
    for a in layer {
      for b in layer {
        length = common(a, b, 1 - axis)
        if a.high[axis] > b.low[axis] or length == 0 { continue }
        from = max(a.low[1 - axis], b.low[1 - axis])
        gap = Seam { axis, near: a.high[axis], far: b.low[axis], from, to: from + length }
        seams.extend([Seam { ..gap, far: gap.near }, Seam { ..gap, near: gap.far }])
        if [a, b].all(it => every side in 0..2 { gap.far - gap.near < common(it, it, side) }) {
          seams.push(gap)
        }
      }
    }
  }

  seams
}

pub fn has_overlap(placements: [Placement]) -> Bool {
  blocks = placements.map(block_of)
  for index, a in blocks {
    if blocks[..index].any(b => common(a, b, 0) * common(a, b, 1) * common(a, b, 2) > 0) {
      return true
    }
  }

  false
}

// Whether `lower` would hit one of these cartons if it were lifted straight up.
pub fn is_covered(lower: Placement, placements: [Placement]) -> Bool {
  it = block_of(lower)
  shaft = Block { low: [it.low[0], it.low[1], it.high[2]], high: [it.high[0], it.high[1], 20_000] }
  placements.map(block_of).any(other => every axis in 0..3 { common(shaft, other, axis) > 0 })
}

fn contact(upper: Block, lower: Block) -> Int {
  if lower.high[2] == upper.low[2] { common(upper, lower, 0) * common(upper, lower, 1) } else { 0 }
}

// What each carton carries, worked out from the highest carton down.
pub fn loads(placements: [Placement]) -> List<Int> {
  blocks = placements.map(block_of)
  var carried = List.filled(blocks.size, 0)
  for upper in List.filled_by(blocks.size, it => it).sorted_by(it => -blocks[it].low[2]) {
    passed_on = carried[upper] + (placements[upper].carton.weighing?.weight else 0)
    whole = blocks.sum(lower => contact(blocks[upper], lower))
    for index, lower in blocks {
      part = contact(blocks[upper], lower)
      if part > 0 { carried[index] += (passed_on * part + whole - 1) / whole }
    }
  }

  carried
}

pub fn are_alike(a: Carton, b: Carton) -> Bool {
  a.size == b.size and match (a.weighing, b.weighing) {
    (some(x), some(y)) =>
      x.bears == y.bears and 20 * (x.weight - y.weight).abs() <= min(x.weight, y.weight)
    (none, none) => true
    else => false
  }
}

pub fn weight_fault(placements: [Placement]) -> Str {
  for index, load in loads(placements) {
    lower = placements[index]
    weighing = lower.carton.weighing else continue
    if load > weighing.bears { return "crushed" }
    if placements.any(
      it => it.carton.weighing is none and contact(block_of(it), block_of(lower)) > 0
    ) {
      return "unweighed"
    }
  }

  ""
}

// Returns a rule that the pallet breaks, or "" if it keeps them all.
pub fn fault(placements: [Placement], space: Dimensions, rules: Rules) -> Str {
  if has_overlap(placements) { return "overlap" }
  blocks = placements.map(block_of)
  if blocks.any(
    it => it.high[0] > space.length or it.high[1] > space.width or it.high[2] > space.height
  ) {
    return "overhang"
  }

  var below = List<Block>()
  for floor in Set.of(blocks.map(it => it.low[2])).keys().sorted() {
    layer = blocks.filter(it => it.low[2] == floor)
    for upper in layer {
      support = blocks
        .filter(it => it.high[2] == floor)
        .sum(it => common(it, upper, 0) * common(it, upper, 1))
      footprint = common(upper, upper, 0) * common(upper, upper, 1)
      if floor > 0 and support * 100 < footprint * rules.support_percent { return "support" }
    }

    seams_below = seams_of(below)
    for upper in seams_of(layer) {
      for lower in seams_below {
        is_beside = upper.axis == lower.axis and upper.from < lower.to and lower.from < upper.to
        distance = max(upper.near - lower.far, lower.near - upper.far)
        if is_beside and distance <= rules.seam_offset { return "seam" }
      }
    }

    below = layer
  }

  weight_fault(placements)
}
