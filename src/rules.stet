// The stacking rules, in the words of SPEC.md. Only claims use these functions. They share nothing
// with the code that they judge, so keep them apart from geometry.stet.
import ./cartons { Dimensions }
import ./geometry { Axis, Coordinate, Placement }

pub type Percent = Int where 1 <= it <= 100

// What the server is configured with.
pub data Rules { support_percent: Percent, seam_offset: Coordinate }

spec fn start(placement: Placement, axis: Axis) -> Int {
  if axis is :x { placement.x } else { placement.y }
}

spec fn extent(placement: Placement, axis: Axis) -> Int {
  size = placement.carton.size
  if (axis is :x) == (placement.turn is :lengthwise) { size.length } else { size.width }
}

spec fn end(placement: Placement, axis: Axis) -> Int {
  start(placement, axis) + extent(placement, axis)
}

pub spec fn top(placement: Placement) -> Int { placement.z + placement.carton.size.height }

// The carton doesn't overhang the pallet, or stand higher than the load may.
pub spec fn is_within(placement: Placement, space: Dimensions) -> Bool {
  end(placement, :x) <= space.length
    and end(placement, :y) <= space.width
    and top(placement) <= space.height
}

spec fn are_apart(a: Placement, b: Placement, axis: Axis) -> Bool {
  end(a, axis) <= start(b, axis) or end(b, axis) <= start(a, axis)
}

pub spec fn overlap(a: Placement, b: Placement) -> Bool {
  not (are_apart(a, b, :x) or are_apart(a, b, :y) or top(a) <= b.z or top(b) <= a.z)
}

// Some part of `upper` is straight above `lower`, whether or not they touch.
pub spec fn is_above(upper: Placement, lower: Placement) -> Bool {
  top(lower) <= upper.z and not are_apart(upper, lower, :x) and not are_apart(upper, lower, :y)
}

spec fn common_length(a: Placement, b: Placement, axis: Axis) -> Int {
  max(min(end(a, axis), end(b, axis)) - max(start(a, axis), start(b, axis)), 0)
}

// The square millimetres over which `upper` touches `lower`.
pub spec fn contact_area(upper: Placement, lower: Placement) -> Int {
  if top(lower) != upper.z { return 0 }
  common_length(upper, lower, :x) * common_length(upper, lower, :y)
}

pub spec fn is_supported(placement: Placement, below: [Placement], percent: Int) -> Bool {
  size = placement.carton.size
  100 * below.sum(lower => contact_area(placement, lower)) >= percent * (size.length * size.width)
}

// If the carton is unweighed, it touches no weighed carton below.
pub spec fn spares_weighed(placement: Placement, below: [Placement]) -> Bool {
  placement.carton.weighing is not none or every lower in below {
    lower.carton.weighing is none or contact_area(placement, lower) == 0
  }
}

spec fn shorter_side(placement: Placement) -> Int {
  min(placement.carton.size.length, placement.carton.size.width)
}

// Where the seam from `a` toward `b` starts and ends, if they're apart on this axis. It's the whole
// gap between them, unless one of them would fit in that, and then it's just `a`'s side.
spec fn seam(a: Placement, b: Placement, axis: Axis) -> (Int, Int) {
  (from, to, side) = if end(a, axis) <= start(b, axis) {
    (end(a, axis), start(b, axis), end(a, axis))
  } else {
    (end(b, axis), start(a, axis), start(a, axis))
  }

  if to - from < min(shorter_side(a), shorter_side(b)) { (from, to) } else { (side, side) }
}

// The seam where `a` faces `b` is within `offset` of the one where `c` faces `d`, over some stretch
// that all four share.
pub spec fn seams_clash(
  a: Placement,
  b: Placement,
  c: Placement,
  d: Placement,
  across: Axis,
  offset: Int,
) -> Bool {
  along: Axis = if across is :x { :y } else { :x }
  are_apart(a, b, across)
    and are_apart(c, d, across)
    and seam(a, b, across).0 - seam(c, d, across).1 <= offset
    and seam(c, d, across).0 - seam(a, b, across).1 <= offset
    and max(max(start(a, along), start(b, along)), max(start(c, along), start(d, along)))
      < min(min(end(a, along), end(b, along)), min(end(c, along), end(d, along)))
}

// The seam where `a` faces `b`, if there is one, keeps clear of all the seams below.
pub spec fn is_offset(a: Placement, b: Placement, below: [Placement], offset: Int) -> Bool {
  every c in below {
    every d in below {
      not seams_clash(a, b, c, d, :x, offset) and not seams_clash(a, b, c, d, :y, offset)
    }
  }
}

// Seen from above, this point lies between the two cartons, and neither would fit in the gap.
pub spec fn is_in_crack(a: Placement, b: Placement, across: Axis, at: Int, along: Int) -> Bool {
  other: Axis = if across is :x { :y } else { :x }
  width = start(b, across) - end(a, across)
  end(a, across) <= at <= start(b, across)
    and start(a, other) <= along < end(a, other)
    and start(b, other) <= along < end(b, other)
    and width < min(extent(a, :x), extent(a, :y))
    and width < min(extent(b, :x), extent(b, :y))
}
