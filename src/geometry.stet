// Where cartons are, seen from above. The origin is a corner of the pallet's deck. x runs along
// the pallet's length, y along its width, and z upward.
must not panic

import ./cartons { Carton, Dimensions, max_length }
import ./rules

pub type Coordinate = Int where 0 <= it <= max_length
type Edge = Int where 0 <= it <= 2 * max_length

pub type Axis = x | y

// Which way round a carton goes.
pub table Turn | degrees: Int {
  lengthwise   | 0   // Its length runs along x.
  crosswise    | 90  // Its length runs along y.
}

// x, y and z locate the carton's corner that's nearest the origin, once it has been turned.
pub data Placement { carton: Carton, x: Coordinate, y: Coordinate, z: Coordinate, turn: Turn }

pub data Span { from: Edge, to: Edge }
pub data Rectangle { x: Span, y: Span }

// A strip beside a carton, which covers `gap` on the axis `across`, and `along` on the other axis.
// Its gap may be as narrow as a line.
pub data Seam { across: Axis, gap: Span, along: Span }

pub fn Axis.other(self) -> Axis {
  if self is :x { :y } else { :x }
}

pub fn Turn.other(self) -> Turn {
  if self is :lengthwise { :crosswise } else { :lengthwise }
}

// The length that two spans have in common.
pub fn Span.shared_length(self, other: Span) -> Edge {
  max(min(@to, other.to) - max(@from, other.from), 0)
}

pub fn Span.overlaps(self, other: Span) -> Bool { max(@from, other.from) < min(@to, other.to) }

pub fn Span.at(edge: Edge) -> Span { Span { from: edge, to: edge } }

pub fn Rectangle.span(self, axis: Axis) -> Span {
  if axis is :x { @x } else { @y }
}

pub fn Rectangle.area(self) -> Int { (@x.to - @x.from) * (@y.to - @y.from) }

fn Rectangle.shorter_side(self) -> Int { min(@x.to - @x.from, @y.to - @y.from) }

pub fn Rectangle.overlaps(self, other: Rectangle) -> Bool {
  @x.overlaps(other.x) and @y.overlaps(other.y)
}

pub fn Rectangle.shared_area(self, other: Rectangle) -> Int {
  @x.shared_length(other.x) * @y.shared_length(other.y)
}

// The seam where this rectangle faces `other`, if it does. That's the whole gap between them,
// unless there's room in it for either one, and then it's just this one's side.
pub fn Rectangle.seam_toward(self, other: Rectangle, across: Axis) -> Seam? {
  mine = @span(across.other())
  theirs = other.span(across.other())
  if not mine.overlaps(theirs) { return none }

  along = Span { from: max(mine.from, theirs.from), to: min(mine.to, theirs.to) }
  (side, gap) = if @span(across).to <= other.span(across).from {
    (@span(across).to, Span { from: @span(across).to, to: other.span(across).from })
  } else if other.span(across).to <= @span(across).from {
    (@span(across).from, Span { from: other.span(across).to, to: @span(across).from })
  } else {
    return none
  }

  has_room = gap.to - gap.from >= min(@shorter_side(), other.shorter_side())
  Seam { across, gap: if has_room { Span.at(side) } else { gap }, along }
}

// Whether a seam that starts at one of this rectangle's sides could run near `seam`. Only the far
// side reaches across a gap, since the gap at the near side is at the far side of another.
pub fn Rectangle.has_side_near(self, seam: Seam, distance: Coordinate) -> Bool {
  span = @span(seam.across)
  (from, to) = (seam.gap.from - distance, seam.gap.to + distance)
  @span(seam.across.other()).overlaps(seam.along)
    and (from <= span.from <= to or from - @shorter_side() < span.to <= to)
}

pub fn Seam.runs_near(self, other: Seam, distance: Coordinate) -> Bool {
  @across == other.across
    and max(@gap.from - other.gap.to, other.gap.from - @gap.to) <= distance
    and @along.overlaps(other.along)
}

pub fn footprint_at(size: Dimensions, turn: Turn, x: Coordinate, y: Coordinate) -> Rectangle {
  (along_x, along_y) = if turn is :lengthwise {
    (size.length, size.width)
  } else {
    (size.width, size.length)
  }

  Rectangle { x: Span { from: x, to: x + along_x }, y: Span { from: y, to: y + along_y } }
}

pub fn Placement.footprint(self) -> Rectangle { footprint_at(@carton.size, @turn, @x, @y) }

pub fn Placement.top(self) -> Edge { @z + @carton.size.height }

// Whether this carton would be in the way of lifting the other.
pub fn Placement.is_over(self, other: Placement) -> Bool {
  claim result == rules.is_above(self, other)

  @z >= other.top() and @footprint().overlaps(other.footprint())
}
