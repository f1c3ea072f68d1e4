// Where cartons are, seen from above. The origin is a corner of the pallet's deck. x runs along
// the pallet's length, y along its width, and z upward.
must not panic

import ./cartons { Carton, Dimensions, max_length }

pub type Coordinate = Int where 0 <= it <= max_length
type Edge = Int where 0 <= it <= 2 * max_length

pub type Axis = x | y

// Which way round a carton goes.
pub table Turn | degrees: Int {
  lengthwise   | 0   // Its length runs along x.
  crosswise    | 90  // Its length runs along y.
}

// x, y and z locate the carton's corner that's nearest the origin, once it has been turned.
pub data Placement { carton: Carton, x: Coordinate, y: Coordinate, z: Coordinate, turn: Turn }

pub data Span { from: Edge, to: Edge }
pub data Rectangle { x: Span, y: Span }

// A stretch of a carton's side, which lies at `at` on the axis `across`, and covers `along` on the
// other axis.
pub data Side { across: Axis, at: Edge, along: Span }

pub fn Axis.other(self) -> Axis {
  if self is :x { :y } else { :x }
}

pub fn Turn.other(self) -> Turn {
  if self is :lengthwise { :crosswise } else { :lengthwise }
}

// The length that two spans have in common.
pub fn Span.shared_length(self, other: Span) -> Edge {
  max(min(@to, other.to) - max(@from, other.from), 0)
}

pub fn Span.overlaps(self, other: Span) -> Bool { max(@from, other.from) < min(@to, other.to) }

pub fn Rectangle.span(self, axis: Axis) -> Span {
  if axis is :x { @x } else { @y }
}

pub fn Rectangle.area(self) -> Int { (@x.to - @x.from) * (@y.to - @y.from) }

pub fn Rectangle.overlaps(self, other: Rectangle) -> Bool {
  @x.overlaps(other.x) and @y.overlaps(other.y)
}

pub fn Rectangle.shared_area(self, other: Rectangle) -> Int {
  @x.shared_length(other.x) * @y.shared_length(other.y)
}

// The stretch of this rectangle's side that faces `other`, if there is one. That's a seam.
pub fn Rectangle.side_facing(self, other: Rectangle, across: Axis) -> Side? {
  mine = @span(across.other())
  theirs = other.span(across.other())
  if not mine.overlaps(theirs) { return none }

  along = Span { from: max(mine.from, theirs.from), to: min(mine.to, theirs.to) }
  if @span(across).to <= other.span(across).from {
    Side { across, at: @span(across).to, along }
  } else if other.span(across).to <= @span(across).from {
    Side { across, at: @span(across).from, along }
  } else {
    none
  }
}

// Whether either of this rectangle's sides that are parallel to `side` runs near it.
pub fn Rectangle.has_side_near(self, side: Side, distance: Coordinate) -> Bool {
  span = @span(side.across)
  @span(side.across.other()).overlaps(side.along)
    and ((span.from - side.at).abs() <= distance or (span.to - side.at).abs() <= distance)
}

pub fn Side.runs_near(self, other: Side, distance: Coordinate) -> Bool {
  @across == other.across and (@at - other.at).abs() <= distance and @along.overlaps(other.along)
}

pub fn footprint_at(size: Dimensions, turn: Turn, x: Coordinate, y: Coordinate) -> Rectangle {
  (along_x, along_y) = if turn is :lengthwise {
    (size.length, size.width)
  } else {
    (size.width, size.length)
  }

  Rectangle { x: Span { from: x, to: x + along_x }, y: Span { from: y, to: y + along_y } }
}

pub fn Placement.footprint(self) -> Rectangle { footprint_at(@carton.size, @turn, @x, @y) }

pub fn Placement.top(self) -> Edge { @z + @carton.size.height }
