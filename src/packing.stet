// Packs cartons into a draft of a layer, one size at a time. Every carton goes through `Layer.add`,
// so a slip here can waste space, but can't break a stacking rule.
import ./backlog { Backlog }
import ./budget { Budget }
import ./cartons { Carton, Dimensions }
import ./fitness { Fitness, Standard, lenient }
import ./footing { Footing }
import ./geometry { Axis, Coordinate, Placement, Rectangle, Seam, Span, Turn }
import ./layer { Layer }

// With many more sizes than this, the budget would be spent before one draft was finished.
const max_sizes = 100

// Cartons of one size, in the order that they should be used. Either all of them are weighed, or
// none is.
pub data Batch {
  size: Dimensions,
  cartons: List<Carton>,
  fitness: List<Fitness>,  // One for each carton.
  weights: Weights,
}

// If a batch's cartons differ in weight, a spot that's too weak for one may still take another.
pub type Weights = equal | mixed(lightest_first: List<Size>)

// Which of a batch's cartons are in a draft's layer or one below.
data Stock { is_used: List<Bool>, left: Size }

// The corner that a sweep starts from, and the axis that its rows run along.
pub data Route { rows_along: Axis = :x, from_far_x: Bool = false, from_far_y: Bool = false }

// One pass over the layer, which puts down a batch's cartons wherever they fit.
pub data Sweep {
  batch: Size,
  turn: Turn,
  route: Route = Route {},
  max_rows: Size? = none,

  // A side that lies over a seam is allowed while it faces nothing, but then no carton can go
  // beside it. A cautious sweep avoids such places.
  is_cautious: Bool = true,
}

pub type Draft {
  pub readonly layer: Layer,
  pub readonly footing: Footing,
  stocks: List<Stock>,  // One for each batch.
  pub standard: Standard = lenient,
}

// Groups the cartons of the `max_sizes` oldest sizes, with the largest footprint first. Within a
// size, those that suit this layer best come first, and the oldest wins a tie.
pub fn batches_of(cartons: [Carton], backlog: Backlog) -> List<Batch> {
  var batches = List<Batch>()
  for same_size in cartons.group_by(carton => carton.size).values().first_items(max_sizes) {
    // The unweighed ones come first, since they can't go on top of the others.
    for is_weighed in [false, true] {
      var part = same_size.filter(carton => carton.is_weighed() == is_weighed)
      if is_weighed { part.sort_by(carton => backlog.rank(carton)) }
      if not part.is_empty() { batches.push(Batch.of(part, backlog)) }
    }
  }

  batches.sort_by(batch => -(batch.size.length * batch.size.width))
  batches
}

fn Batch.of(take cartons: List<Carton>, backlog: Backlog) -> Batch {
  fitness = cartons.map(carton => backlog.fitness(carton))
  weights = weights_of(cartons)
  Batch { size: cartons[0].size, cartons, fitness, weights }
}

fn weights_of(cartons: [Carton]) -> Weights {
  grams = cartons.map(carton => carton.known_weight())
  if grams.min() == grams.max() { return :equal }

  var indexes = List<Size>.filled_by(grams.size, index => index)
  indexes.sort_by_int(index => grams[index])
  :mixed(indexes)
}

pub fn Draft.new(layer: Layer, footing: Footing, batches: [Batch]) -> Draft {
  stocks = batches.map(batch => Stock {
    is_used: List.filled(batch.cartons.size, false),
    left: batch.cartons.size,
  })

  Draft { layer, footing, stocks }
}

// An empty draft of the next layer, for the cartons that this one leaves.
pub fn Draft.above(self) -> Draft {
  Draft { layer: @layer.above(), footing: @footing.above(@layer), stocks: @stocks }
}

pub fn Draft.cartons_left(self, batch: Size) -> Int { @stocks[batch].left }

// Copies as much of a pattern as fits, with any cartons of the same sizes.
pub fn Draft.follow(edit self, batches: [Batch], pattern: [Placement], edit budget: Budget) {
  for model in pattern {
    budget.left -= batches.size
    for batch, each in batches {
      if each.size != model.carton.size or @cartons_left(batch) == 0 or budget.is_spent() {
        continue
      }

      if @place(batches, batch, model.footprint(), model.turn, edit budget) { break }
    }
  }
}

pub fn Draft.sweep(edit self, batches: [Batch], sweep: Sweep, edit budget: Budget) {
  size = batches[sweep.batch].size
  var wanted = @cartons_left(sweep.batch)
  if wanted == 0 or budget.is_spent() or not @layer.has_space_for(size) { return }
  if not @may_use(batches, sweep.batch) { return }

  shape = geometry.footprint_at(size, sweep.turn, 0, 0)
  var rows = Track.new(@layer, shape, sweep.route.rows_along.other(), sweep.route)
  var columns = Track.new(@layer, shape, sweep.route.rows_along, sweep.route)
  budget.left -= 20 * (rows.stops.size + columns.stops.size) + 100 * @neighbours()

  var row_from = 0, rows_made = 0
  while sweep.max_rows != rows_made and rows.first_stop(row_from) is some(row) {
    wanted_before = wanted
    var column_from = 0
    while columns.first_stop(column_from) is some(column) {
      if wanted == 0 or budget.is_spent() { return }
      budget.left -= @neighbours()

      footprint = if columns.axis is :x {
        Rectangle { x: columns.span_at(column), y: rows.span_at(row) }
      } else {
        Rectangle { x: rows.span_at(row), y: columns.span_at(column) }
      }

      column_from = column + 1
      if @layer.obstacle(footprint) is some(obstacle) {
        column_from = columns.far_edge(obstacle)
      } else if @layer.supports(footprint)
          and (not sweep.is_cautious or @is_clear_of_seams(footprint, edit budget))
          and @place(batches, sweep.batch, footprint, sweep.turn, edit budget) {
        wanted -= 1
        if not @may_use(batches, sweep.batch) { return }
        rows.add_stop(rows.far_edge(footprint))
        columns.add_stop(columns.far_edge(footprint))
      }
    }

    if wanted < wanted_before { rows_made += 1 }
    row_from = row + 1
  }
}

// How many cartons a new one is compared with.
fn Draft.neighbours(self) -> Int { 1 + @layer.placements.size + @layer.below.size }

fn Draft.is_clear_of_seams(self, footprint: Rectangle, edit budget: Budget) -> Bool {
  budget.left -= 4 * @layer.below.size
  Axis.all.all(across => {
    span = footprint.span(across)
    along = footprint.span(across.other())
    sides = [Span.at(span.from), Span.at(span.to)]
    sides.all(gap => not @layer.has_seam_below(Seam { across, gap, along }))
  })
}

fn Draft.place(
  edit self,
  batches: [Batch],
  batch: Size,
  footprint: Rectangle,
  turn: Turn,
  edit budget: Budget,
) -> Bool {
  // In a square layer, a carton faces about this many others, and each seam is looked for below.
  budget.left -= 4 * @layer.placements.size.isqrt() * @neighbours()

  index = @pick(batches, batch, footprint, edit budget) else return false
  carton = batches[batch].cartons[index]
  placement = Placement { carton, x: footprint.x.from, y: footprint.y.from, z: @layer.floor, turn }
  if not @layer.add(placement) { return false }
  @footing.add(@layer, placement)
  @stocks[batch].is_used[index] = true
  @stocks[batch].left -= 1
  true
}

// The batch's next carton, or its lightest if the next is too heavy for this spot.
fn Draft.pick(
  self,
  batches: [Batch],
  batch: Size,
  footprint: Rectangle,
  edit budget: Budget,
) -> Size? {
  cartons = batches[batch].cartons
  next = try @next_of(batches, batch)
  if @footing.takes(@layer, cartons[next], footprint, edit budget) { return next }

  lightest = try @lightest_of(batches, batch)
  is_lighter = cartons[lightest].known_weight() < cartons[next].known_weight()
  if is_lighter and @footing.takes(@layer, cartons[lightest], footprint, edit budget) {
    lightest
  } else {
    none
  }
}

fn Draft.next_of(self, batches: [Batch], batch: Size) -> Size? {
  next = try @stocks[batch].is_used.find(false)
  if @admits(batches[batch], next) { next } else { none }
}

fn Draft.lightest_of(self, batches: [Batch], batch: Size) -> Size? {
  match batches[batch].weights {
    :equal => @next_of(batches, batch)
    :mixed(lightest_first) => lightest_first.first_where(
      index => not @stocks[batch].is_used[index] and @admits(batches[batch], index)
    )
  }
}

// Whether the batch has a carton left that's worth looking for a place for.
fn Draft.may_use(self, batches: [Batch], batch: Size) -> Bool {
  if @next_of(batches, batch) is none { return false }
  carton = batches[batch].cartons[@lightest_of(batches, batch) else return false]
  not @footing.rules_out(carton) and (carton.is_weighed() or @layer.takes_unweighed())
}

fn Draft.admits(self, batch: Batch, index: Size) -> Bool {
  @standard.admits(batch.fitness[index], batch.size, @layer)
}

// ## Positions worth trying

// The positions along one axis that a sweep stops at, as distances from the edge that it starts at.
type Track {
  axis: Axis,
  is_reversed: Bool,
  deck: Int,    // The pallet's size on this axis.
  extent: Int,  // The carton's.
  stops: List<Int> = [],
}

// A carton is worth trying where it just touches something, or just satisfies a rule.
fn Track.new(layer: Layer, shape: Rectangle, axis: Axis, route: Route) -> Track {
  extent = shape.span(axis).to
  var track = match axis {
    :x => Track { axis, is_reversed: route.from_far_x, deck: layer.space.length, extent }
    :y => Track { axis, is_reversed: route.from_far_y, deck: layer.space.width, extent }
  }

  var stops: List<Int> = [0, track.deck - extent]
  for placement in layer.placements { stops.push(track.far_edge(placement.footprint())) }

  clearance = layer.rules.seam_offset + 1
  overhang = extent * (100 - layer.rules.support_percent) / 100
  for lower in layer.below {
    near = track.near_edge(lower.footprint())
    far = track.far_edge(lower.footprint())
    stops.extend([near - overhang, near, far - extent])
    for edge in [near, far] { stops.extend([edge + clearance, edge + clearance - extent]) }
  }

  track.stops = stops.filter(stop => track.is_on_deck(stop)).sorted()
  track.stops.dedup()
  track
}

fn Track.is_on_deck(self, stop: Int) -> Bool { 0 <= stop <= @deck - @extent }

fn Track.add_stop(edit self, stop: Int) {
  if @is_on_deck(stop) and @first_stop(stop) != stop {
    @stops.insert(@stops.partition_point(other => other < stop), stop)
  }
}

// The first stop at `from` or beyond it.
fn Track.first_stop(self, from: Int) -> Int? {
  @stops.get(@stops.partition_point(stop => stop < from))
}

fn Track.span_at(self, stop: Int) -> Span {
  from: Coordinate = if @is_reversed { @deck - stop - @extent } else { stop }
  Span { from, to: from + @extent }
}

fn Track.near_edge(self, footprint: Rectangle) -> Int {
  span = footprint.span(@axis)
  if @is_reversed { @deck - span.to } else { span.from }
}

fn Track.far_edge(self, footprint: Rectangle) -> Int {
  span = footprint.span(@axis)
  if @is_reversed { @deck - span.from } else { span.to }
}
