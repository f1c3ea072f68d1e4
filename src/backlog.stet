// Estimates what the cartons that are due would put on a layer, as if they were mixed and spread
// evenly over it. The planner only uses that to choose among safe plans, so it needn't be exact.
import ./cartons { Carton, Dimensions }
import ./fitness { Fitness }
import ./footing { Footing }
import ./geometry { Placement }
import ./layer { Layer }

// Cartons in bulk. The weight is that of the weighed ones.
data Bulk { volume: Int = 0, weighed_volume: Int = 0, weight: Int = 0 }

// The cartons that could go in one layer or above it.
pub type Backlog {
  bulk: Bulk,
  least_height: Int,
  space: Dimensions,
  floor: Int,
  room_per_area: F64,  // What the stack can still take, in grams for each square millimetre.
}

pub fn Backlog.new(cartons: [Carton], layer: Layer, footing: Footing) -> Backlog {
  Backlog {
    bulk: Bulk.of(cartons),
    least_height: cartons.map(carton => carton.size.height).min() else 0,
    space: layer.space,
    floor: layer.floor,
    room_per_area: footing.room_per_area,
  }
}

// Cartons of one size go into this layer in this order: the fittest, and then the strongest. At the
// top of the pallet they all tie, so that the weak ones get their turn.
pub fn Backlog.rank(self, carton: Carton) -> (Bool, F64, Int) {
  is_topmost = @headroom(@floor + carton.size.height) == 0.0
  fitness = @fitness(carton)
  strength = if is_topmost { 0 } else { carton.weighing?.bears else 0 }
  (fitness is :too_heavy, -fitness.share(), -strength)
}

// What a carton could carry in this layer is limited by what it bears, and by what its own weight
// leaves of the stack's room.
pub fn Backlog.fitness(self, carton: Carton) -> Fitness {
  weighing = carton.weighing else return :carries(1.0)
  weight = F64(weighing.weight)
  area = base_area(carton.size)
  room_below = @room_per_area * area - weight
  if room_below < 0.0 { return :too_heavy }

  headroom = @headroom(@floor + carton.size.height)
  if headroom == 0.0 { return :carries(1.0) }

  needed_per_area =
    min(headroom * @bulk.density(), (F64(@bulk.weight) - weight) / base_area(@space))
  :carries(@bulk.carried_share(min(F64(weighing.bears), room_below), needed_per_area * area))
}

// Whether there are enough of these cartons for this layer and all above it. Interlocked layers
// take up about three quarters of their space.
pub fn Backlog.could_fill_pallet(self, cartons: [Carton]) -> Bool {
  space_left = @space.length * @space.width * (@space.height - @floor)
  4 * Bulk.of(cartons).volume >= 3 * space_left
}

// How much of what could be stacked from this layer up the weights still allow, from 0 to 1.
// `added` are the cartons that `layer` took from the backlog.
pub fn Backlog.outlook(self, layer: Layer, added: [Placement], footing: Footing) -> F64 {
  rest = @bulk.without(Bulk.of(added.map(placement => placement.carton)))
  ceiling = layer.ceiling()
  headroom = @headroom(ceiling)
  if rest.volume == 0 or headroom == 0.0 or layer.placements.is_empty() { return 1.0 }

  carrying_area =
    F64(layer.placements.sum(it => if it.top() == ceiling { it.footprint().area() } else { 0 }))
  var to_come = min(F64(rest.volume), headroom * carrying_area)
  if footing.allowance is some(allowance) {
    to_come = min(to_come, F64(allowance) / rest.density())
  }

  needed_per_area = to_come * rest.density() / carrying_area

  var worst = 1.0, total = 0.0
  for index, room in footing.above(layer).room {
    carrier = layer.placements[index]
    if carrier.top() != ceiling { continue }
    area = base_area(carrier.carton.size)
    share = room.map(it => rest.carried_share(F64(it), needed_per_area * area)) else 1.0
    worst = min(worst, share)
    total += share * area
  }

  // The layers above can partly keep off a weak carton, so it counts for more than its area.
  share = (worst + total / carrying_area) / 2.0
  own = F64(layer.placements.sum(placement => volume_of(placement.carton.size)))
  (own + share * to_come) / (own + to_come)
}

// The height that's left above `top`, unless it's too little for any carton.
fn Backlog.headroom(self, top: Int) -> F64 {
  if top + @least_height > @space.height { 0.0 } else { F64(@space.height - top) }
}

fn Bulk.of(cartons: [Carton]) -> Bulk {
  var bulk = Bulk {}
  for carton in cartons {
    volume = volume_of(carton.size)
    bulk.volume += volume
    if carton.is_weighed() { bulk.weighed_volume += volume }
    bulk.weight += carton.known_weight()
  }

  bulk
}

fn Bulk.without(self, part: Bulk) -> Bulk {
  Bulk {
    volume: @volume - part.volume,
    weighed_volume: @weighed_volume - part.weighed_volume,
    weight: @weight - part.weight,
  }
}

fn Bulk.density(self) -> F64 { F64(@weight) / F64(@volume) }

// The share of these cartons that could stand on a weighed one, which takes no unweighed ones.
fn Bulk.carried_share(self, room: F64, needed: F64) -> F64 {
  share = if room >= needed { 1.0 } else { room / needed }
  share * (F64(@weighed_volume) / F64(@volume))
}

fn volume_of(size: Dimensions) -> Int { size.length * size.width * size.height }

fn base_area(size: Dimensions) -> F64 { F64(size.length * size.width) }
