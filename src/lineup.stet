// Chooses among alike cartons for spots that are already laid out. It isn't proved, so `Stack.add`
// checks what it returns.
import ./cartons { Carton, Name }
import ./footing { Footing }
import ./geometry { Placement }
import ./layer { Layer }
import ./packing { Budget }
import ./stack { Stack }

// The cartons that are to join a stack's top layer, whose weights the footing counts.
type Lineup { layer: Layer, footing: Footing, by_carton: Map<Name, Placement> = Map() }

// Returns the spots of `planned` and that of `rejected`, each with a carton from `due`, if one
// that's like the rejected carton has no place yet and the weight rules allow it.
pub fn refill(
  stack: Stack,
  planned: [Placement],
  rejected: Placement,
  due: [Carton],
) -> List<Placement>? {
  var lineup = Lineup.new(stack, planned.filter(it => it.carton.id != rejected.carton.id))
  spares = due.filter(carton => carton.is_like(rejected.carton) and not lineup.has(carton))
  carton = try lineup.first_to_fit(spares, rejected)
  lineup.add(Placement { ..rejected, carton })
  lineup.by_carton.values()
}

fn Lineup.new(stack: Stack, placements: [Placement]) -> Lineup {
  var lineup = Lineup { layer: stack.top, footing: Footing.under_top_of(stack) }
  for placement in placements { lineup.add(placement) }
  lineup
}

fn Lineup.has(self, carton: Carton) -> Bool { @by_carton.has(carton.id) }

fn Lineup.add(edit self, placement: Placement) {
  @footing.add(@layer, placement)
  @by_carton[placement.carton.id] = placement
}

// Whether the weight rules allow this carton in a spot that's empty.
fn Lineup.takes(self, carton: Carton, spot: Placement) -> Bool {
  var unlimited = Budget { left: Int.max_value() }
  @footing.takes(@layer, carton, spot.footprint(), edit unlimited)
}

// Weighing the stack is slow, so if the first won't do, it looks for the most that the spot takes.
fn Lineup.first_to_fit(self, cartons: [Carton], spot: Placement) -> Carton? {
  if @takes(try cartons.first(), spot) { return cartons[0] }

  by_weight = cartons.sorted_by(carton => carton.known_weight())
  heaviest = try by_weight[..by_weight.partition_point(carton => @takes(carton, spot))].last()
  cartons.first_where(carton => carton.known_weight() <= heaviest.known_weight())
}
