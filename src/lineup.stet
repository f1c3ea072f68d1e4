// Chooses among alike cartons for spots that are already laid out. It isn't proved, so `Stack.add`
// checks what it returns.
import ./budget { Budget }
import ./cartons { Carton, Name }
import ./footing { Footing }
import ./geometry { Placement }
import ./layer { Layer }
import ./stack { Stack }

// The cartons that are to join a stack's top layer, whose weights the footing counts.
type Lineup { layer: Layer, footing: Footing, by_carton: Map<Name, Placement> = Map() }

// Returns the spots of `planned` and that of `rejected`, each with a carton from `due`, if one
// that's like the rejected carton has no place yet and the weight rules allow it.
pub fn refill(
  stack: Stack,
  planned: [Placement],
  rejected: Placement,
  due: [Carton],
) -> List<Placement>? {
  var lineup = Lineup.new(stack, planned.filter(it => it.carton.id != rejected.carton.id))
  spares = due.filter(carton => carton.is_like(rejected.carton) and not lineup.has(carton))
  if lineup.first_to_fit(spares, rejected) is some(carton) {
    lineup.add(carton, rejected)
  } else {
    lightest = try spares.min_by(carton => carton.known_weight())
    lineup.lighten(due.filter(carton => carton.id != lightest.id))
    if not lineup.squeeze_in(lightest, rejected) { return none }
  }

  lineup.by_carton.values()
}

// Returns the same spots, in which no carton is passed over for a newer, alike one unless a weight
// rule keeps it from that spot.
pub fn oldest_first(stack: Stack, planned: [Placement], due: [Carton]) -> List<Placement> {
  var lineup = Lineup.new(stack, planned)

  // A carton that comes in may be like still older ones, or leave room for a heavier one elsewhere.
  while lineup.bring_in_older(due) {}
  lineup.by_carton.values()
}

fn Lineup.new(stack: Stack, placements: [Placement]) -> Lineup {
  var lineup = Lineup { layer: stack.top, footing: Footing.under_top_of(stack) }
  for placement in placements { lineup.add(placement.carton, placement) }
  lineup
}

fn Lineup.has(self, carton: Carton) -> Bool { @by_carton.has(carton.id) }

fn Lineup.add(edit self, carton: Carton, spot: Placement) {
  placement = Placement { ..spot, carton }
  @footing.add(@layer, placement)
  @by_carton[carton.id] = placement
}

fn Lineup.remove(edit self, carton: Carton) {
  placement = @by_carton.swap_remove(carton.id) else panic("that carton was added")
  @footing.remove(@layer, placement)
}

// Whether the weight rules allow this carton in a spot that's empty.
fn Lineup.takes(self, carton: Carton, spot: Placement) -> Bool {
  var budget = Budget.unlimited()
  @footing.takes(@layer, carton, spot.footprint(), edit budget)
}

// Weighing the stack is slow, so if the first won't do, it looks for the most that the spot takes.
fn Lineup.first_to_fit(self, cartons: [Carton], spot: Placement) -> Carton? {
  if @takes(try cartons.first(), spot) { return cartons[0] }

  by_weight = cartons.sorted_by(carton => carton.known_weight())
  heaviest = try by_weight[..by_weight.partition_point(carton => @takes(carton, spot))].last()
  cartons.first_where(carton => carton.known_weight() <= heaviest.known_weight())
}

// Gives each spot to the oldest alike carton that has no place, and says whether any changed.
fn Lineup.bring_in_older(edit self, due: [Carton]) -> Bool {
  var passed_over = List<Size>(), has_changed = false
  for index, carton in due {
    if not @has(carton) {
      passed_over.push(index)
      continue
    }

    older = passed_over.filter(at => due[at].is_like(carton) and not @has(due[at]))
    if older.is_empty() { continue }

    spot = @by_carton[carton.id]
    @remove(carton)
    chosen = @first_to_fit(older.map(at => due[at]), spot) else carton
    @add(chosen, spot)
    if chosen != carton {
      passed_over.push(index)
      has_changed = true
    }
  }

  has_changed
}

// Gives each spot the lightest carton that's like its own and has no other place.
fn Lineup.lighten(edit self, due: [Carton]) {
  for spot in @by_carton.values() {
    lighter = due.filter(
      it => it.known_weight() < spot.carton.known_weight()
        and it.is_like(spot.carton)
        and not @has(it)
    )
    lightest = lighter.min_by(it => it.known_weight()) else continue
    @remove(spot.carton)
    @add(lightest, spot)
  }
}

// Adds a weighed carton in the empty spot, or else in that of another which can move there.
fn Lineup.squeeze_in(edit self, carton: Carton, empty: Placement) -> Bool {
  if @takes(carton, empty) {
    @add(carton, empty)
    return true
  }

  for spot in @by_carton.values() {
    other = spot.carton
    if other.size != carton.size or not other.is_weighed() { continue }
    @remove(other)
    @add(other, empty)
    if @takes(carton, spot) {
      @add(carton, spot)
      return true
    }

    @remove(other)
    @add(other, spot)
  }

  false
}
