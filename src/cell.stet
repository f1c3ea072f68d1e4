// One palletising cell, and the cartons on its conveyor. Nothing here waits.
import ./cartons { Carton }
import ./refusal { Refusal }

pub const max_cartons = 10_000

pub type Cell {
  pub readonly due: List<Carton> = [],  // The cartons that no robot has taken, oldest first.
}

pub fn Cell.new() -> Cell { Cell {} }

// Adds cartons to the conveyor. If one is refused, none is added.
pub fn Cell.announce(edit self, cartons: [Carton]) {
  var known = Set.of(@due.map(carton => carton.id))
  for carton in cartons {
    if not known.add(carton.id) { fail Refusal.duplicate }
  }

  if known.size > max_cartons { fail Refusal.too_many }
  @due.extend(cartons)
}
