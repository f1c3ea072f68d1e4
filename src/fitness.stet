// Decides which cartons are too weak for a layer. backlog.stet estimates each carton's fitness, and
// the planner compares that with the others' in two stages:
//
// 1. Before a search, `without_weak` sets aside those that are less than half as fit as the best,
//    if the rest could fill the pallet. They're only tried once the rest find no place.
// 2. Within a search, each draft has a `Standard`. A choosy one asks for three quarters of another
//    carton's fitness, and the others take weaker cartons too. The drafts then compete on how full
//    a pallet they promise.
//
// All of this only chooses among safe plans. Whether a carton would be crushed is for footing.stet.
import ./cartons { Carton, Dimensions }
import ./layer { Layer }

// A carton that's at least this fit, compared with the best, is often worth using for its shape.
const strong_enough = 0.5
const choosiness = 0.75

// How well a carton suits the layer that's being planned.
pub type Fitness =
  | carries(share: F64)  // It could carry this much of its part of what's to come, from 0 to 1.
  | too_heavy            // The stack seems to have no room for the carton's own weight.

// Which cartons a draft may use.
pub type Standard =
  | at_least(share: F64)
  | any_carton  // Even one that seems too heavy.

// The standard of a draft that isn't choosy.
pub const lenient: Standard = :at_least(0.0)

pub fn Fitness.share(self) -> F64 {
  match self {
    :carries(share) => share
    :too_heavy => 0.0
  }
}

// ## Before a search

// `fitness` has an item for each carton. If none of them can carry anything, all are weak.
pub fn without_weak(cartons: [Carton], fitness: [Fitness]) -> List<Carton> {
  best = best_of(fitness).share()
  var strong = List<Carton>()
  for index, carton in cartons {
    if best > 0.0 and fitness[index].share() >= strong_enough * best { strong.push(carton) }
  }

  strong
}

fn best_of(fitness: [Fitness]) -> Fitness { fitness.max_by(it => it.share()) else :carries(0.0) }

// ## Within a search

// A standard for cartons that are nearly as fit as `model`.
pub fn Standard.choosy(model: Fitness) -> Standard { :at_least(choosiness * model.share()) }

// A search's first drafts are made from the fittest cartons, then with weaker ones too, and then
// with those that seem too heavy. Those take long to rule out, so no other drafts try them.
pub fn first_standards(fitness: [Fitness]) -> List<Standard> {
  choosy = Standard.choosy(best_of(fitness))
  var standards: List<Standard> = [lenient]
  if fitness.any(it => lenient.is_met_by(it) and not choosy.is_met_by(it)) {
    standards.insert(0, choosy)
  }

  if fitness.has(:too_heavy) { standards.push(:any_carton) }
  standards
}

// A carton that's shorter than its layer will carry nothing, so it may be as weak as it likes.
pub fn Standard.admits(self, fitness: Fitness, size: Dimensions, layer: Layer) -> Bool {
  @is_met_by(fitness) or (fitness is not :too_heavy and size.height < layer.height())
}

fn Standard.is_met_by(self, fitness: Fitness) -> Bool {
  match self {
    :at_least(least) => fitness is :carries(share) and share >= least
    :any_carton => true
  }
}
