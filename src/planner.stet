// Chooses the rest of a layer. It drafts many layouts, looks one layer ahead from the best of them,
// and keeps the one that promises the fullest pallet, allowing for how much more each could carry.
// It doesn't try every layout.
import random { Rng }
import ./backlog { Backlog }
import ./budget { Budget }
import ./cartons { Carton, Length }
import ./fitness { Standard, first_standards, without_weak }
import ./footing { Footing }
import ./geometry { Placement, Turn }
import ./layer { Layer }
import ./packing { Batch, Draft, Route, Sweep }
import ./stack { Stack }

const draft_count = 60
const finalist_count = 12
const drafts_above_each_finalist = 8
const max_opening_sweeps = 3

// For the drafts of this layer, and again for those of the next.
const comparisons = 20_000_000

type Search { batches: List<Batch>, backlog: Backlog, rng: Rng, budget: Budget }

// Returns placements for cartons from `due`, all of which can be added to the top layer. `patterns`
// are layouts to try first, and the earliest wins a tie. Include the layer two below, since the
// choice of the last layer counted on repeating it.
pub fn plan(stack: Stack, due: [Carton], patterns: [List<Placement>]) -> List<Placement> {
  layer = stack.top
  footing = Footing.under_top_of(stack)
  takes_unweighed = layer.takes_unweighed()
  usable = due.filter(
    carton => layer.has_space_for(carton.size)
      and carton.is_allowed(footing.allowance)
      and (carton.is_weighed() or takes_unweighed)
  )

  // The search is short, and drafts with weak cartons would crowd the best layouts out of it. So
  // while the pallet doesn't need them, they only get the places that the others leave.
  backlog = Backlog.new(usable, layer, footing)
  strong = without_weak(usable, usable.map(carton => backlog.fitness(carton)))
  if strong.size < usable.size and backlog.could_fill_pallet(strong) {
    placements = plan_with(strong, layer, footing, patterns)
    if not placements.is_empty() { return placements }
  }

  plan_with(usable, layer, footing, patterns)
}

fn plan_with(
  cartons: [Carton],
  layer: Layer,
  footing: Footing,
  patterns: [List<Placement>],
) -> List<Placement> {
  backlog = Backlog.new(cartons, layer, footing)
  batches = packing.batches_of(cartons, backlog)
  var search = Search { batches, backlog, rng: random.new(0), budget: Budget { left: comparisons } }
  start = Draft.new(layer, footing, batches)

  var drafts = List<Draft>()
  for standard in first_standards(search.batches.flat_map(batch => batch.fitness)) {
    // Drafts that found nothing mustn't keep later ones from finding the only place there is.
    if adds_nothing(drafts, layer) { search.budget = Budget { left: comparisons } }
    drafts.extend(search.first_drafts(start, patterns, standard))
  }

  if adds_nothing(drafts, layer) { return [] }

  while drafts.size < draft_count and not search.budget.is_spent() {
    drafts.push(search.random_draft(start, is_choosy: drafts.size % 3 > 0))
  }

  drafts.retain(draft => not draft.layer.placements.is_empty())
  best = search.choose(drafts, layer)
  copy best.placements[layer.placements.size..]
}

fn adds_nothing(drafts: [Draft], layer: Layer) -> Bool {
  drafts.all(draft => draft.layer.placements.size == layer.placements.size)
}

// ## Drafting

fn Search.first_drafts(
  edit self,
  start: Draft,
  patterns: [List<Placement>],
  standard: Standard,
) -> List<Draft> {
  var drafts = List<Draft>(), opening = copy start
  opening.standard = standard
  for pattern in patterns { drafts.push(@draft_like(opening, pattern)) }
  drafts.push(@plain_draft(opening, start.layer.height()))
  drafts.push(@plain_draft(opening, start.layer.space.height))
  drafts
}

fn Search.draft_like(edit self, start: Draft, pattern: [Placement]) -> Draft {
  var draft = copy start
  draft.follow(@batches, pattern, edit @budget)
  @fill(edit draft, draft.layer.height(), @in_order(), Route {}, :lengthwise)
  draft
}

fn Search.plain_draft(edit self, start: Draft, height: Int) -> Draft {
  var draft = copy start
  @fill(edit draft, height, @in_order(), Route {}, :lengthwise)
  draft
}

// Opens with a few short sweeps from any corners, which is how rows that are turned different ways
// and pinwheels come about.
fn Search.random_draft(edit self, start: Draft, is_choosy: Bool = false) -> Draft {
  var draft = copy start
  @budget.left -= 10 * @batches.size
  left = @in_order().filter(batch => start.cartons_left(batch) > 0)
  model = @rng.choice(left) else return draft
  if is_choosy { draft.standard = Standard.choosy(@batches[model].fitness[0]) }

  height = max(@batches[model].size.height, start.layer.height())
  carriers = left.filter(batch => @batches[batch].size.height == height)

  for _ in 0..@rng.between(0, max_opening_sweeps) {
    batch = @rng.choice(carriers) else break
    sweep = Sweep {
      batch,
      turn: @random_turn(),
      route: @random_route(),
      max_rows: @rng.between(1, 2),
    }

    draft.sweep(@batches, sweep, edit @budget)
  }

  var order = left
  if @rng.below(3) == 0 { @rng.shuffle(edit order) }
  @fill(edit draft, height, order, @random_route(), @random_turn())
  draft
}

// Sweeps with every batch up to `height`. Cartons of just that height go first, since only they can
// carry the next layer.
fn Search.fill(
  edit self,
  edit draft: Draft,
  height: Int,
  order: [Size],
  route: Route,
  first_turn: Turn,
) {
  carriers = order.filter(batch => @batches[batch].size.height == height)
  fillers = order.filter(batch => @batches[batch].size.height < height)
  for group in [carriers, fillers] {
    for is_cautious in [true, false] {
      for batch in group {
        for turn in [first_turn, first_turn.other()] {
          draft.sweep(@batches, Sweep { batch, turn, route, is_cautious }, edit @budget)
        }
      }
    }
  }
}

fn Search.in_order(self) -> List<Size> { List.filled_by(@batches.size, batch => batch) }

fn Search.random_turn(edit self) -> Turn {
  if @toss() { :lengthwise } else { :crosswise }
}

fn Search.random_route(edit self) -> Route {
  Route { rows_along: if @toss() { :x } else { :y }, from_far_x: @toss(), from_far_y: @toss() }
}

fn Search.toss(edit self) -> Bool { @rng.below(2) == 0 }

// ## Choosing

fn Search.choose(edit self, drafts: [Draft], before: Layer) -> Layer {
  var finalists: List<Draft> = [drafts[0]]
  for draft in drafts.sorted_by(draft => -F64(merit(draft.layer)) * @outlook(draft, before)) {
    is_new = finalists.all(other => other.layer.placements != draft.layer.placements)
    if is_new and finalists.size < finalist_count { finalists.push(draft) }
  }

  var scores = List<(Bool, F64)>()
  for finalist in finalists {
    @budget = Budget { left: comparisons / finalists.size }
    promise = @promise(finalist)

    // A layout that adds nothing, and on which nothing fits, would end the pallet.
    goes_on = finalist.layer.placements.size > before.placements.size or promise > 0
    scores.push((goes_on, F64(merit(finalist.layer) + promise) * @outlook(finalist, before)))
  }

  best = scores.max() else panic("there's always a finalist")
  finalists[scores.find(best) else panic("the best is one of the scores")].layer
}

fn Search.outlook(self, draft: Draft, before: Layer) -> F64 {
  @backlog.outlook(draft.layer, draft.layer.placements[before.placements.size..], draft.footing)
}

// Area counts for more the lower it is, or a tower would be as good as a flat layer.
fn merit(layer: Layer) -> Int {
  carriers = layer.placements.filter(placement => placement.top() == layer.ceiling())
  3 * area(layer.placements) + area(carriers)
}

// What the next two layers could add. The second is taken to repeat this one, whose seams are known
// to be offset from those between.
fn Search.promise(edit self, draft: Draft) -> Int {
  start = draft.above()
  var best = 0
  for attempt in 0..drafts_above_each_finalist {
    next = if attempt == 0 { @draft_like(start, draft.layer.below) } else { @random_draft(start) }
    third = next.layer.above()
    repeated = draft.layer.placements.filter(placement => third.supports(placement.footprint()))
    best = max(best, 2 * area(next.layer.placements) + area(repeated))
    if @budget.is_spent() { break }
  }

  best
}

fn area(placements: [Placement]) -> Int {
  placements.sum(placement => placement.footprint().area())
}
