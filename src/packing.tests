import ./samples { euro_pallet, usual_rules }
import ./stack { Stack }

const size: Dimensions = Dimensions { length: 400, width: 300, height: 200 }

fn empty_stack() -> Stack { Stack.new(euro_pallet(1000), usual_rules) }

fn batches_for_deck(cartons: [Carton]) -> List<Batch> {
  stack = empty_stack()
  batches_of(cartons, Backlog.new(cartons, stack.top, Footing.under_top_of(stack)))
}

fn one_batch(count: Size) -> List<Batch> {
  batches_for_deck(List.filled_by(count, index => Carton { id: "c{index}", size }))
}

fn empty_draft(batches: [Batch]) -> Draft {
  stack = empty_stack()
  Draft.new(stack.top, Footing.under_top_of(stack), batches)
}

fn corners(draft: Draft) -> List<(Int, Int)> {
  draft.layer.placements.map(placement => (Int(placement.x), Int(placement.y)))
}

test "a sweep goes in rows from its corner, and stops at its limit" {
  batches = one_batch(20)
  var draft = empty_draft(batches), budget = Budget { left: 100_000 }
  route = Route { rows_along: :y, from_far_x: true }
  draft.sweep(batches, Sweep { batch: 0, turn: :lengthwise, route, max_rows: 2 }, edit budget)
  expect corners(draft) == [(800, 0), (800, 300), (400, 0), (400, 300)]
  expect draft.layer.placements.map(placement => placement.carton.id) == ["c0", "c1", "c2", "c3"]
}

test "a cautious sweep shifts its cartons just clear of the seams below" {
  batches = one_batch(20)
  var draft = empty_draft(batches), budget = Budget { left: 1_000_000 }
  sweep = Sweep { batch: 0, turn: :lengthwise }
  draft.sweep(batches, sweep, edit budget)
  expect draft.layer.placements.size == 6

  var above = draft.above()
  above.sweep(batches, sweep, edit budget)
  expect corners(above) == [(31, 31), (431, 31), (31, 331), (431, 331)]
}

test "a pattern is followed for as long as there are cartons of its sizes" {
  batches = one_batch(8)
  var model = empty_draft(batches), budget = Budget { left: 100_000 }
  model.sweep(batches, Sweep { batch: 0, turn: :crosswise }, edit budget)

  fewer = one_batch(2)
  var draft = empty_draft(fewer)
  draft.follow(fewer, model.layer.placements, edit budget)
  expect corners(draft) == [(0, 0), (300, 0)]
}

test "nothing is placed once the budget is spent" {
  batches = one_batch(8)
  var draft = empty_draft(batches), budget = Budget { left: 0 }
  draft.sweep(batches, Sweep { batch: 0, turn: :crosswise }, edit budget)
  expect corners(draft).is_empty()
}

test "only the 100 oldest sizes are packed, even if a later one is larger" {
  cartons = List.filled_by(101, index => Carton {
    id: "c{index}",
    size: Dimensions { ..size, length: 1 + index },
  })

  expect batches_for_deck(cartons).flat_map(batch => batch.cartons) == cartons[..100].reversed()
}
