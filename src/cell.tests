import ./audit
import ./cartons { Length }

const space: Dimensions = Dimensions { length: 1200, width: 800, height: 600 }
const usual_rules: Rules = Rules { support_percent: 75, seam_offset: 30 }

table Kind | length: Length | width: Length | height: Length {
  large    | 600            | 400           | 200
  medium   | 500            | 300           | 200
  tall     | 400            | 400           | 300
  long     | 1000           | 250           | 100
  oversize | 1300           | 400           | 200
}

type Arm = left | right

type Action =
  | supply(Kind)
  | ask(Arm)
  | put_down(Arm)
  | place_several(Arm)
  | reject_held(Arm)
  | reject_due(u8)
  | withdraw_held(Arm)
  | pause(Bool)
  | end
  | open

// A cell, and what its robots and operators know from its answers alone.
type Witness {
  cell: Cell = Cell.new(usual_rules),
  count: Int = 0,
  waiting: List<Name> = [],
  held: Map<Arm, Placement> = Map(),
  placed: List<Placement> = [],
}

fn Witness.act(edit self, action: Action) {
  match action {
    :supply(kind) => {
      size = Dimensions { length: kind.length, width: kind.width, height: kind.height }
      cartons = List.filled_by(3, index => Carton { id: "c{@count + index}", size })
      @count += 3
      @cell.announce(cartons)
      @waiting.extend(cartons.map(carton => carton.id))
    }
    :ask(arm) => @ask(arm)
    :put_down(arm) => @put_down(arm)
    :place_several(arm) => for _ in 0..4 {
      @ask(arm)
      @put_down(arm)
    }
    :reject_held(arm) => if @held.swap_remove(arm) is some(it) {
      @cell.reject(it.carton.id, arm.name)
    }
    :reject_due(index) => if index < @waiting.size { @cell.reject(@waiting.remove(index), "left") }
    :withdraw_held(arm) => {
      placement = @held.get(arm) else return
      @cell.withdraw(placement.carton.id) catch :held { return }
      @held.swap_remove(arm)
    }
    :pause(is_paused) => @cell.set_paused(is_paused)
    :end => @cell.end_pallet()
    :open => {
      @cell.open_pallet(space) catch :in_use { return }
      expect @held.is_empty()
      @placed.clear()
    }
  }
}

fn Witness.ask(edit self, arm: Arm) {
  match @cell.next(arm.name) {
    :place(placement) => {
      if @held.get(arm) is some(earlier) {
        expect placement == earlier
        return
      }

      index = @waiting.find(placement.carton.id) else panic("that carton isn't on the conveyor")
      _ = @waiting.remove(index)
      @held[arm] = placement
    }
    :wait(:layer_busy) => expect not @held.is_empty() and not @held.has(arm)
    :wait(:no_cartons) => expect @cell.due.all(carton => carton.size.length > 1200)
    :wait(:paused) => expect @cell.is_paused
    :wait(:no_pallet) => expect @cell.pallet?.status != :building
  }
}

fn Witness.put_down(edit self, arm: Arm) {
  placement = @held.swap_remove(arm) else return
  @cell.confirm(placement.carton.id, arm.name)
  @placed.push(placement)
}

fn Witness.check(self) {
  pallet = @cell.pallet else panic("a pallet was opened first")
  out = @placed + @held.values()
  whole_plan = (pallet.stack.lower + [pallet.stack.top]).flat_map(layer => layer.placements)

  expect audit.fault(@placed, space, usual_rules) == ""
  expect audit.fault(whole_plan, space, usual_rules) == ""
  expect Set.of(whole_plan) == Set.of(out + pallet.planned())
  expect pallet.planned().all(placement => @waiting.has(placement.carton.id))
  expect @cell.due.map(carton => carton.id) == @waiting
}

test "whatever happens, the pallet is sound, no carton is lost and no robot waits in vain" (
  actions: [Action],
) {
  var witness = Witness {}
  opening: List<Action> = [:open, :supply(:large), :supply(:medium)]
  for action in opening + actions {
    witness.act(action)
    witness.check()
  }
}

test "a cell knows up to 10,000 cartons" {
  size = Dimensions { length: 1, width: 1, height: 1 }
  var cell = Cell.new(usual_rules)
  cell.announce(List.filled_by(10_000, index => Carton { id: "c{index}", size }))
  expect cell.announce([Carton { id: "extra", size }]) fails :too_many
  cell.withdraw("c0")
  cell.announce([Carton { id: "extra", size }])
}
