// Tells the planner how much more weight the stack can take, and where. It's quicker than weighing
// the whole stack for each carton that's tried, but it isn't proved, so `Stack.add` checks the
// plan.
import ./budget { Budget }
import ./cartons { Carton }
import ./geometry { Placement, Rectangle }
import ./layer { Layer }
import ./loads { pass_on, share }
import ./stack { Stack }

// `upper` and `lower` count through the cartons of several layers, from the deck up. `support` is
// the area of all of the upper carton's contacts.
data Contact { upper: Size, lower: Size, area: Int, support: Int }

// The cartons under the layer that's being planned. Their contacts are in the order of `upper`.
data Frame { weights: List<Int> = [], bears: List<Int?> = [], contacts: List<Contact> = [] }

// What's under one layer. Both lists have an item for each carton of the layer just below it.
pub type Footing {
  pub readonly allowance: Int?,  // How much more the pallet's cartons may weigh, if it has a limit.
  frame: Frozen<Frame>? = none,  // Without it, a load that's over a carton's room is refused.
  carried: List<Int>,            // The load that this layer puts on it.

  // A load that's safe whatever the others carry, so long as they stay within their own room. It's
  // none if any load is.
  pub readonly room: List<Int?>,
  pub readonly room_per_area: F64 = F64.infinity(),  // The most, in grams per square millimetre.
}

pub fn Footing.under_top_of(stack: Stack) -> Footing {
  var footing = Footing.firm(stack.top.below.size, stack.allowance())
  if not stack.lower.any(layer => layer.has_weighed_cartons()) { return footing }

  var frame = Frame {}
  for layer in stack.lower { frame.add(layer) }
  footing.set_room(frame, stack.lower[stack.lower.size - 1])
  footing.frame = Frozen.of(frame)
  for placement in stack.top.placements { footing.carry(stack.top, placement) }

  footing
}

// The footing of the next layer, once `layer` stands on this one. It's only for looking ahead, so
// it errs on the safe side.
pub fn Footing.above(self, layer: Layer) -> Footing {
  var footing = Footing.firm(layer.placements.size, @allowance)
  if @is_firm() and not layer.has_weighed_cartons() { return footing }

  var frame = Frame { weights: List.filled(@room.size, 0) }
  for index, room in @room { frame.bears.push(room.map(it => max(it, @carried[index]))) }
  frame.add(layer)
  footing.set_room(frame, layer)
  footing
}

// `last` is the frame's last layer.
fn Footing.set_room(edit self, frame: Frame, last: Layer) {
  @room = frame.room().last_items(last.placements.size)
  @room_per_area = 0.0
  ceiling = last.ceiling()
  for index, placement in last.placements {
    if placement.top() != ceiling { continue }
    room = @room[index].map(it => F64(it)) else F64.infinity()
    @room_per_area = max(@room_per_area, room / F64(placement.footprint().area()))
  }
}

// `count` cartons that bear anything.
fn Footing.firm(count: Size, allowance: Int?) -> Footing {
  Footing { allowance, carried: List.filled(count, 0), room: List<Int?>.filled(count, none) }
}

fn Footing.is_firm(self) -> Bool { @room.all(room => room is none) }

// Whether it isn't worth looking for a place for this carton.
pub fn Footing.rules_out(self, carton: Carton) -> Bool {
  most = @room_per_area * F64(carton.size.length * carton.size.width)
  not carton.is_allowed(@allowance) or (@frame is none and F64(carton.known_weight()) > most)
}

// Whether this carton can join `layer` without crushing another or going over the limit.
pub fn Footing.takes(
  self,
  layer: Layer,
  carton: Carton,
  footprint: Rectangle,
  edit budget: Budget,
) -> Bool {
  if not carton.is_allowed(@allowance) { return false }
  if @is_firm() { return true }

  var carried = copy @carried
  pass_on(carton.known_weight(), layer.contacts(footprint), edit carried)
  if are_within(carried, @room) { return true }

  frame = @frame else return false
  budget.left -= 4 * frame.contacts.size + frame.weights.size
  are_within(frame.loads(carried), frame.bears)
}

pub fn Footing.add(edit self, layer: Layer, placement: Placement) {
  @allowance = @allowance.map(left => left - placement.carton.known_weight())
  if not @is_firm() { @carry(layer, placement) }
}

// Undoes `add`.
pub fn Footing.remove(edit self, layer: Layer, placement: Placement) {
  weight = placement.carton.known_weight()
  @allowance = @allowance.map(left => left + weight)
  if @is_firm() { return }

  var shares = List.filled(@carried.size, 0)
  pass_on(weight, layer.contacts(placement.footprint()), edit shares)
  for index, part in shares { @carried[index] -= part }
}

fn Footing.carry(edit self, layer: Layer, placement: Placement) {
  pass_on(placement.carton.known_weight(), layer.contacts(placement.footprint()), edit @carried)
}

fn are_within(loads: [Int], limits: [Int?]) -> Bool {
  for index, limit in limits {
    if limit is some(most) and loads[index] > most { return false }
  }

  true
}

// Adds the layer that lies on the frame's last.
fn Frame.add(edit self, layer: Layer) {
  first_below = @weights.size - layer.below.size
  for placement in layer.placements {
    areas = layer.contacts(placement.footprint())
    support = areas.sum()
    for index, area in areas {
      if area == 0 { continue }
      @contacts.push(Contact { upper: @weights.size, lower: first_below + index, area, support })
    }

    @weights.push(placement.carton.known_weight())
    @bears.push(placement.carton.weighing?.bears)
  }
}

// The load on every carton, given those on the last layer's.
fn Frame.loads(self, carried: [Int]) -> List<Int> {
  var loads = List.filled(@weights.size - carried.size, 0) + carried
  for contact in reverse @contacts {
    burden = @weights[contact.upper] + loads[contact.upper]
    loads[contact.lower] += share(burden, contact.area, contact.support)
  }

  loads
}

// Each carton's spare strength is divided among those on it, by area. A carton has room for as much
// as keeps all of its shares within those parts.
fn Frame.room(self) -> List<Int?> {
  var room = List<Int?>(), covered = List.filled(@weights.size, 0)
  for index, load in @loads([]) { room.push(@bears[index].map(bears => bears - load)) }
  for contact in @contacts { covered[contact.lower] += contact.area }

  for contact in @contacts {
    spare = room[contact.lower] else continue
    most = spare * contact.area / covered[contact.lower] * contact.support / contact.area
    room[contact.upper] = min(room[contact.upper] else most, most)
  }

  room
}
