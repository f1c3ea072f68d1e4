// Writes the lines that the server sends. README.md describes the protocol.
import ./cartons { Carton, Dimensions, Name }
import ./cell { Cell, Instruction }
import ./geometry { Placement }
import ./loads
import ./pallet { Pallet }

pub fn instruction(given: Instruction) -> Text {
  match given {
    :place(placement) => "place {placement.carton.id} {position(placement)}\n"
    :wait(reason) => "wait {reason.name}\n"
  }
}

// Lists any alarms, the pallet's cartons from the deck up, and then those that have no place yet.
pub fn plan(name: Name, cell: Cell) -> Text {
  var text = "plan {name} {if cell.is_paused { "paused" } else { "running" }}\n"
  for alarm in cell.alarms {
    text.add("alarm {alarm.carton} {alarm.kind.name} {alarm.robot}\n")
  }

  var planned = Set<Name>()
  if cell.pallet is some(pallet) {
    text.add("pallet {dimensions(pallet.stack.top.space)} {status(pallet)}{total(pallet)}\n")
    layers = pallet.stack.lower + [pallet.stack.top]
    has_weights = layers.any(layer => layer.has_weighed_cartons())
    carried = if has_weights { loads.of_layers(pallet.stack.lower, pallet.stack.top) } else { [] }
    for index, layer in layers {
      text.add(if layer.placements.is_empty() { "" } else { "layer {index + 1}\n" })
      for at, placement in layer.placements {
        load = if placement.carton.is_weighed() { " load={carried[index][at]}" } else { "" }
        text.add("{stacked_carton(pallet, placement)}{weights(placement.carton)}{load}\n")
      }
    }

    planned.extend(pallet.planned().map(placement => placement.carton.id))
  }

  for waiting in cell.due {
    if not planned.has(waiting.id) { text.add("due {carton(waiting)}{weights(waiting)}\n") }
  }

  text + "done\n"
}

// An operator mustn't take a pallet away while a robot may still reach for it.
fn status(pallet: Pallet) -> Text {
  if pallet.status is :ended and pallet.has_held_cartons() { "ending" } else { pallet.status.name }
}

fn total(pallet: Pallet) -> Text {
  limit = pallet.stack.limit else return ""
  " weight={pallet.stack.known_weight()} limit={limit}"
}

fn stacked_carton(pallet: Pallet, placement: Placement) -> Text {
  details = "{carton(placement.carton)} {position(placement)}"
  handout = pallet.handouts.get(placement.carton.id) else return "planned {details}"
  "{handout.progress.name} {details} {handout.robot}"
}

fn carton(it: Carton) -> Text { "{it.id} {dimensions(it.size)}" }

fn weights(it: Carton) -> Text {
  weighing = it.weighing else return ""
  " weight={weighing.weight} bears={weighing.bears}"
}

fn dimensions(size: Dimensions) -> Text { "{size.length} {size.width} {size.height}" }

fn position(placement: Placement) -> Text {
  "{placement.x} {placement.y} {placement.z} {placement.turn.degrees}"
}
