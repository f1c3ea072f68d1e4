// Reads the text of a plan, as a console would. It calls none of the code that writes it.
import ./cartons { Carton, Dimensions, Weighing }
import ./geometry { Placement }

pub type State = placed | held | planned

// The line of a carton that has a place on the pallet. Only a weighed carton has a load.
pub data Entry { state: State, placement: Placement, load: Int? }

pub fn entries_of(plan: Str) -> List<Entry> { plan.lines().filter_map(line => entry_of(line)) }

// Returns none for any other kind of line.
pub fn entry_of(line: Str) -> Entry? {
  words = line.words().list()
  state = try State.from_name(try words.first())
  size = Dimensions { length: number(words[2]), width: number(words[3]), height: number(words[4]) }
  carton = Carton { id: words[1], size, weighing: weighing_in(words) }
  Entry { state, placement: placement_at(carton, words[5..9]), load: grams_in(words, "load=") }
}

// `position` is the words X Y Z TURN, which a robot's `place` line has too.
pub fn placement_at(carton: Carton, position: [Str]) -> Placement {
  [x, y, z, degrees] = position.map(word => number(word)) else panic("a position has four numbers")
  turn: geometry.Turn = match degrees {
    0 => :lengthwise
    90 => :crosswise
    else => panic("{degrees} isn't a turn")
  }

  Placement { carton, x, y, z, turn }
}

fn weighing_in(words: [Str]) -> Weighing? {
  Weighing { weight: try grams_in(words, "weight="), bears: try grams_in(words, "bears=") }
}

fn grams_in(words: [Str], label: Str) -> Int? {
  number((try words.first_where(word => word.starts_with(label))).trim_prefix(label))
}

fn number(word: Str) -> Int { word.to_int() else panic("{word} isn't a number") }
