// Cartons, their sizes and their weights. Every length in the program is in whole millimetres, and
// every weight is in whole grams.
pub const max_length = 10_000
const max_name_size = 64

pub type Length = Int where 1 <= it <= max_length
pub type Weight = Int where 1 <= it <= 1_000_000
pub type Strength = Int where 0 <= it <= 10_000_000
pub type Limit = Int where 1 <= it <= 10_000_000  // What a pallet's cartons may weigh in all.

// A carton's barcode, or the name of a cell or a robot. It's always one word of the protocol.
pub type Name = Text where is_name(it)

pub data Dimensions { length: Length, width: Length, height: Length }
pub data Weighing { weight: Weight, bears: Strength }

// An unweighed carton could weigh anything, and is taken to bear anything.
pub data Carton { id: Name, size: Dimensions, weighing: Weighing? = none }

pub fn Carton.is_weighed(self) -> Bool { @weighing is not none }

// This is 0 for an unweighed carton, so the rules keep those away from whatever counts weight.
pub fn Carton.known_weight(self) -> Int { @weighing?.weight else 0 }

// Alike cartons have the same size. Either both are unweighed, or they bear the same and the
// heavier weighs at most 5% more. Two that are each like a third needn't be alike.
pub fn Carton.is_like(self, other: Carton) -> Bool {
  (mine, theirs) = (@known_weight(), other.known_weight())
  @size == other.size
    and @weighing?.bears == other.weighing?.bears
    and 100 * max(mine, theirs) <= 105 * min(mine, theirs)
}

// Whether a pallet that may take `allowance` more grams can take this carton.
pub fn Carton.is_allowed(self, allowance: Int?) -> Bool {
  most = allowance else return true
  @weighing is some(it) and it.weight <= most
}

pub spec fn have_distinct_ids(cartons: [Carton]) -> Bool {
  cartons.all_distinct(carton => carton.id)
}

fn is_name(text: Str) -> Bool {
  1 <= text.size <= max_name_size
    and text.bytes.all(byte => byte is 'a'..='z' | 'A'..='Z' | '0'..='9' | '-' | '_' | '.')
}
