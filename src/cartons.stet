// Cartons and their sizes. Every length in the program is in whole millimetres.
pub const max_length = 10_000
const max_name_size = 64

pub type Length = Int where 1 <= it <= max_length

// A carton's barcode, or the name of a cell or a robot. It's always one word of the protocol.
pub type Name = Text where is_name(it)

pub data Dimensions { length: Length, width: Length, height: Length }
pub data Carton { id: Name, size: Dimensions }

pub spec fn have_distinct_ids(cartons: [Carton]) -> Bool {
  cartons.all_distinct(carton => carton.id)
}

fn is_name(text: Str) -> Bool {
  1 <= text.size <= max_name_size
    and text.bytes.all(byte => byte is 'a'..='z' | 'A'..='Z' | '0'..='9' | '-' | '_' | '.')
}
