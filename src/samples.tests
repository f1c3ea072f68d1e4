// The rules, pallets and cartons that several modules' tests use.
import ./cartons { Carton, Dimensions, Length, Strength, Weighing, Weight }
import ./rules { Rules }

// The server's defaults.
pub const usual_rules: Rules = Rules { support_percent: 75, seam_offset: 30 }

pub fn euro_pallet(height: Length) -> Dimensions { Dimensions { length: 1200, width: 800, height } }

// Unweighed cartons of one size. Two lots of the same size need labels to tell their barcodes
// apart.
pub fn cartons_of(
  count: Size,
  length: Length,
  width: Length,
  height: Length,
  label: Str = "",
) -> List<Carton> {
  size = Dimensions { length, width, height }
  List.filled_by(count, index => Carton { id: "{label}{length}x{width}x{height}-{index}", size })
}

// Cartons like these, but weighed, and with barcodes of their own.
pub fn weighed(cartons: [Carton], weight: Weight, bears: Strength) -> List<Carton> {
  cartons.map(carton => Carton {
    ..carton,
    id: "{carton.id}-{weight}-{bears}",
    weighing: Weighing { weight, bears },
  })
}
