// Why a request was refused. A client sees the case's name after `err`.
pub type Refusal =
  | duplicate       // The cell already knows a carton with that barcode.
  | too_many        // The cell knows as many cartons as it may.
  | not_yours       // That carton wasn't handed to this robot.
  | in_use          // The cell's last pallet isn't finished.
  | placed          // That carton is already on the pallet.
  | rejected        // That carton has been rejected.
  | unknown_carton  // The cell knows no carton with that barcode.
  | held            // A robot holds that carton, and the cell is running.
  | no_pallet       // No pallet has been opened in the cell.
