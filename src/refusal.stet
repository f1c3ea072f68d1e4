// Why a cell refused a request. A client sees the case's name after `err`, so README.md lists them
// too.
pub type Refusal =
  | duplicate       // A carton with that barcode is due, or the cell remembers one.
  | too_many        // The cell has as many cartons as it may.
  | in_use          // The cell's last pallet isn't finished.
  | placed          // That carton is on the pallet, and the cell is running or another is over it.
  | unknown_carton  // No such carton is due, or was handed out for the latest pallet.
  | held            // A robot holds that carton, and the cell is running.
  | no_pallet       // No pallet has been opened in the cell.
  | alarm           // An alarm stands, so the cell can't be resumed.
  | no_alarm        // No alarm of that kind stands for that carton.

  // A `placed` names a carton that isn't due, wasn't handed out for the latest pallet and isn't
  // remembered as thrown out. Or a `reject` names another robot's carton that's already thrown out.
  | not_yours
