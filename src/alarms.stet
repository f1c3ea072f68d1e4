// A robot's report that contradicts the plan, which an operator has to look into.
import ./cartons { Name }

pub type AlarmKind =
  | stray  // A robot has placed a carton that's due, rejected, withdrawn or another robot's.
  | bad    // A camera has rejected a carton that's placed, or that another robot holds.

pub data Alarm { carton: Name, kind: AlarmKind, robot: Name }

pub fn Alarm.is_for(self, carton: Name, kind: AlarmKind) -> Bool {
  @carton == carton and @kind == kind
}
