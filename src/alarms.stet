// A robot's report that contradicts the plan, which an operator has to look into.
import ./cartons { Name }

pub type AlarmKind =
  | stray  // A carton that was rejected or withdrawn has been placed.
  | bad    // A camera has rejected a carton that's placed, or that another robot holds.

pub data Alarm { carton: Name, kind: AlarmKind, robot: Name }

pub fn Alarm.is_for(self, carton: Name, kind: AlarmKind) -> Bool {
  @carton == carton and @kind == kind
}
