// How much searching is left, in comparisons of two cartons. It's counted and not timed, so that
// the same cartons always get the same plan.
pub data Budget { left: Int }

pub fn Budget.unlimited() -> Budget { Budget { left: Int.max_value() } }

pub fn Budget.is_spent(self) -> Bool { @left <= 0 }
