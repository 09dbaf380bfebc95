// What a search finds.

import ./encounter { Encounter }
import ./outcome { Run }
import ./units { Amount }

// The encounter that the family gave for a point, which has a value for each axis, and its run.
pub data Case<n> {
  point: [Amount; n],
  encounter: Encounter,
  run: Run,
  // The car braked hard, though it would have passed without braking at all.
  is_needless_stop: Bool,
}

// Two cases that differ only along `axis`, by at most its tolerance. One passes and the other ends
// in contact. Either may have the lower value.
pub data Boundary<n> { axis: Int, passing: Case<n>, failing: Case<n> }

pub data Report<n> {
  // Every case that was run. The first `grid_size` are the grid's, and the rest narrowed it down.
  cases: List<Case<n>>,
  grid_size: Size,
  // By axis, and then in the grid's order.
  boundaries: List<Boundary<n>>,
}

// The cases that ended in contact. Each one's `run.impact()` has its speeds.
pub fn Report.contacts(self) -> List<Case<n>> {
  @cases.filter(case => case.run.outcome is :contact(_))
}

pub fn Report.needless_stops(self) -> List<Case<n>> { @cases.filter(case => case.is_needless_stop) }

// The cases that neither passed nor ended in contact. A boundary may be hidden among them.
pub fn Report.undecided(self) -> List<Case<n>> {
  @cases.filter(case => case.run.outcome is :undecided)
}
