// What makes two cases a boundary, in either search.

import ./any_case { AnyCase }
import ./encounter { Encounter }
import ./grid { Axis }
import ./setup { Setup }
import ./units { Amount }

// Whether the cases straddle a change from a pass to contact, and the plain version confirms both.
pub spec fn is_boundary<C: AnyCase<n>, n, E>(
  setup: Setup,
  axes: [Axis; n],
  family: pure fn([Amount; n]) -> Encounter fails E,
  axis: Int,
  passing: C,
  failing: C,
) -> Bool {
  opaque
  straddles(axes, family, axis, passing, failing)
    and passing.is_replayed(setup)
    and failing.is_replayed(setup)
}

// Whether one case passes and the other ends in contact, and they're neighbors in the family.
spec fn straddles<C: AnyCase<n>, n, E>(
  axes: [Axis; n],
  family: pure fn([Amount; n]) -> Encounter fails E,
  axis: Int,
  passing: C,
  failing: C,
) -> Bool {
  passing.run().outcome is :stopped | :clear
    and failing.run().outcome is :contact(_)
    and is_narrowed(axes, axis, passing.point(), failing.point())
    and is_member(family, passing)
    and is_member(family, failing)
}

// The two points differ only along `axis`, and by at most its tolerance.
spec fn is_narrowed<n>(axes: [Axis; n], axis: Int, one: [Amount; n], other: [Amount; n]) -> Bool {
  0 <= axis < n
    and 0 < (one[axis].units - other[axis].units).abs() <= axes[axis].tolerance.units
    and every at in 0..n { at == axis or one[at] == other[at] }
}

// Whether the family gives the case's encounter for its point.
spec fn is_member<C: AnyCase<n>, n, E>(
  family: pure fn([Amount; n]) -> Encounter fails E,
  case: C,
) -> Bool {
  family(case.point()) returns encounter and encounter == case.encounter()
}

// Panics unless `straddles` is true of the cases. It asks the family for their encounters again.
pub fn check_straddles<C: AnyCase<n>, n, E>(
  axes: [Axis; n],
  family: pure fn([Amount; n]) -> Encounter fails E,
  axis: Int,
  passing: C,
  failing: C,
) fails E {
  claim if succeeds { straddles(axes, family, axis, passing, failing) }

  (one, other) = (passing.point(), failing.point())
  for at in 0..n {
    distance = (one[at] - other[at]).abs()
    is_near = if at == axis { 0 < distance <= axes[at].tolerance } else { distance == 0 }
    if not is_near or not 0 <= axis < n { panic("a boundary's cases aren't neighbors") }
  }

  if family(one) != passing.encounter() or family(other) != failing.encounter() {
    panic("a boundary's case isn't the family's")
  }

  if not passing.run().is_pass() or failing.run().outcome is not :contact(_) {
    panic("a boundary needs a pass and a contact")
  }
}
