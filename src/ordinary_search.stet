// Runs a grid of encounters in the vector version, bisects between neighbors that end differently,
// and has the plain version confirm each boundary.

import parallel

import ./boundary { check_straddles, straddles }
import ./case_lists { blank_cases }
import ./encounter { Body, Encounter }
import ./grid { Axis, Grid, GridError }
import ./jobs { Results, Runner }
import ./narrowing { Narrowing }
import ./plain
import ./replayer { Replayer }
import ./report { Boundary, Case, Report }
import ./scene { Scene }
import ./setup { Setup }
import ./units { Amount, Deceleration }

pub spec fn is_confirmed<n>(setup: Setup, boundary: Boundary<n>) -> Bool {
  boundary.passing.run == plain.simulate(setup, boundary.passing.encounter)
    and boundary.failing.run == plain.simulate(setup, boundary.failing.encounter)
}

// Whether a case's pass is a true one, and a stop that it calls needless was hard, and would never
// have led to a touch if the car had kept its speed.
pub spec fn is_judged_fairly<n>(car: Body, hard_braking: Deceleration, case: Case<n>) -> Bool {
  opaque
  scene = Scene.of(case.encounter, car)
  scene.bears_out(case.run)
    and (not case.is_needless_stop
      or (case.run.peak_deceleration >= hard_braking and scene.is_never_hit(scene.start)))
}

// Whether the cases are neighbors in the family, and the plain version confirms them.
pub spec fn is_boundary<n, E>(
  setup: Setup,
  axes: [Axis; n],
  family: pure fn([Amount; n]) -> Encounter fails E,
  boundary: Boundary<n>,
) -> Bool {
  opaque
  Boundary { axis, passing, failing } = boundary
  is_confirmed(setup, boundary) and straddles(axes, family, axis, passing, failing)
}

pub fn search<n, E>(
  setup: Setup,
  axes: [Axis; n],
  family: pure fn([Amount; n]) -> Encounter fails E,
  max_cases: Int,
) -> Report<n> fails GridError | E {
  require n > 0
  claim if succeeds { result.cases.size <= max_cases }
  claim if succeeds {
    every boundary in result.boundaries { is_boundary(setup, axes, family, boundary) }
  }

  claim if succeeds {
    every case in result.cases { is_judged_fairly(setup.car, setup.hard_braking, case) }
  }

  report = explore(setup, axes, family, max_cases)
  confirm_all(setup, axes, family, report.boundaries)
  report
}

// Runs the grid and narrows it down, in the vector version alone.
fn explore<n, E>(
  setup: Setup,
  axes: [Axis; n],
  family: pure fn([Amount; n]) -> Encounter fails E,
  max_cases: Int,
) -> Report<n> fails GridError | E {
  claim if succeeds { result.cases.size <= max_cases }

  // A search that's too large is refused before it takes the memory. A family may have
  // searches of its own, with other limits.
  claim before blank_cases(count) { count <= max_cases } except [family]

  claim if succeeds {
    every case in result.cases { is_judged_fairly(setup.car, setup.hard_braking, case) }
  }

  grid = Grid<n>.new(axes)
  if grid.size > max_cases { fail GridError.too_large }
  runner = Runner.new(setup)

  // Spare room costs only address space until it's used. The list grows if it isn't enough.
  spare = min(min(grid.size, 1_000_000), max_cases - grid.size)
  var results = Results<n> { cases: blank_cases<n>(grid.size + spare), verdicts: [] }
  runner.add_cases(edit results, grid.size, family, (first, edit job) => {
    var point = grid.point(first)
    for edit case in job {
      case.point = point
      grid.advance(edit point)
    }
  })

  var narrowing = Narrowing<n>.new(grid, axes, results.verdicts)
  while narrowing.next_round(results.verdicts, max_cases) is some(middles) {
    // The grid fits, and a round is only run if it does too.
    invariant results.verdicts.size <= max_cases

    runner.add_cases(edit results, middles.size, family, (first, edit job) => {
      for at, edit case in job { case.point = middles[first + at] }
    })
  }

  pairs = narrowing.finish(results.verdicts)
  results.cases.truncate(results.verdicts.size)
  cases = take results.cases
  boundaries = pairs.map(pair => {
    Boundary { axis: pair.axis, passing: cases[pair.passing], failing: cases[pair.failing] }
  })

  Report { cases, grid_size: grid.size, boundaries }
}

fn confirm_all<n, E>(
  setup: Setup,
  axes: [Axis; n],
  family: pure fn([Amount; n]) -> Encounter fails E,
  boundaries: [Boundary<n>],
) fails E {
  claim if succeeds {
    every boundary in boundaries { is_boundary(setup, axes, family, boundary) }
  }

  replayer = Replayer.new(setup)
  parallel.each_index(boundaries.size, k => {
    Boundary { axis, passing, failing } = boundaries[k]
    check_straddles(axes, family, axis, passing, failing)
    confirm(replayer, boundaries[k])
  })
}

// Runs both cases again in the plain version, and panics unless it agrees in every detail.
fn confirm<n>(replayer: Replayer, boundary: Boundary<n>) {
  claim is_confirmed(replayer.setup, boundary)

  Boundary { passing, failing, .. } = boundary
  if replayer.simulate(passing.encounter) != passing.run
      or replayer.simulate(failing.encounter) != failing.run {
    panic("the vector and plain versions disagree")
  }
}
