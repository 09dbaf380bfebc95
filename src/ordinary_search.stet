// The search of `find_boundaries`, in which each point has one run, at the sensor's own timing.

import ./boundary { is_boundary }
import ./case_lists { blank_cases }
import ./encounter { Body, Encounter }
import ./grid { Axis, GridError }
import ./jobs { Runner }
import ./replayer { Replayer }
import ./report { Boundary, Case, Report }
import ./scene { Scene }
import ./search { Findings, confirm_all, explore }
import ./setup { Setup }
import ./units { Amount, Deceleration }

// Whether a case's pass is a true one, and a stop that it calls needless was hard, and would never
// have led to a touch if the car had kept its speed.
pub spec fn is_judged_fairly<n>(car: Body, hard_braking: Deceleration, case: Case<n>) -> Bool {
  opaque
  scene = Scene.of(case.encounter, car)
  scene.bears_out(case.run)
    and (not case.is_needless_stop
      or (case.run.peak_deceleration >= hard_braking and scene.is_never_hit(scene.start)))
}

pub fn search<n, E>(
  setup: Setup,
  axes: [Axis; n],
  family: pure fn([Amount; n]) -> Encounter fails E,
  max_cases: Int,
) -> Report<n> fails GridError | E {
  require n > 0
  claim if succeeds { result.cases.size <= max_cases }
  claim if succeeds {
    every boundary in result.boundaries {
      is_boundary(setup, axes, family, boundary.axis, boundary.passing, boundary.failing)
    }
  }

  claim if succeeds {
    every case in result.cases { is_judged_fairly(setup.car, setup.hard_braking, case) }
  }

  // A search that's too large is refused before it takes the memory. A family may have
  // searches of its own, with other limits.
  claim before blank_cases(count) { count <= max_cases } except [family]

  runner = Runner.new(setup)
  findings = explore<Case<n>, n, E>(
    axes,
    max_cases,
    grid => runner.run_grid(grid, max_cases, family),
    (edit results, points) => runner.run_points(edit results, points, family),
  )

  confirm_all(setup, axes, family, findings, (replayer, passing, failing) => {
    confirm(replayer, passing, failing)
  })

  Findings { cases, grid_size, pairs } = take findings
  boundaries = pairs.map(pair => {
    Boundary { axis: pair.axis, passing: cases[pair.passing], failing: cases[pair.failing] }
  })

  Report { cases, grid_size, boundaries }
}

// Runs both cases again in the plain version, and panics unless it agrees in every detail.
fn confirm<n>(replayer: Replayer, passing: Case<n>, failing: Case<n>) {
  claim passing.is_replayed(replayer.setup) and failing.is_replayed(replayer.setup)

  if replayer.simulate(passing.encounter) != passing.run
      or replayer.simulate(failing.encounter) != failing.run {
    panic("the vector and plain versions disagree")
  }
}
