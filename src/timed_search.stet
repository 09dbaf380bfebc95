// A search in which each point is judged by its worst run, over the timings that are asked for. A
// core takes one point at a time, and its lanes share out the timings.

import parallel

import ./boundary { check_straddles, straddles }
import ./encounter { Body, Encounter }
import ./grid { Axis, Grid, GridError }
import ./lanes { Pool }
import ./narrowing { Narrowing, Verdict, verdict }
import ./outcome { blank_run }
import ./plain
import ./plan { Plan }
import ./replayer { Replayer }
import ./scene as scenes { Scene }
import ./setup { Setup }
import ./timed_report { TimedBoundary, TimedCase, TimedReport }
import ./timing { Timing, Timings }
import ./trials { Trials }
import ./units { Amount }

// Whether a case's pass is a true one, and a stop is only called needless if the car would never
// have touched the target had it kept its speed.
pub spec fn is_judged_fairly<n>(car: Body, case: TimedCase<n>) -> Bool {
  opaque
  scene = Scene.of(case.encounter, car)
  scene.bears_out(case.run) and (case.needless_stop is none or scene.is_never_hit(scene.start))
}

spec fn is_replayed<n>(setup: Setup, case: TimedCase<n>) -> Bool {
  case.run == plain.simulate(setup.with_timing(case.timing), case.encounter)
}

spec fn is_confirmed<n>(setup: Setup, boundary: TimedBoundary<n>) -> Bool {
  opaque
  is_replayed(setup, boundary.passing) and is_replayed(setup, boundary.failing)
}

// Whether the cases are neighbors in the family, and the plain version gives their runs.
pub spec fn is_boundary<n, E>(
  setup: Setup,
  axes: [Axis; n],
  family: pure fn([Amount; n]) -> Encounter fails E,
  boundary: TimedBoundary<n>,
) -> Bool {
  opaque
  TimedBoundary { axis, passing, failing } = boundary
  is_confirmed(setup, boundary) and straddles(axes, family, axis, passing, failing)
}

pub fn search<n, E>(
  setup: Setup,
  axes: [Axis; n],
  family: pure fn([Amount; n]) -> Encounter fails E,
  timings: Timings,
  max_cases: Int,
) -> TimedReport<n> fails GridError | E {
  require n > 0
  claim if succeeds { result.cases.size <= max_cases }
  claim if succeeds {
    every case in result.cases { is_judged_fairly(setup.car, case) }
  }

  claim if succeeds {
    every boundary in result.boundaries { is_boundary(setup, axes, family, boundary) }
  }

  report = explore(setup, axes, family, timings, max_cases)
  confirm_all(setup, axes, family, timings, report.boundaries)
  report
}

// Runs the grid and narrows it down, in the vector version alone.
fn explore<n, E>(
  setup: Setup,
  axes: [Axis; n],
  family: pure fn([Amount; n]) -> Encounter fails E,
  timings: Timings,
  max_cases: Int,
) -> TimedReport<n> fails GridError | E {
  claim if succeeds { result.cases.size <= max_cases }
  claim if succeeds {
    every case in result.cases { is_judged_fairly(setup.car, case) }
  }

  grid = Grid<n>.new(axes)
  if grid.size > max_cases { fail GridError.too_large }
  runner = Runner.new(setup, timings)

  var cases = List<TimedCase<n>>(), verdicts = List<Verdict>()
  runner.add_cases(
    edit cases,
    edit verdicts,
    List.filled_by(grid.size, at => grid.point(at)),
    family,
  )

  var narrowing = Narrowing<n>.new(grid, axes, verdicts)
  while narrowing.next_round(verdicts, max_cases) is some(middles) {
    runner.add_cases(edit cases, edit verdicts, middles, family)
  }

  boundaries = narrowing.finish(verdicts).map(pair => {
    TimedBoundary { axis: pair.axis, passing: cases[pair.passing], failing: cases[pair.failing] }
  })

  TimedReport { cases, grid_size: grid.size, boundaries }
}

// Runs cases. `unbraked` shows what would have happened without a hard stop.
type Runner { setup: read Setup, timings: Timings, braked: Plan, unbraked: Plan }
  claim @braked.car == @setup.car and @unbraked.car == @setup.car and @unbraked.triggers.is_empty()

fn Runner.new(setup: Setup, timings: Timings) -> Runner {
  braked = Plan.new(setup, varies_timing: true)
  Runner { setup, timings, braked, unbraked: Plan.unbraked(setup) }
}

// Adds a case and a verdict for each point.
fn Runner.add_cases<n, E>(
  self,
  edit cases: List<TimedCase<n>>,
  edit verdicts: List<Verdict>,
  points: [[Amount; n]],
  family: pure fn([Amount; n]) -> Encounter fails E,
) fails E {
  proved require every case in cases { is_judged_fairly(@setup.car, case) }
  claim if succeeds {
    every case in cases { is_judged_fairly(@setup.car, case) }
  }

  claim if succeeds {
    cases.size == old cases.size + points.size and verdicts.size == old verdicts.size + points.size
  }

  // The family goes first, so that its failure doesn't wait for the runs of other points.
  first = cases.size
  for point in points {
    cases.push(TimedCase {
      point,
      encounter: family(point),
      run: blank_run,
      timing: Timing { phase: 0 },
      needless_stop: none,
    })
  }

  cases[first..].parallel_each((_, edit case) => @judge(edit case))
  verdicts.append(cases[first..].map(case => verdict(case.run)))
}

// Gives the case its worst run, and finds whether it has a needless stop.
fn Runner.judge<n>(self, edit case: TimedCase<n>) {
  claim is_judged_fairly(@setup.car, case)

  encounter = case.encounter
  trials = Trials.new(@setup.sensor, @timings, some_timings => {
    lanes.simulate_timings(@braked, encounter, some_timings)
  })

  (case.run, case.timing) = trials.worst()
  hard_stop = trials.first_hard_stop(@setup.hard_braking)
  is_needless = hard_stop is not none and @passes_unbraked(encounter)
  case.needless_stop = if is_needless { hard_stop } else { none }
}

fn Runner.passes_unbraked(self, encounter: Encounter) -> Bool {
  spec scene = Scene.of(encounter, @setup.car)
  claim if result { scene.is_never_hit(scene.start) }

  if encounter.is_collision_course(@setup.car) { return false }
  var pool = Pool.new(@unbraked, 1, proof_only([encounter]))
  (_, run) = pool.next_run(_ => encounter) else panic("the pool has an encounter")
  proof if run.is_pass() { scenes.unbraked_pass(scene, run) }
  run.is_pass()
}

fn confirm_all<n, E>(
  setup: Setup,
  axes: [Axis; n],
  family: pure fn([Amount; n]) -> Encounter fails E,
  timings: Timings,
  boundaries: [TimedBoundary<n>],
) fails E {
  claim if succeeds {
    every boundary in boundaries { is_boundary(setup, axes, family, boundary) }
  }

  replayer = Replayer.new(setup)
  parallel.each_index(boundaries.size, k => {
    TimedBoundary { axis, passing, failing } = boundaries[k]
    check_straddles(axes, family, axis, passing, failing)
    confirm(replayer, timings, boundaries[k])
  })
}

// Runs the failing case at its timing in the plain version, and the passing case at every timing.
// Panics unless it finds the same runs, and the same worst timing for the pass.
fn confirm<n>(replayer: Replayer, timings: Timings, boundary: TimedBoundary<n>) {
  claim is_confirmed(replayer.setup, boundary)

  TimedBoundary { passing, failing, .. } = boundary
  trials = Trials.new(replayer.setup.sensor, timings, some_timings => {
    parallel.map(some_timings, timing => replayer.simulate_at(timing, passing.encounter))
  })

  if trials.worst() != (passing.run, passing.timing)
      or replayer.simulate_at(failing.timing, failing.encounter) != failing.run {
    panic("the vector and plain versions disagree")
  }
}
