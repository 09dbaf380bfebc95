// A search in which each point is judged by its worst run, over the timings that are asked for. A
// core takes one point at a time, and its lanes share out the timings.

import parallel

import ./boundary { is_boundary }
import ./encounter { Body, Encounter }
import ./grid { Axis, Grid, GridError }
import ./lanes { Pool }
import ./narrowing { verdict }
import ./outcome { blank_run }
import ./plan { Plan }
import ./replayer { Replayer }
import ./scene as scenes { Scene }
import ./search { Findings, Results, confirm_all, explore }
import ./setup { Setup }
import ./timed_report { TimedBoundary, TimedCase, TimedReport }
import ./timing { Timing, Timings }
import ./trials { Trials }
import ./units { Amount }

// Whether a case's pass is a true one, and a stop is only called needless if the car would never
// have touched the target had it kept its speed.
pub spec fn is_judged_fairly<n>(car: Body, case: TimedCase<n>) -> Bool {
  opaque
  scene = Scene.of(case.encounter, car)
  scene.bears_out(case.run) and (case.needless_stop is none or scene.is_never_hit(scene.start))
}

pub fn search<n, E>(
  setup: Setup,
  axes: [Axis; n],
  family: pure fn([Amount; n]) -> Encounter fails E,
  timings: Timings,
  max_cases: Int,
) -> TimedReport<n> fails GridError | E {
  require n > 0
  claim if succeeds { result.cases.size <= max_cases }
  claim if succeeds {
    every case in result.cases { is_judged_fairly(setup.car, case) }
  }

  claim if succeeds {
    every boundary in result.boundaries {
      is_boundary(setup, axes, family, boundary.axis, boundary.passing, boundary.failing)
    }
  }

  runner = Runner.new(setup, timings)
  findings = explore<TimedCase<n>, n, E>(
    axes,
    max_cases,
    grid => runner.run_grid(grid, family),
    (edit results, points) => runner.run_points(edit results, points, family),
  )

  confirm_all(setup, axes, family, findings, (replayer, passing, failing) => {
    confirm(replayer, timings, passing, failing)
  })

  Findings { cases, grid_size, pairs } = take findings
  boundaries = pairs.map(pair => {
    TimedBoundary { axis: pair.axis, passing: cases[pair.passing], failing: cases[pair.failing] }
  })

  TimedReport { cases, grid_size, boundaries }
}

// Runs the failing case at its timing in the plain version, and the passing case at every timing.
// Panics unless it finds the same runs, and the same worst timing for the pass.
fn confirm<n>(replayer: Replayer, timings: Timings, passing: TimedCase<n>, failing: TimedCase<n>) {
  claim passing.is_replayed(replayer.setup) and failing.is_replayed(replayer.setup)

  trials = Trials.new(replayer.setup.sensor, timings, some_timings => {
    parallel.map(some_timings, timing => replayer.simulate_at(timing, passing.encounter))
  })

  if trials.worst() != (passing.run, passing.timing)
      or replayer.simulate_at(failing.timing, failing.encounter) != failing.run {
    panic("the vector and plain versions disagree")
  }
}

// Runs cases. `unbraked` shows what would have happened without a hard stop.
type Runner { setup: read Setup, timings: Timings, braked: Plan, unbraked: Plan }
  claim @braked.car == @setup.car and @unbraked.car == @setup.car and @unbraked.triggers.is_empty()

fn Runner.new(setup: Setup, timings: Timings) -> Runner {
  braked = Plan.new(setup, varies_timing: true)
  Runner { setup, timings, braked, unbraked: Plan.unbraked(setup) }
}

spec fn Runner.has_judged<n>(self, results: Results<TimedCase<n>>) -> Bool {
  results.verdicts.size == results.cases.size
    and every case in results.cases { is_judged_fairly(@setup.car, case) }
}

fn Runner.run_grid<n, E>(
  self,
  grid: Grid<n>,
  family: pure fn([Amount; n]) -> Encounter fails E,
) -> Results<TimedCase<n>> fails E {
  claim if succeeds { @has_judged(result) and result.verdicts.size == grid.size }

  var results = Results<TimedCase<n>> { cases: [], verdicts: [] }
  @run_points(edit results, List.filled_by(grid.size, at => grid.point(at)), family)
  results
}

fn Runner.run_points<n, E>(
  self,
  edit results: Results<TimedCase<n>>,
  points: [[Amount; n]],
  family: pure fn([Amount; n]) -> Encounter fails E,
) fails E {
  proved require @has_judged(results)
  claim if succeeds {
    @has_judged(results) and results.verdicts.size == old results.verdicts.size + points.size
  }

  // The family goes first, so that its failure doesn't wait for the runs of other points.
  first = results.cases.size
  for point in points {
    results.cases.push(TimedCase {
      point,
      encounter: family(point),
      run: blank_run,
      timing: Timing { phase: 0 },
      needless_stop: none,
    })
  }

  results.cases[first..].parallel_each((_, edit case) => @judge(edit case))
  results.verdicts.append(results.cases[first..].map(case => verdict(case.run)))
}

// Gives the case its worst run, and finds whether it has a needless stop.
fn Runner.judge<n>(self, edit case: TimedCase<n>) {
  claim is_judged_fairly(@setup.car, case)

  encounter = case.encounter
  trials = Trials.new(@setup.sensor, @timings, some_timings => {
    lanes.simulate_timings(@braked, encounter, some_timings)
  })

  (case.run, case.timing) = trials.worst()
  hard_stop = trials.first_hard_stop(@setup.hard_braking)
  is_needless = hard_stop is not none and @passes_unbraked(encounter)
  case.needless_stop = if is_needless { hard_stop } else { none }
}

fn Runner.passes_unbraked(self, encounter: Encounter) -> Bool {
  spec scene = Scene.of(encounter, @setup.car)
  claim if result { scene.is_never_hit(scene.start) }

  if encounter.is_collision_course(@setup.car) { return false }
  var pool = Pool.new(@unbraked, 1, proof_only([encounter]))
  (_, run) = pool.next_run(_ => encounter) else panic("the pool has an encounter")
  proof if run.is_pass() { scenes.unbraked_pass(scene, run) }
  run.is_pass()
}
