// A search in which each point is judged by its worst run, over the timings that are asked for. A
// core takes one point at a time, and its lanes share out the timings.

import parallel

import ./encounter { Encounter }
import ./grid { Axis, Grid, GridError }
import ./lanes { Pool }
import ./narrowing { Narrowing, Verdict, verdict }
import ./outcome { blank_run }
import ./plain
import ./plan { Plan }
import ./report { Boundary, Case }
import ./search { confirm_points, unbraked_plan }
import ./setup { Setup }
import ./timed_report { TimedBoundary, TimedCase, TimedReport }
import ./timing { Timing, Timings }
import ./trials { Trials }
import ./units { Amount }

pub fn search<n, E>(
  setup: Setup,
  axes: [Axis; n],
  family: pure fn([Amount; n]) -> Encounter fails E,
  timings: Timings,
  max_cases: Int,
) -> TimedReport<n> fails GridError | E {
  require n > 0

  report = explore(setup, axes, family, timings, max_cases)
  parallel.each_index(report.boundaries.size, k => {
    confirm_points(axes, family, untimed(report.boundaries[k]))
    confirm(setup, timings, report.boundaries[k])
  })

  report
}

// Runs the grid and narrows it down, in the vector version alone.
fn explore<n, E>(
  setup: Setup,
  axes: [Axis; n],
  family: pure fn([Amount; n]) -> Encounter fails E,
  timings: Timings,
  max_cases: Int,
) -> TimedReport<n> fails GridError | E {
  grid = Grid<n>.new(axes)
  if grid.size > max_cases { fail GridError.too_large }
  runner = Runner.new(setup, timings)

  var cases = List<TimedCase<n>>(), verdicts = List<Verdict>()
  runner.add_cases(
    edit cases,
    edit verdicts,
    List.filled_by(grid.size, at => grid.point(at)),
    family,
  )

  var narrowing = Narrowing<n>.new(grid, axes, verdicts)
  while narrowing.next_round(verdicts, max_cases) is some(middles) {
    runner.add_cases(edit cases, edit verdicts, middles, family)
  }

  boundaries = narrowing.boundaries(verdicts, (axis, passing, failing) => {
    TimedBoundary { axis, passing: cases[passing], failing: cases[failing] }
  })

  TimedReport { cases, grid_size: grid.size, boundaries }
}

// Runs cases. `unbraked` shows what would have happened without a hard stop.
type Runner { setup: read Setup, timings: Timings, braked: Plan, unbraked: Plan }

fn Runner.new(setup: Setup, timings: Timings) -> Runner {
  braked = Plan.new(setup, varies_timing: true)
  Runner { setup, timings, braked, unbraked: unbraked_plan(setup) }
}

// Adds a case and a verdict for each point.
fn Runner.add_cases<n, E>(
  self,
  edit cases: List<TimedCase<n>>,
  edit verdicts: List<Verdict>,
  points: [[Amount; n]],
  family: pure fn([Amount; n]) -> Encounter fails E,
) fails E {
  // The family goes first, so that its failure doesn't wait for the runs of other points.
  first = cases.size
  for point in points {
    cases.push(TimedCase {
      point,
      encounter: family(point),
      run: blank_run,
      timing: Timing { phase: 0 },
      needless_stop: none,
    })
  }

  cases[first..].parallel_each((_, edit case) => @judge(edit case))
  verdicts.append(cases[first..].map(case => verdict(case.run)))
}

// Gives the case its worst run, and finds whether it has a needless stop.
fn Runner.judge<n>(self, edit case: TimedCase<n>) {
  encounter = case.encounter
  trials = Trials.new(@setup.sensor, @timings, some_timings => {
    lanes.simulate_timings(@braked, encounter, some_timings)
  })

  (case.run, case.timing) = trials.worst()
  hard_stop = trials.first_hard_stop(@setup.hard_braking) else return
  if @passes_unbraked(encounter) { case.needless_stop = hard_stop }
}

fn Runner.passes_unbraked(self, encounter: Encounter) -> Bool {
  if encounter.is_collision_course(@setup.car) { return false }
  var pool = Pool.new(@unbraked, proof_only([encounter]))
  pool.start(0, encounter)
  (_, run) = pool.finish_one() else panic("an encounter was just started")
  run.is_pass()
}

// The boundary without its timings, which its points have nothing to do with.
fn untimed<n>(boundary: TimedBoundary<n>) -> Boundary<n> {
  TimedBoundary { axis, passing, failing } = boundary
  Boundary { axis, passing: untimed_case(passing), failing: untimed_case(failing) }
}

fn untimed_case<n>(case: TimedCase<n>) -> Case<n> {
  Case {
    point: case.point,
    encounter: case.encounter,
    run: case.run,
    is_needless_stop: case.needless_stop is not none,
  }
}

// Runs the failing case at its timing in the plain version, and the passing case at every timing.
// Panics unless it finds the same runs, and the same worst timing for the pass.
fn confirm<n>(setup: Setup, timings: Timings, boundary: TimedBoundary<n>) {
  TimedBoundary { passing, failing, .. } = boundary
  if not passing.run.is_pass() or failing.run.outcome is not :contact(_) {
    panic("a boundary needs a pass and a contact")
  }

  trials = Trials.new(setup.sensor, timings, some_timings => {
    parallel.map(
      some_timings,
      timing => plain.simulate(setup.with_timing(timing), passing.encounter),
    )
  })

  if trials.worst() != (passing.run, passing.timing)
      or plain.simulate(setup.with_timing(failing.timing), failing.encounter) != failing.run {
    panic("the vector and plain versions disagree")
  }
}
