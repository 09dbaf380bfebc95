// Runs a grid of encounters in the vector version, bisects between neighbors that end differently,
// and has the plain version confirm each boundary.

import parallel

import ./boundary { check_straddles, straddles }
import ./case_lists { blank_cases, map_pages }
import ./encounter { Body, Encounter }
import ./grid { Axis, Grid, GridError }
import ./lanes { Pool }
import ./narrowing { Narrowing, Verdict, verdict }
import ./outcome { Run, blank_run }
import ./plain
import ./plan { Plan }
import ./replayer { Replayer }
import ./report { Boundary, Case, Report }
import ./scene as scenes { Scene }
import ./setup { Setup }
import ./units { Amount, Deceleration }

pub spec fn is_confirmed<n>(setup: Setup, boundary: Boundary<n>) -> Bool {
  boundary.passing.run == plain.simulate(setup, boundary.passing.encounter)
    and boundary.failing.run == plain.simulate(setup, boundary.failing.encounter)
}

// Whether a case's pass is a true one, and a stop that it calls needless was hard, and would never
// have led to a touch if the car had kept its speed.
pub spec fn is_judged_fairly<n>(car: Body, hard_braking: Deceleration, case: Case<n>) -> Bool {
  opaque
  scene = Scene.of(case.encounter, car)
  scene.bears_out(case.run)
    and (not case.is_needless_stop
      or (case.run.peak_deceleration >= hard_braking and scene.is_never_hit(scene.start)))
}

// Whether the cases are neighbors in the family, and the plain version confirms them.
pub spec fn is_boundary<n, E>(
  setup: Setup,
  axes: [Axis; n],
  family: pure fn([Amount; n]) -> Encounter fails E,
  boundary: Boundary<n>,
) -> Bool {
  opaque
  Boundary { axis, passing, failing } = boundary
  is_confirmed(setup, boundary) and straddles(axes, family, axis, passing, failing)
}

pub fn search<n, E>(
  setup: Setup,
  axes: [Axis; n],
  family: pure fn([Amount; n]) -> Encounter fails E,
  max_cases: Int,
) -> Report<n> fails GridError | E {
  require n > 0
  claim if succeeds { result.cases.size <= max_cases }
  claim if succeeds {
    every boundary in result.boundaries { is_boundary(setup, axes, family, boundary) }
  }

  claim if succeeds {
    every case in result.cases { is_judged_fairly(setup.car, setup.hard_braking, case) }
  }

  report = explore(setup, axes, family, max_cases)
  confirm_all(setup, axes, family, report.boundaries)
  report
}

// Runs the grid and narrows it down, in the vector version alone.
fn explore<n, E>(
  setup: Setup,
  axes: [Axis; n],
  family: pure fn([Amount; n]) -> Encounter fails E,
  max_cases: Int,
) -> Report<n> fails GridError | E {
  claim if succeeds { result.cases.size <= max_cases }

  // A search that's too large is refused before it takes the memory. A family may have
  // searches of its own, with other limits.
  claim before blank_cases(count) { count <= max_cases } except [family]

  claim if succeeds {
    every case in result.cases { is_judged_fairly(setup.car, setup.hard_braking, case) }
  }

  grid = Grid<n>.new(axes)
  if grid.size > max_cases { fail GridError.too_large }
  runner = Runner.new(setup)

  // Spare room costs only address space until it's used. The list grows if it isn't enough.
  spare = min(min(grid.size, 1_000_000), max_cases - grid.size)
  var results = Results<n> { cases: blank_cases<n>(grid.size + spare), verdicts: [] }
  runner.add_cases(edit results, grid.size, family, (first, edit job) => {
    var point = grid.point(first)
    for edit case in job {
      case.point = point
      grid.advance(edit point)
    }
  })

  var narrowing = Narrowing<n>.new(grid, axes, results.verdicts)
  while narrowing.next_round(results.verdicts, max_cases) is some(middles) {
    // The grid fits, and a round is only run if it does too.
    invariant results.verdicts.size <= max_cases

    runner.add_cases(edit results, middles.size, family, (first, edit job) => {
      for at, edit case in job { case.point = middles[first + at] }
    })
  }

  pairs = narrowing.finish(results.verdicts)
  results.cases.truncate(results.verdicts.size)
  cases = take results.cases
  boundaries = pairs.map(pair => {
    Boundary { axis: pair.axis, passing: cases[pair.passing], failing: cases[pair.failing] }
  })

  Report { cases, grid_size: grid.size, boundaries }
}

// There's a verdict for each case so far, and any cases beyond those are blank. The verdicts are
// kept apart since they're far quicker to look through.
data Results<n> { cases: List<Case<n>>, verdicts: List<Verdict> }

// Runs cases. `unbraked` shows what would have happened without a hard stop.
type Runner { braked: Plan, unbraked: Plan, hard_braking: Deceleration }
  claim @unbraked.car == @braked.car and @unbraked.triggers.is_empty()

spec fn Runner.is_fair<n>(self, case: Case<n>) -> Bool {
  is_judged_fairly(@braked.car, @hard_braking, case)
}

spec fn Runner.has_judged<n>(self, results: Results<n>) -> Bool {
  results.verdicts.size <= results.cases.size
    and every at in 0..results.verdicts.size { @is_fair(results.cases[at]) }
}

fn Runner.new(setup: Setup) -> Runner {
  Runner {
    braked: Plan.new(setup),
    unbraked: Plan.unbraked(setup),
    hard_braking: setup.hard_braking,
  }
}

// Adds `count` cases. `place` gives a job's cases their points, when told how many new cases come
// before them.
fn Runner.add_cases<n, E>(
  self,
  edit results: Results<n>,
  count: Size,
  family: pure fn([Amount; n]) -> Encounter fails E,
  place: pure fn(Int, edit [Case<n>]),
) fails E {
  proved require @has_judged(results)
  claim if succeeds { @has_judged(results) }
  claim results.verdicts.size == old results.verdicts.size + count

  first = results.verdicts.size
  results.cases.append(blank_cases<n>(max(first + count - results.cases.size, 0)))
  results.verdicts.grow_by(count, :pass)
  @run_jobs(edit results.cases[first..first + count], edit results.verdicts[first..], family, place)
}

// A core takes a job from start to finish, while it's in its cache.
fn Runner.run_jobs<n, E>(
  self,
  edit cases: [Case<n>],
  edit verdicts: [Verdict],
  family: pure fn([Amount; n]) -> Encounter fails E,
  place: pure fn(Int, edit [Case<n>]),
) fails E {
  claim every case in cases { @is_fair(case) }

  map_pages(edit cases)
  size = lanes.job_size(cases.size)
  parallel.each_index(cases.size.ceil_div(size), k => {
    invariant every at, case in cases { at >= k * size or @is_fair(case) }

    edit job = cases.chunk_up_to(k, size)
    place(k * size, edit job)
    @run_job(edit job, edit verdicts.chunk_up_to(k, size), family)
  })
}

// Gives each case its encounter, its run and its verdict, and finds the needless hard stops.
fn Runner.run_job<n, E>(
  self,
  edit cases: [Case<n>],
  edit verdicts: [Verdict],
  family: pure fn([Amount; n]) -> Encounter fails E,
) fails E {
  claim every case in cases { @is_fair(case) }

  // The cases are blank already. Saying so here keeps the claim true even if the family fails.
  for edit case in cases { (case.run, case.is_needless_stop) = (blank_run, false) }
  for edit case in cases { case.encounter = family(case.point) }
  @run_braked(edit cases, edit verdicts)
  suspects = @suspects(cases)
  if not suspects.is_empty() { @judge_stops(edit cases, suspects) }
}

fn Runner.run_braked<n>(self, edit cases: [Case<n>], edit verdicts: [Verdict]) {
  proved require every case in cases { @is_fair(case) and not case.is_needless_stop }
  claim every case in cases { @is_fair(case) }

  var pool = Pool.new(@braked, cases.size, proof_only(cases.map(case => case.encounter)))
  while pool.next_run(at => cases[at].encounter) is some((at, run)) {
    cases[at].run = run
    verdicts[at] = verdict(run)
  }
}

// The positions of the hard stops that may have been needless.
fn Runner.suspects<n>(self, cases: [Case<n>]) -> List<Int> {
  claim every at in result {
    cases.get(at) is some(case) and case.run.peak_deceleration >= @hard_braking
  }

  // A hard stop is only left out if the car would have hit the target without it.
  claim every at, case in cases {
    scene = Scene.of(case.encounter, @braked.car)
    result.has(at)
      or case.run.peak_deceleration < @hard_braking
      or not scene.is_never_hit(scene.start)
  }

  var suspects = List<Int>()
  for at, case in cases {
    is_hard = case.run.peak_deceleration >= @hard_braking
    if is_hard and not case.encounter.is_collision_course(@braked.car) { suspects.push(at) }
  }

  suspects
}

// Runs the suspects again without braking.
fn Runner.judge_stops<n>(self, edit cases: [Case<n>], suspects: [Int]) {
  proved require every case in cases { @is_fair(case) }
  proved require every at in suspects {
    cases.get(at) is some(case) and case.run.peak_deceleration >= @hard_braking
  }

  claim every case in cases { @is_fair(case) }

  var pool = Pool.new(@unbraked, suspects.size, proof_only(suspects.map(at => cases[at].encounter)))
  while pool.next_run(k => cases[suspects[k]].encounter) is some((k, run)) {
    edit case = cases[suspects[k]]
    proof if run.is_pass() {
      scenes.unbraked_pass(Scene.of(case.encounter, @braked.car), run)
    }

    case.is_needless_stop = run.is_pass()
  }
}

fn confirm_all<n, E>(
  setup: Setup,
  axes: [Axis; n],
  family: pure fn([Amount; n]) -> Encounter fails E,
  boundaries: [Boundary<n>],
) fails E {
  claim if succeeds {
    every boundary in boundaries { is_boundary(setup, axes, family, boundary) }
  }

  replayer = Replayer.new(setup)
  parallel.each_index(boundaries.size, k => {
    Boundary { axis, passing, failing } = boundaries[k]
    check_straddles(axes, family, axis, passing, failing)
    confirm(replayer, boundaries[k])
  })
}

// Runs both cases again in the plain version, and panics unless it agrees in every detail.
fn confirm<n>(replayer: Replayer, boundary: Boundary<n>) {
  claim is_confirmed(replayer.setup, boundary)

  Boundary { passing, failing, .. } = boundary
  if replayer.simulate(passing.encounter) != passing.run
      or replayer.simulate(failing.encounter) != failing.run {
    panic("the vector and plain versions disagree")
  }
}
