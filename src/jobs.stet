// Runs an ordinary search's cases in the vector version. The cores share them out in jobs, and each
// lane takes one case at a time.

import parallel

import ./case_lists { blank_cases, map_pages }
import ./encounter { Encounter }
import ./grid { Grid }
import ./lanes { Pool }
import ./narrowing { Verdict, verdict }
import ./ordinary_search { is_judged_fairly }
import ./outcome { blank_run }
import ./plan { Plan }
import ./report { Case }
import ./scene as scenes { Scene }
import ./search { Results }
import ./setup { Setup }
import ./units { Amount, Deceleration }

// Runs cases. `unbraked` shows what would have happened without a hard stop.
pub type Runner { braked: Plan, unbraked: Plan, hard_braking: Deceleration }
  claim @unbraked.car == @braked.car and @unbraked.triggers.is_empty()

spec fn Runner.is_fair<n>(self, case: Case<n>) -> Bool {
  is_judged_fairly(@braked.car, @hard_braking, case)
}

spec fn Runner.has_judged<n>(self, results: Results<Case<n>>) -> Bool {
  results.verdicts.size <= results.cases.size
    and every at in 0..results.verdicts.size { @is_fair(results.cases[at]) }
}

pub fn Runner.new(setup: Setup) -> Runner {
  Runner {
    braked: Plan.new(setup),
    unbraked: Plan.unbraked(setup),
    hard_braking: setup.hard_braking,
  }
}

pub fn Runner.run_grid<n, E>(
  self,
  grid: Grid<n>,
  max_cases: Int,
  family: pure fn([Amount; n]) -> Encounter fails E,
) -> Results<Case<n>> fails E {
  claim if succeeds { @has_judged(result) and result.verdicts.size == grid.size }

  // Spare room costs only address space until it's used. The list grows if it isn't enough.
  spare = min(min(grid.size, 1_000_000), max_cases - grid.size)
  var results = Results { cases: blank_cases<n>(grid.size + spare), verdicts: [] }
  @add_cases(edit results, grid.size, family, (first, edit job) => {
    var point = grid.point(first)
    for edit case in job {
      case.point = point
      grid.advance(edit point)
    }
  })

  results
}

pub fn Runner.run_points<n, E>(
  self,
  edit results: Results<Case<n>>,
  points: [[Amount; n]],
  family: pure fn([Amount; n]) -> Encounter fails E,
) fails E {
  proved require @has_judged(results)
  claim if succeeds { @has_judged(results) }
  claim results.verdicts.size == old results.verdicts.size + points.size

  @add_cases(edit results, points.size, family, (first, edit job) => {
    for at, edit case in job { case.point = points[first + at] }
  })
}

// Adds `count` cases. `place` gives a job's cases their points, when told how many new cases come
// before them.
fn Runner.add_cases<n, E>(
  self,
  edit results: Results<Case<n>>,
  count: Size,
  family: pure fn([Amount; n]) -> Encounter fails E,
  place: pure fn(Int, edit [Case<n>]),
) fails E {
  proved require @has_judged(results)
  claim if succeeds { @has_judged(results) }
  claim results.verdicts.size == old results.verdicts.size + count

  first = results.verdicts.size
  results.cases.append(blank_cases<n>(max(first + count - results.cases.size, 0)))
  results.verdicts.grow_by(count, :pass)
  @run_jobs(edit results.cases[first..first + count], edit results.verdicts[first..], family, place)
}

// A core takes a job from start to finish, while it's in its cache.
fn Runner.run_jobs<n, E>(
  self,
  edit cases: [Case<n>],
  edit verdicts: [Verdict],
  family: pure fn([Amount; n]) -> Encounter fails E,
  place: pure fn(Int, edit [Case<n>]),
) fails E {
  claim every case in cases { @is_fair(case) }

  map_pages(edit cases)
  size = lanes.job_size(cases.size)
  parallel.each_index(cases.size.ceil_div(size), k => {
    invariant every at, case in cases { at >= k * size or @is_fair(case) }

    edit job = cases.chunk_up_to(k, size)
    place(k * size, edit job)
    @run_job(edit job, edit verdicts.chunk_up_to(k, size), family)
  })
}

// Gives each case its encounter, its run and its verdict, and finds the needless hard stops.
fn Runner.run_job<n, E>(
  self,
  edit cases: [Case<n>],
  edit verdicts: [Verdict],
  family: pure fn([Amount; n]) -> Encounter fails E,
) fails E {
  claim every case in cases { @is_fair(case) }

  // The cases are blank already. Saying so here keeps the claim true even if the family fails.
  for edit case in cases { (case.run, case.is_needless_stop) = (blank_run, false) }
  for edit case in cases { case.encounter = family(case.point) }
  @run_braked(edit cases, edit verdicts)
  suspects = @suspects(cases)
  if not suspects.is_empty() { @judge_stops(edit cases, suspects) }
}

fn Runner.run_braked<n>(self, edit cases: [Case<n>], edit verdicts: [Verdict]) {
  proved require every case in cases { @is_fair(case) and not case.is_needless_stop }
  claim every case in cases { @is_fair(case) }

  var pool = Pool.new(@braked, cases.size, proof_only(cases.map(case => case.encounter)))
  while pool.next_run(at => cases[at].encounter) is some((at, run)) {
    cases[at].run = run
    verdicts[at] = verdict(run)
  }
}

// The positions of the hard stops that may have been needless.
fn Runner.suspects<n>(self, cases: [Case<n>]) -> List<Int> {
  claim every at in result {
    cases.get(at) is some(case) and case.run.peak_deceleration >= @hard_braking
  }

  // A hard stop is only left out if the car would have hit the target without it.
  claim every at, case in cases {
    scene = Scene.of(case.encounter, @braked.car)
    result.has(at)
      or case.run.peak_deceleration < @hard_braking
      or not scene.is_never_hit(scene.start)
  }

  var suspects = List<Int>()
  for at, case in cases {
    is_hard = case.run.peak_deceleration >= @hard_braking
    if is_hard and not case.encounter.is_collision_course(@braked.car) { suspects.push(at) }
  }

  suspects
}

// Runs the suspects again without braking.
fn Runner.judge_stops<n>(self, edit cases: [Case<n>], suspects: [Int]) {
  proved require every case in cases { @is_fair(case) }
  proved require every at in suspects {
    cases.get(at) is some(case) and case.run.peak_deceleration >= @hard_braking
  }

  claim every case in cases { @is_fair(case) }

  var pool = Pool.new(@unbraked, suspects.size, proof_only(suspects.map(at => cases[at].encounter)))
  while pool.next_run(k => cases[suspects[k]].encounter) is some((k, run)) {
    edit case = cases[suspects[k]]
    proof if run.is_pass() {
      scenes.unbraked_pass(Scene.of(case.encounter, @braked.car), run)
    }

    case.is_needless_stop = run.is_pass()
  }
}
