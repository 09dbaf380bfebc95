// Runs a grid of encounters in the vector version, bisects between neighbors that end differently,
// and has the plain version confirm each boundary.

import parallel

import ./encounter { Encounter }
import ./grid { Axis, Grid, GridError }
import ./lanes
import ./outcome { Run, not_run }
import ./plain
import ./plan { Plan }
import ./report { Boundary, Case, Report }
import ./rule { Rule }
import ./setup { Setup }
import ./units { Amount, Deceleration }

type Verdict = pass | contact | undecided

fn verdict(run: Run) -> Verdict {
  match run.outcome {
    :stopped | :clear => :pass
    :contact(_) => :contact
    :undecided => :undecided
  }
}

// Two cases, by index, that have different verdicts. `low` has the lower value along `axis`.
data Bracket { axis: Int, low: Int, high: Int }

pub spec fn is_confirmed<n>(setup: Setup, boundary: Boundary<n>) -> Bool {
  boundary.passing.run == plain.simulate(setup, boundary.passing.encounter)
    and boundary.failing.run == plain.simulate(setup, boundary.failing.encounter)
    and boundary.passing.run.outcome is :stopped | :clear
    and boundary.failing.run.outcome is :contact(_)
}

pub fn search<n, E>(
  setup: Setup,
  axes: [Axis; n],
  family: pure fn([Amount; n]) -> Encounter fails E,
) -> Report<n> fails GridError | E {
  require n > 0
  claim if succeeds {
    every boundary in result.boundaries { is_confirmed(setup, boundary) }
  }

  grid = Grid<n>.new(axes)
  runner = Runner.new(setup)
  var cases = List<Case<n>>()
  runner.add_cases(edit cases, parallel.filled_by(grid.size, index => grid.point(index)), family)
  var brackets = first_brackets(grid, cases)

  // Each round halves every bracket at once, so that the lanes stay full.
  loop {
    middles = brackets.map(bracket => bracket.middle(axes, cases))
    points = middles.filter_map(middle => middle)
    if points.is_empty() { break }

    var next = cases.size, halves = List<Bracket>()
    runner.add_cases(edit cases, points, family)
    for at, bracket in brackets {
      if middles[at] is none {
        halves.push(bracket)
        continue
      }

      // Both halves are kept if the middle has the third verdict.
      for half in [Bracket { ..bracket, high: next }, Bracket { ..bracket, low: next }] {
        if verdict(cases[half.low].run) != verdict(cases[half.high].run) { halves.push(half) }
      }

      next += 1
    }

    brackets = halves
  }

  decided = brackets.filter(bracket => bracket.is_decided(cases))
  boundaries = parallel.map(
    decided,
    bracket => confirm(setup, bracket.axis, cases[bracket.low], cases[bracket.high]),
  )
  Report { cases, grid_size: grid.size, boundaries }
}

// Runs cases. `unbraked` shows what would have happened without a hard stop.
type Runner { braked: Plan, unbraked: Plan, hard_braking: Deceleration }

fn Runner.new(setup: Setup) -> Runner {
  // The system's margin and delays are left out, since waiting for them could use up the time
  // limit.
  bare = Setup {
    rule: Rule { stages: [], memory: 0 },
    car: setup.car,
    time_limit: setup.time_limit,
  }

  Runner { braked: Plan.new(setup), unbraked: Plan.new(bare), hard_braking: setup.hard_braking }
}

// Adds a case for each point. A core takes a job from start to finish, while it's in its cache.
fn Runner.add_cases<n, E>(
  self,
  edit cases: List<Case<n>>,
  points: [[Amount; n]],
  family: pure fn([Amount; n]) -> Encounter fails E,
) fails E {
  first = cases.size
  encounter = Encounter { car_speed: 0, gap: 0 }
  cases.grow_by(points.size, Case {
    point: [Amount(0); n],
    encounter,
    run: not_run,
    is_needless_stop: false,
  })

  cases[first..].parallel_chunks(lanes.job_size, (start, edit job) => {
    encounters = points[start..start + job.size].map(point => family(point))
    runs = lanes.simulate_job(@braked, encounters)
    is_needless = @judge_stops(encounters, runs)
    for at, run in runs {
      job[at] = Case {
        point: points[start + at],
        encounter: encounters[at],
        run,
        is_needless_stop: is_needless[at],
      }
    }
  })
}

// Says for each run whether it has a needless hard stop.
fn Runner.judge_stops(self, encounters: [Encounter], runs: [Run]) -> List<Bool> {
  var hard_stops = List<Int>()
  for at, run in runs {
    is_hard = run.peak_deceleration >= @hard_braking
    if is_hard and not encounters[at].is_collision_course(@braked.car) { hard_stops.push(at) }
  }

  var is_needless = List.filled(runs.size, false)
  for k, run in lanes.simulate_job(@unbraked, hard_stops.map(at => encounters[at])) {
    is_needless[hard_stops[k]] = run.is_pass()
  }

  is_needless
}

fn first_brackets<n>(grid: Grid<n>, cases: [Case<n>]) -> List<Bracket> {
  verdicts = cases.map(case => verdict(case.run))
  var brackets = List<Bracket>()
  for axis in 0..n {
    for low in 0..grid.size {
      high = grid.neighbor(low, axis) else continue
      if verdicts[low] != verdicts[high] { brackets.push(Bracket { axis, low, high }) }
    }
  }

  brackets
}

// The point halfway between the two cases, unless they're already within the axis's tolerance.
fn Bracket.middle<n>(self, axes: [Axis; n], cases: [Case<n>]) -> [Amount; n]? {
  var point = cases[@low].point
  span = cases[@high].point[@axis] - point[@axis]
  if span <= axes[@axis].tolerance { return none }
  point[@axis] += span.div(2, :down)
  point
}

fn Bracket.is_decided<n>(self, cases: [Case<n>]) -> Bool {
  verdict(cases[@low].run) != :undecided and verdict(cases[@high].run) != :undecided
}

// Runs both cases again in the plain version, and panics unless it agrees in every detail.
fn confirm<n>(setup: Setup, axis: Int, low: Case<n>, high: Case<n>) -> Boundary<n> {
  claim is_confirmed(setup, result)

  (passing, failing) = if low.run.is_pass() { (low, high) } else { (high, low) }
  if not passing.run.is_pass() or failing.run.outcome is not :contact(_) {
    panic("a boundary needs a pass and a contact")
  }

  if plain.simulate(setup, passing.encounter) != passing.run
      or plain.simulate(setup, failing.encounter) != failing.run {
    panic("the vector and plain versions disagree")
  }

  Boundary { axis, passing, failing }
}
