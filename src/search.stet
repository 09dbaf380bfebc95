// Runs a grid of encounters in the vector version, bisects between neighbors that end differently,
// and has the plain version confirm each boundary.

import parallel

import ./encounter { Encounter }
import ./grid { Axis, Grid, GridError }
import ./lanes
import ./outcome { Run }
import ./plain
import ./plan { Plan }
import ./report { Boundary, Case, Report }
import ./rule { Rule }
import ./setup { Setup }
import ./units { Amount }

type Verdict = pass | contact | undecided

fn verdict(run: Run) -> Verdict {
  match run.outcome {
    :stopped | :clear => :pass
    :contact(_) => :contact
    :undecided => :undecided
  }
}

// Two cases, by index, that have different verdicts. `low` has the lower value along `axis`.
data Bracket { axis: Int, low: Int, high: Int }

pub fn search<n, E>(
  setup: Setup,
  axes: [Axis; n],
  family: pure fn([Amount; n]) -> Encounter fails E,
) -> Report<n> fails GridError | E {
  grid = Grid<n>.new(axes)
  plan = Plan.new(setup)
  var cases = run_points(plan, parallel.filled_by(grid.size, index => grid.point(index)), family)
  var brackets = first_brackets(grid, cases)

  // Each round halves every bracket at once, so that the lanes stay full.
  loop {
    middles = brackets.map(bracket => bracket.middle(axes, cases))
    points = middles.filter_map(middle => middle)
    if points.is_empty() { break }

    var next = cases.size, halves = List<Bracket>()
    cases.append(run_points(plan, points, family))
    for at, bracket in brackets {
      if middles[at] is none {
        halves.push(bracket)
        continue
      }

      // Both halves are kept if the middle has the third verdict.
      for half in [Bracket { ..bracket, high: next }, Bracket { ..bracket, low: next }] {
        if verdict(cases[half.low].run) != verdict(cases[half.high].run) { halves.push(half) }
      }

      next += 1
    }

    brackets = halves
  }

  decided = brackets.filter(bracket => bracket.is_decided(cases))
  boundaries = parallel.map(
    decided,
    bracket => confirm(setup, bracket.axis, cases[bracket.low], cases[bracket.high]),
  )
  needless_stops = find_needless_stops(setup, cases)
  Report { cases, grid_size: grid.size, boundaries, needless_stops }
}

// Runs each hard stop again with no stages, to see what would have happened without it.
fn find_needless_stops<n>(setup: Setup, cases: [Case<n>]) -> List<Case<n>> {
  hard_stops = cases.filter(case => case.run.peak_deceleration >= setup.hard_braking)

  // The system's margin and delays are left out, since waiting for them could use up the time
  // limit.
  bare = Setup {
    rule: Rule { stages: [], memory: 0 },
    car: setup.car,
    time_limit: setup.time_limit,
  }

  unbraked = lanes.simulate_all(Plan.new(bare), hard_stops.map(case => case.encounter))

  var needless = List<Case<n>>()
  for at, case in hard_stops {
    if unbraked[at].is_pass() { needless.push(case) }
  }

  needless
}

fn run_points<n, E>(
  plan: Plan,
  points: [[Amount; n]],
  family: pure fn([Amount; n]) -> Encounter fails E,
) -> List<Case<n>> fails E {
  encounters = parallel.map(points, point => family(point))
  runs = lanes.simulate_all(plan, encounters)
  parallel.filled_by(points.size, at => Case {
    point: points[at],
    encounter: encounters[at],
    run: runs[at],
  })
}

fn first_brackets<n>(grid: Grid<n>, cases: [Case<n>]) -> List<Bracket> {
  verdicts = cases.map(case => verdict(case.run))
  var brackets = List<Bracket>()
  for axis in 0..n {
    for low in 0..grid.size {
      high = grid.neighbor(low, axis) else continue
      if verdicts[low] != verdicts[high] { brackets.push(Bracket { axis, low, high }) }
    }
  }

  brackets
}

// The point halfway between the two cases, unless they're already within the axis's tolerance.
fn Bracket.middle<n>(self, axes: [Axis; n], cases: [Case<n>]) -> [Amount; n]? {
  var point = cases[@low].point
  span = cases[@high].point[@axis] - point[@axis]
  if span <= axes[@axis].tolerance { return none }
  point[@axis] += span.div(2, :down)
  point
}

fn Bracket.is_decided<n>(self, cases: [Case<n>]) -> Bool {
  verdict(cases[@low].run) != :undecided and verdict(cases[@high].run) != :undecided
}

// Runs both cases again in the plain version, and panics unless it agrees in every detail.
fn confirm<n>(setup: Setup, axis: Int, low: Case<n>, high: Case<n>) -> Boundary<n> {
  (passing, failing) = if low.run.is_pass() { (low, high) } else { (high, low) }
  if not passing.run.is_pass() or failing.run.outcome is not :contact(_) {
    panic("a boundary needs a pass and a contact")
  }

  if plain.simulate(setup, passing.encounter) != passing.run
      or plain.simulate(setup, failing.encounter) != failing.run {
    panic("the vector and plain versions disagree")
  }

  Boundary { axis, passing, failing }
}
