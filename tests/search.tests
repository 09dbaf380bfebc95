import braking { Axis, Encounter, Rule, Setup, Speed, crossing, find_boundaries, lead_car }

import ./fixtures { one_stage }

const setup = Setup { rule: one_stage(1.5) }
const unbraked = Setup { rule: Rule { stages: [] } }

test "the highest safe speed is the textbook's" {
  // Braking starts at once, and 25 m is just too little to stop from 20 m/s.
  report =
    find_boundaries(setup, [Axis { from: 17, to: 30, step: 5 }], ([speed]) => lead_car(speed, 25))
  [boundary] = report.boundaries else panic("there's one boundary")
  expect boundary.passing.point == [19.99] and boundary.failing.point == [20]
  expect boundary.passing.run.outcome == :stopped
  expect boundary.failing.run.impact() is some(impact) and impact.closing_speed < 0.2
  expect report.grid_size == 4 and report.contacts().has(boundary.failing)
}

test "a band of contact has a boundary on each side" {
  report =
    find_boundaries(unbraked, [Axis { from: -9, to: 5, step: 1 }], ([aim]) => crossing(10, 4, aim))

  // On the right, the cyclist rides into the car's side while its 4.5 m and the bicycle's 0.5 m go
  // by.
  expect report.boundaries.map(boundary => boundary.failing.point) == [[-3.85], [1.85]]
  expect report.boundaries.map(boundary => boundary.passing.point) == [[-3.86], [1.86]]
}

test "boundaries are narrowed along every axis, each to its tolerance" {
  axes = [Axis { from: 18, to: 22, step: 4, tolerance: 1 }, Axis { from: 15, to: 25, step: 10 }]
  report = find_boundaries(setup, axes, ([speed, gap]) => lead_car(speed, gap))
  expect report.boundaries.map(found => (found.axis, found.passing.point, found.failing.point))
    == [(0, [19, 25], [20, 25]), (1, [18, 20.26], [18, 20.25])]
}

test "a family that always passes has no boundary" {
  report =
    find_boundaries(setup, [Axis { from: 1, to: 10, step: 0.03 }], ([speed]) => lead_car(speed, 25))
  expect report.boundaries.is_empty() and report.contacts().is_empty() and report.cases.size == 301
}

test "undecided cases are listed, and are never one side of a boundary" {
  // A car at rest passes, one at under 1 m/s runs out of time, and a faster one hits.
  short = Setup { ..unbraked, time_limit: 2 }
  report =
    find_boundaries(short, [Axis { from: 0, to: 4, step: 4 }], ([speed]) => lead_car(speed, 2))
  expect report.boundaries.is_empty()
  expect report.undecided().any(case => case.point == [0.01])
  expect report.undecided().any(case => case.point == [0.99])
}

test "a boundary beyond an undecided middle is still found" {
  report = find_boundaries(setup, [Axis { from: 0, to: 40, step: 40 }], ([speed]) => {
    if 19 <= speed <= 21 { lead_car(0.01, 100) } else { lead_car(max(speed - 10, 0), 25) }
  })

  expect report.boundaries.map(boundary => boundary.failing.point) == [[30]]
}

const brief = Setup { rule: one_stage(2), time_limit: 5 }

test "a boundary is found below an undecided grid point" {
  report =
    find_boundaries(brief, [Axis { from: 1, to: 101, step: 100 }], ([gap]) => lead_car(10, gap))
  expect report.grid_size == 2
  expect report.cases[0].run.outcome is :contact(_) and report.cases[1].run.outcome == :undecided
  expect report.boundaries.map(found => (found.passing.point, found.failing.point))
    == [([6.26], [6.25])]
}

test "a boundary is found above an undecided grid point" {
  report =
    find_boundaries(brief, [Axis { from: 1, to: 41, step: 40 }], ([speed]) => lead_car(speed, 30))
  expect report.grid_size == 2
  expect report.cases[0].run.outcome == :undecided and report.cases[1].run.outcome is :contact(_)
  expect report.boundaries.map(found => (found.passing.point, found.failing.point))
    == [([21.9], [21.91])]
}

type Ending = pass | contact | undecided

fn ending_in(ending: Ending) -> Encounter {
  match ending {
    :pass => lead_car(1, 1)
    :contact => lead_car(10, 1)
    :undecided => lead_car(1, 100)
  }
}

// The lower point of each boundary that halving finds between two points, in order.
fn bisect(endings: [Ending], low: Int, high: Int) -> List<Int> {
  if endings[low] == endings[high] { return [] }
  if high == low + 1 {
    return if endings[low..=high].has(:undecided) { [] } else { [low] }
  }

  middle = (low + high) / 2
  bisect(endings, low, middle) + bisect(endings, middle, high)
}

test "neighbors that end differently are bisected, for any endings of five points" {
  endings = List.filled_by(5, _ => each(Ending.all))
  axis = Axis { from: 0, to: 0.04, step: 0.04 }
  report = find_boundaries(brief, [axis], ([x]) => ending_in(endings[x.units]))
  lows = report.boundaries.map(found => min(found.passing.point[0], found.failing.point[0]).units)
  expect lows == bisect(endings, 0, 4)
}

type TooFast {}

test "the family's own failure ends the search" {
  expect find_boundaries(setup, [Axis { from: 99, to: 101, step: 1 }], ([speed]) => {
    lead_car(Speed.of(speed) else fail TooFast {}, 25)
  }) fails TooFast {}
}
