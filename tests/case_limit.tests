import braking { Amount, Axis, Encounter, GridError, Setup, find_boundaries, lead_car }
import random { Rng }

import ./fixtures { one_stage }

const setup = Setup { rule: one_stage(2) }

test "a grid of 16 billion points is refused, and the program goes on" {
  axes = [
    Axis { from: 5, to: 35, step: 0.01 },
    Axis { from: 5, to: 65, step: 0.01 },
    Axis { from: 0, to: 9, step: 0.01 },
  ]

  expect find_boundaries(setup, axes, ([speed, gap, deceleration]) => {
    lead_car(speed, gap, speed, deceleration)
  }) fails :too_large
}

test "the failure says what to do" {
  expect "{GridError.too_large}"
    == "the search has too many cases, so take larger steps or raise the limit, max_cases"
}

const gaps = Axis { from: 1, to: 11, step: 1 }

test "the limit counts the grid's cases and those that narrow it down" {
  report = find_boundaries(setup, [gaps], ([gap]) => lead_car(10, gap), max_cases: 17)
  expect report.grid_size == 11 and report.cases.size == 17
  expect report.boundaries.map(found => (found.passing.point, found.failing.point))
    == [([6.26], [6.25])]
  expect report == find_boundaries(setup, [gaps], ([gap]) => lead_car(10, gap))

  limit = each(16, 11, 10, 0, -1)
  expect find_boundaries(setup, [gaps], ([gap]) => lead_car(10, gap), limit) fails :too_large
}

type Refused {}

test "the family isn't called for a grid that's over the limit" {
  expect find_boundaries(setup, [gaps], _ => fail Refused {}, each(10, 0, -1)) fails :too_large
}

fn parked_car(point: [Amount; 2]) -> Encounter { lead_car(point[0], point[1]) }

// test/most_cases.stet tries the searches that fit, since they take over 2 GB.
test "a grid of 10,000,001 points is refused if no limit is given" {
  axis = Axis { from: 0, to: 100_000, step: 0.01 }
  expect find_boundaries(setup, [axis], _ => fail Refused {}) fails :too_large
}

fn any_axis(edit rng: Rng) -> Axis {
  Axis {
    from: Amount.units(rng.below(1000)),
    to: Amount.units(1000 + rng.below(3000)),
    step: Amount.units(500 + rng.below(2000)),
    tolerance: Amount.units(1 + rng.below(300)),
  }
}

test "any search fits a limit of just its own size, and no smaller one" (seed: u32) {
  var rng = random.new(seed)
  axes = [any_axis(edit rng), any_axis(edit rng)]

  // The shorter time leaves some cases undecided, and those count too.
  timed = Setup { ..setup, time_limit: each(3, 60) }
  whole = find_boundaries(timed, axes, parked_car)
  size = whole.cases.size
  for limit in [size, size + 1, Int.max_value()] {
    expect find_boundaries(timed, axes, parked_car, limit) == whole
  }

  for limit in [size - 1, rng.below(size), Int.min_value()] {
    expect find_boundaries(timed, axes, parked_car, limit) fails :too_large
  }

  // The family is only called if the grid fits.
  expect find_boundaries(timed, axes, _ => fail Refused {}, whole.grid_size) fails Refused {}
  expect find_boundaries(timed, axes, _ => fail Refused {}, whole.grid_size - 1) fails :too_large
}
