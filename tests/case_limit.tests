import braking { Amount, Axis, Encounter, Rule, Setup, Stage, find_boundaries, lead_car }
import random { Rng }

const setup = Setup { rule: Rule { stages: [Stage { time_to_contact: 2, action: :brake(8) }] } }

test "a grid of 16 billion points is refused, and the program goes on" {
  axes = [
    Axis { from: 5, to: 35, step: 0.01 },
    Axis { from: 5, to: 65, step: 0.01 },
    Axis { from: 0, to: 9, step: 0.01 },
  ]

  expect find_boundaries(setup, axes, ([speed, gap, deceleration]) => {
    lead_car(speed, gap, speed, deceleration)
  }) fails :too_large
}

type Refused {}

fn any_axis(edit rng: Rng) -> Axis {
  Axis {
    from: Amount.units(rng.below(1000)),
    to: Amount.units(1000 + rng.below(3000)),
    step: Amount.units(500 + rng.below(2000)),
    tolerance: Amount.units(1 + rng.below(300)),
  }
}

fn parked_car(point: [Amount; 2]) -> Encounter { lead_car(point[0], point[1]) }

test "any search fits a limit of just its own size, and no smaller one" (seed: u32) {
  var rng = random.new(seed)
  axes = [any_axis(edit rng), any_axis(edit rng)]

  // The shorter time leaves some cases undecided, and those count too.
  timed = Setup { ..setup, time_limit: each(3, 60) }
  whole = find_boundaries(timed, axes, parked_car)
  size = whole.cases.size
  for limit in [size, size + 1, Int.max_value()] {
    expect find_boundaries(timed, axes, parked_car, limit) == whole
  }

  for limit in [size - 1, rng.below(size), Int.min_value()] {
    expect find_boundaries(timed, axes, parked_car, limit) fails :too_large
  }

  // The family is only called if the grid fits.
  expect find_boundaries(timed, axes, _ => fail Refused {}, whole.grid_size) fails Refused {}
  expect find_boundaries(timed, axes, _ => fail Refused {}, whole.grid_size - 1) fails :too_large
}
