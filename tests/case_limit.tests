import braking { Axis, Rule, Setup, Stage, find_boundaries, lead_car }

const setup = Setup { rule: Rule { stages: [Stage { time_to_contact: 2, action: :brake(8) }] } }

test "a grid of 16 billion points is refused, and the program goes on" {
  axes = [
    Axis { from: 5, to: 35, step: 0.01 },
    Axis { from: 5, to: 65, step: 0.01 },
    Axis { from: 0, to: 9, step: 0.01 },
  ]

  expect find_boundaries(setup, axes, ([speed, gap, deceleration]) => {
    lead_car(speed, gap, speed, deceleration)
  }) fails :too_large
}
