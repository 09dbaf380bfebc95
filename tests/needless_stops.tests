import braking { Amount, Axis, Encounter, Rule, Sensor, Setup, Stage, find_boundaries, lead_car }

const wary = Setup {
  rule: Rule { stages: [Stage { time_to_contact: 1.5, action: :brake(8) }], margin: 0.5 },
}

// Returns the offsets at which a parked car gets a needless hard stop. They touch up to 1.8 m.
fn needless_offsets(setup: Setup, grip: Amount = 20) -> List<Amount> {
  axis = Axis { from: 1.4, to: 2.6, step: 0.2, tolerance: 0.2 }
  report =
    find_boundaries(setup, [axis], ([offset]) => Encounter { car_speed: 10, gap: 30, offset, grip })
  report.needless_stops().map(case => case.point[0])
}

test "a hard stop is needless only for a car that would have been missed" {
  expect needless_offsets(wary) == [2, 2.2]
}

test "braking is hard from the threshold up, by how much the car really slows" {
  expect needless_offsets(Setup { ..wary, hard_braking: 8 }) == [2, 2.2]
  expect needless_offsets(Setup { ..wary, hard_braking: 8.01 }).is_empty()
  expect needless_offsets(wary, grip: 3.99).is_empty()
}

test "a wide margin and a slow sensor don't hide a needless stop near the time limit" {
  setup = Setup {
    rule: Rule { ..wary.rule, margin: 50 },
    sensor: Sensor { delay: 1 },
    time_limit: 1.01,
  }

  report = find_boundaries(setup, [Axis { from: 3, to: 3, step: 1 }], ([offset]) => Encounter {
    car_speed: 10,
    gap: 15,
    offset,
  })

  expect report.needless_stops().size == 1
}

test "a stop isn't called needless if the run without it is undecided" {
  eager = Setup {
    rule: Rule { stages: [Stage { time_to_contact: 10, action: :brake(8) }] },
    time_limit: 3,
  }

  report =
    find_boundaries(eager, [Axis { from: 50, to: 50, step: 1 }], ([gap]) => lead_car(10, gap))
  expect report.cases[0].run.outcome == :stopped and report.needless_stops().is_empty()
}
