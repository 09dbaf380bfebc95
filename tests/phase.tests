import braking { Amount, Axis, MeasuredLength, Rule, Sensor, Setup, Stage, Window, lead_car }

const rule = Rule { stages: [Stage { time_to_contact: 1, action: :brake(8) }] }

// Every call has to give this stop for a parked car.
fn expect_stop(sensor: Sensor, braked_at: Amount, least_gap: MeasuredLength) {
  setup = Setup { rule, sensor }
  parked = lead_car(10, 30)
  run = braking.simulate(setup, parked)
  expect run.outcome == :stopped and run.braked_at == braked_at and run.least_gap == least_gap
  expect braking.simulate_all(setup, [parked]) == [run]
  expect braking.timeline(setup, parked).run == run

  report = braking.find_boundaries(setup, [Axis { from: 0, to: 0, step: 1 }], _ => parked)
  expect report.cases[0].run == run
}

test "the phase is 0 by default" { expect_stop(Sensor { period: 0.1 }, 2, 3.75) }

test "a later phase brakes later, and phases a period apart act alike" {
  expect_stop(Sensor { period: 0.1, phase: each(0.03, 0.13) }, 2.03, 3.45)
}

test "the phase is kept after a dropout" {
  dropouts = [Window { start: 2, duration: 0.1 }]
  expect_stop(Sensor { period: 0.1, phase: 0.03, dropouts }, 2.13, 2.45)
}
