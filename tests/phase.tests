import braking { Amount, MeasuredLength, Rule, Sensor, Setup, Window, lead_car }

import ./fixtures { setup }
import ./helpers { agreed_run }

// Every call has to give this stop for a parked car.
fn expect_stop(sensor: Sensor, braked_at: Amount, least_gap: MeasuredLength) {
  run = agreed_run(Setup { ..setup, sensor }, lead_car(10, 30))
  expect run.outcome == :stopped and run.braked_at == braked_at and run.least_gap == least_gap
}

test "the phase is 0 by default" { expect_stop(Sensor { period: 0.1 }, 2, 3.75) }

test "a later phase brakes later, and phases a period apart act alike" {
  expect_stop(Sensor { period: 0.1, phase: each(0.03, 0.13) }, 2.03, 3.45)
}

test "the phase is kept after a dropout" {
  dropouts = [Window { start: 2, duration: 0.1 }]
  expect_stop(Sensor { period: 0.1, phase: 0.03, dropouts }, 2.13, 2.45)
}

test "a target is never confirmed if the rule forgets it between readings" {
  careful = Rule { ..setup.rule, confirmations: 2 }
  run = agreed_run(Setup { rule: careful, sensor: Sensor { period: 0.31 } }, lead_car(5, 30))
  expect run.outcome == :stopped and run.braked_at == 5.27 and run.duration == 5.9
  expect run.least_gap == 2.0874

  slower = agreed_run(Setup { rule: careful, sensor: Sensor { period: 0.32 } }, lead_car(5, 30))
  expect slower.braked_at is none and slower.duration == 6 and slower.impact()?.closing_speed == 5
}
