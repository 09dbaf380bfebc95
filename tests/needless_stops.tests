import braking { Amount, Axis, Encounter, Rule, Sensor, Setup, Shift }
import braking { Timing, Timings, find_boundaries, find_worst_boundaries, lead_car }

import ./fixtures { one_point, one_stage }

const wary = Setup { rule: Rule { ..one_stage(1.5), margin: 0.5 } }

// Returns the offsets at which a parked car gets a needless hard stop. They touch up to 1.8 m.
fn needless_offsets(setup: Setup, grip: Amount = 20) -> List<Amount> {
  axis = Axis { from: 1.4, to: 2.6, step: 0.2, tolerance: 0.2 }
  report =
    find_boundaries(setup, [axis], ([offset]) => Encounter { car_speed: 10, gap: 30, offset, grip })
  report.needless_stops().map(case => case.point[0])
}

test "a hard stop is needless only for a car that would have been missed" {
  expect needless_offsets(wary) == [2, 2.2]
}

test "braking is hard from the threshold up, by how much the car really slows" {
  expect needless_offsets(Setup { ..wary, hard_braking: 8 }) == [2, 2.2]
  expect needless_offsets(Setup { ..wary, hard_braking: 8.01 }).is_empty()
  expect needless_offsets(wary, grip: 3.99).is_empty()
}

test "a wide margin and a slow sensor don't hide a needless stop near the time limit" {
  setup = Setup {
    rule: Rule { ..wary.rule, margin: 50 },
    sensor: Sensor { delay: 1 },
    time_limit: 1.01,
  }

  report = find_boundaries(setup, [Axis { from: 3, to: 3, step: 1 }], ([offset]) => Encounter {
    car_speed: 10,
    gap: 15,
    offset,
  })

  expect report.needless_stops().size == 1
}

test "a stop isn't called needless if the run without it is undecided" {
  eager = Setup { rule: one_stage(10), time_limit: 3 }

  report =
    find_boundaries(eager, [Axis { from: 50, to: 50, step: 1 }], ([gap]) => lead_car(10, gap))
  expect report.cases[0].run.outcome == :stopped and report.needless_stops().is_empty()
}

test "a needless stop is found after the first minute, if the time limit allows" {
  patient = Setup { rule: Rule { ..one_stage(2), margin: 0.3 }, time_limit: 120 }

  encounter = Encounter { car_speed: 5, gap: 400, shift: Shift { start: 70, speed: 1, to: 2 } }
  [case] = find_boundaries(patient, [one_point], _ => encounter).needless_stops()
    else panic("there's one needless stop")
  expect case.run.braked_at == 78 and case.run.outcome == :stopped and case.run.duration == 78.63
}

type Second = Int where 6 <= it < 3600

test "the run without braking has the setup's time limit, however long" (leaves_at: Second) {
  // The car stops 5 s before the target leaves its path, and would have got there 5 s after.
  rule = one_stage(10)
  encounter = Encounter {
    car_speed: 0.1,
    gap: Amount(0.1) * (leaves_at + 5),
    shift: Shift { start: Amount(leaves_at), speed: 50, to: 2 },
  }

  time_limit = leaves_at + each(-1, 1)
  setup = Setup { rule, time_limit: Amount(time_limit) }
  report = find_boundaries(setup, [one_point], _ => encounter)
  expect report.cases[0].run.peak_deceleration == 8
  expect report.cases[0].is_needless_stop == (time_limit > leaves_at)
}

test "a run that's undecided is a needless stop, if there's time for the car to pass unbraked" {
  (time_limit, is_needless): (Amount, Bool) = each((0.2, true), (0.02, true), (0.01, false))
  brief = Setup {
    rule: Rule { ..one_stage(1), margin: 0.5 },
    sensor: Sensor { period: 0.1 },
    time_limit,
  }

  beside = Encounter { car_speed: 10, gap: 5, offset: 2 }

  case = find_boundaries(brief, [one_point], _ => beside).cases[0]
  expect case.run.outcome == :undecided and case.run.braked_at == 0
  expect case.is_needless_stop == is_needless

  timed =
    find_worst_boundaries(brief, [one_point], _ => beside, Timings { every_phase: true }).cases[0]
  expect timed.run == case.run
  expect timed.needless_stop == if is_needless { Timing { phase: 0 } } else { none }
}
