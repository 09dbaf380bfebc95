import braking { Amount, Axis, Encounter, Sensor, Setup, Shift, Speed, TimedCase, Timing }
import braking { Timings, Window, find_boundaries, find_worst_boundaries, lead_car }

import ./fixtures { one_point, setup }

const parked = lead_car(10, 30)
const every_phase = Timings { every_phase: true }
const both = Timings { every_phase: true, extra_dropout: 0.3 }

fn worst(system: Setup, timings: Timings, encounter: Encounter = parked) -> TimedCase<1> {
  [case] = find_worst_boundaries(system, [one_point], _ => encounter, timings).cases
    else panic("there's one case for each point")
  case
}

fn dropout_at(phase: Amount, start: Amount, duration: Amount) -> Timing {
  Timing { phase, extra_dropout: Window { start, duration } }
}

test "a case that passes at every phase holds its narrowest pass" {
  case = worst(setup, every_phase)
  expect case.run.is_pass() and case.run.least_gap == 2.85
  expect case.timing == Timing { phase: 0.09 }
}

test "an extra dropout is given the earliest start that's worst" {
  case = worst(setup, Timings { extra_dropout: 0.3 })
  expect case.run.is_pass() and case.run.least_gap == 0.75
  expect case.timing == dropout_at(0, 1.91, 0.3)
}

test "a phase and a dropout together give a contact, which can be replayed" {
  case = worst(setup, both)
  expect case.timing == dropout_at(0.09, 2, 0.3)
  expect case.run.braked_at == 2.39 and case.run.duration == 3.45
  expect case.run.impact()?.closing_speed == 1.6
  expect braking.timeline(setup.with_timing(case.timing), case.encounter).run == case.run
}

test "the extra dropout adds to the setup's own, and to the hidden time" {
  own = Window { start: 2, duration: 0.2 }
  lossy = Setup { ..setup, sensor: Sensor { period: 0.1, dropouts: [own] } }
  case = worst(lossy, Timings { extra_dropout: 0.2 })
  expect case.run.impact()?.closing_speed == 2.08 and case.timing == dropout_at(0, 2.11, 0.2)

  replay = lossy.with_timing(case.timing)
  expect replay.sensor.dropouts == [own, Window { start: 2.11, duration: 0.2 }]
  expect braking.simulate(replay, parked) == case.run

  hidden = worst(setup, Timings { extra_dropout: 0.2 }, Encounter { ..parked, hidden: own })
  expect hidden.run == case.run and hidden.timing == case.timing
}

test "a case is undecided if any timing is, though others pass" {
  brief = Setup { ..setup, time_limit: 3.3 }
  report = find_worst_boundaries(brief, [one_point], _ => parked, every_phase)
  expect report.undecided() == report.cases and report.contacts().is_empty()
  expect report.cases[0].timing == Timing { phase: 0.06 }
  expect braking.simulate(brief.with_timing(Timing { phase: Amount.units(each(0..=5)) }), parked)
    .is_pass()
}

test "a case is a contact if any timing is, though others are undecided" {
  brief = Setup { ..setup, time_limit: 3.5 }
  expect braking.simulate(brief.with_timing(dropout_at(0.07, 2, 0.3)), parked).outcome == :undecided

  report = find_worst_boundaries(brief, [one_point], _ => parked, both)
  expect report.contacts() == [worst(setup, both)] and report.undecided().is_empty()
}

test "a needless stop is found at a timing that isn't the worst" {
  leaving = Encounter { car_speed: 10, gap: 30.3, shift: Shift { start: 2.05, speed: 5, to: 5 } }
  expect find_boundaries(setup, [one_point], _ => leaving).needless_stops().is_empty()

  [case] = find_worst_boundaries(setup, [one_point], _ => leaving, every_phase).needless_stops()
    else panic("there's one needless stop")
  expect case.timing == Timing { phase: 0 }
  expect case.run.outcome == :clear and case.run.braked_at is none and case.run.least_gap == 6.2

  timing = case.needless_stop else panic("it's a needless stop")
  expect timing == Timing { phase: 0.03 }
  expect braking.timeline(setup.with_timing(timing), leaving).run.braked_at == 2.03
}

test "a stop for a car that would have been hit isn't needless at any timing" {
  expect find_worst_boundaries(setup, [one_point], _ => parked, both).needless_stops().is_empty()
}

test "the sensor keeps its own phase as given, unless every phase is asked for" {
  late = Setup { ..setup, sensor: Sensor { period: 0.1, phase: 0.13 } }
  expect worst(late, Timings {}).timing == Timing { phase: 0.13 }
  expect worst(late, Timings { extra_dropout: 0.3 }).timing == dropout_at(0.13, 1.94, 0.3)
  expect worst(late, both) == worst(setup, both)
}

const speeds = Axis { from: 5, to: 20, step: 5 }

fn parked_at(point: [Amount; 1]) -> Encounter { lead_car(point[0], 30) }

fn expect_boundary(timings: Timings, fastest_pass: Amount, timing: Timing) {
  report = find_worst_boundaries(setup, [speeds], parked_at, timings)
  [boundary] = report.boundaries else panic("there's one boundary")
  expect report.cases.size == 13 and report.grid_size == 4
  expect boundary.passing.point == [fastest_pass] and boundary.passing.timing == timing
  expect boundary.failing.point == [fastest_pass + 0.01] and boundary.failing.timing == timing
}

test "the boundary is narrowed down between worst runs" {
  ordinary = find_boundaries(setup, [speeds], parked_at)
  expect ordinary.cases.size == 13
  expect ordinary.boundaries.map(found => (found.passing.point, found.failing.point))
    == [([15.32], [15.33])]

  expect_boundary(Timings {}, 15.32, Timing { phase: 0 })
  expect_boundary(every_phase, 14.46, Timing { phase: 0.07 })
  expect_boundary(both, 9.69, dropout_at(0.09, 2.1, 0.3))
}

test "the limit counts points, however many timings each has" {
  expect find_worst_boundaries(setup, [speeds], parked_at, both, max_cases: 13)
    == find_worst_boundaries(setup, [speeds], parked_at, both)
  expect find_worst_boundaries(setup, [speeds], parked_at, both, each(12, 4, 0)) fails :too_large
}

test "a time limit of an hour gives the same report" {
  expect find_worst_boundaries(Setup { ..setup, time_limit: 3600 }, [speeds], parked_at, both)
    == find_worst_boundaries(setup, [speeds], parked_at, both)
}

data TooFast { speed: Amount }

test "too large a grid and the family's first failure end the search" {
  expect find_worst_boundaries(
    setup,
    [speeds],
    ([speed]) => fail TooFast { speed },
    both,
    3,
  ) fails :too_large

  over_the_default = Axis { from: 0, to: 100_000, step: 0.01 }
  expect find_worst_boundaries(setup, [over_the_default], parked_at, both) fails :too_large

  expect find_worst_boundaries(setup, [Axis { from: 99, to: 105, step: 1 }], ([speed]) => {
    lead_car(Speed.of(speed) else fail TooFast { speed }, 25)
  }, both) fails TooFast { speed: 101 }
}
