// Runs searches of timings through the built package: the longest runs and dropouts, a thousand
// points, and early endings under a long time limit.

import braking { Amount, Axis, Sensor, Setup, Timings }
import braking { find_worst_boundaries, lead_car }

import ../tests/fixtures
import ./checks { check }

const setup = Setup { ..fixtures.setup, time_limit: 3600 }
const both = Timings { every_phase: true, extra_dropout: 0.3 }

fn main() {
  end_early()
  search_a_thousand()
  try_the_largest()
}

// This takes a millisecond. Trying every start in the hour would take many seconds.
fn end_early() {
  start = Clock.monotonic()
  speeds = Axis { from: 5, to: 20, step: 5 }
  report = find_worst_boundaries(setup, [speeds], ([speed]) => lead_car(speed, 30), both)
  check(Clock.monotonic() - start < 500ms, "a long time limit doesn't slow a search")
  check(report.boundaries.map(found => found.passing.point) == [[9.69]], "9.69 m/s is the limit")
}

// Each run lasts 8 to 10 s. This takes under 0.1 s on four cores.
fn search_a_thousand() {
  start = Clock.monotonic()
  axes = [Axis { from: 5, to: 14.8, step: 0.2 }, Axis { from: 0, to: 4.75, step: 0.25 }]
  report = find_worst_boundaries(setup, axes, ([speed, x]) => lead_car(speed, speed * 8 + x), both)
  check(Clock.monotonic() - start < 2s, "a thousand points take at most two seconds")
  check(report.grid_size == 1000 and not report.boundaries.is_empty(), "the search has boundaries")
}

// The car creeps up for the whole hour, and the sensor has its most phases.
fn try_the_largest() {
  slowest = Setup { ..setup, sensor: Sensor { period: 5, phase: 5 } }
  for length in [Amount(0.01), 3599.99, 3600] {
    timings = Timings { every_phase: true, extra_dropout: length }
    gaps = Axis { from: 35.99, to: 500, step: 500, tolerance: 500 }
    report = find_worst_boundaries(slowest, [gaps], ([gap]) => lead_car(0.01, gap), timings)
    check(report.contacts().size == 1 and report.undecided().size == 1, "the nearer car is hit")
    for case in report.cases {
      replay = braking.simulate(slowest.with_timing(case.timing), case.encounter)
      check(replay == case.run and replay.duration > 3598, "a run of an hour is replayed")
    }
  }
}
