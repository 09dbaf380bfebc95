// Times searches under a long log of dropouts, nearly all of which come after every run has ended.

import random

import braking { Amount, Axis, Encounter, Sensor, Setup, Timings, Window }
import braking { GridError, find_boundaries, find_worst_boundaries, lead_car }

import ../tests/fixtures { one_stage }
import ./checks { check }

// No run on these axes lasts 10 s.
const speeds = Axis { from: 5, to: 25, step: 1 }
const gaps = Axis { from: 10, to: 40, step: 0.1 }

fn parked_car(point: [Amount; 2]) -> Encounter { lead_car(point[0], point[1]) }

fn with_log(log: [Window], time_limit: Amount) -> Setup {
  Setup { rule: one_stage(1), sensor: Sensor { period: 0.1, dropouts: copy log }, time_limit }
}

fn main() {
  search_an_hours_log()
  search_any_log()
}

fn search_an_hours_log() {
  log = List.filled_by(18_000, k => {
    Window { start: Amount.units(7919 * k % 18_000 * 20), duration: 0.01 }
  })

  timings = Timings { every_phase: true, extra_dropout: 0.25 }
  for time_limit in [Amount(60), 3600] {
    setup = with_log(log, time_limit)
    report = compare("an hour's log, with a time limit of {time_limit} s", setup, each_setup => {
      find_worst_boundaries(each_setup, [speeds, gaps], parked_car, timings)
    })

    check(
      (report.cases.size, report.boundaries.size, report.contacts().size) == (9418, 523, 6866),
      "the report has all of its cases, boundaries and contacts",
    )
  }
}

// Every kind of search, under logs in every kind of order, and with short and long time limits.
fn search_any_log() {
  var rng = random.new(1)
  shuffled = List.filled_by(18_000, _ => {
    Window { start: Amount.units(rng.below(360_001)), duration: Amount.units(rng.below(6)) }
  })

  sorted = shuffled.sorted_by(dropout => dropout.start)

  // Each search is large enough to dwarf the millisecond that it may take to sort the log once.
  axes = [Axis { ..speeds, step: 0.5 }, Axis { ..gaps, step: 0.05 }]
  fine = [Axis { ..speeds, step: 0.1 }, Axis { ..gaps, step: 0.05 }]
  for (order, log) in [
    ("shuffled", shuffled),
    ("sorted", sorted),
    ("reversed", sorted.reversed()),
  ] {
    for time_limit in [Amount(60), 600, 3600] {
      setup = with_log(log, time_limit)
      name = "a {order} log, with a time limit of {time_limit} s"
      _ = compare("{name}, without timings", setup, each_setup => {
        find_boundaries(each_setup, fine, parked_car)
      })

      for timings in [Timings {}, Timings { every_phase: true }, Timings { extra_dropout: 0.25 }] {
        _ = compare("{name}, and {timings}", setup, each_setup => {
          find_worst_boundaries(each_setup, axes, parked_car, timings)
        })
      }
    }
  }
}

// Returns what the search finds, which has to be what it does with only the first minute's
// dropouts, in order, and take at most twice as long. Other scripts run meanwhile, so it gets
// several tries.
fn compare<R: Equal + Owned>(name: Str, setup: Setup, search: fn(Setup) -> R fails GridError) -> R {
  var early = copy setup
  early.sensor.dropouts.retain(dropout => dropout.start < 60)
  early.sensor.dropouts.sort_by(dropout => dropout.start)
  deadline = Clock.monotonic() + 20s
  while Clock.monotonic() < deadline {
    start = Clock.monotonic()
    expected = search(early)
    middle = Clock.monotonic()
    found = search(setup)
    (early_time, time) = (middle - start, Clock.monotonic() - middle)
    Log.line("{name}: {time}, and {early_time} for its first minute")
    check(found == expected, "late dropouts change no report")
    if time <= early_time * 2 { return found }
  }

  panic("late dropouts slow a search down: {name}")
}
