import random { Rng }
import sim
import tasks

import ../tests/fixtures { one_point }
import ./model
import ./ordinary_search
import ./outcome { Run }
import ./plain
import ./report { Boundary, Case }
import ./rule { Rule }
import ./samples { any_close_call, any_encounter, any_restless_setup, any_setup }
import ./samples { any_tiny_encounter, any_tiny_setup }
import ./sensor { Sensor }
import ./units { Window }

// Every timing in order, with none left out but those that start after the time limit.
fn every_timing(setup: Setup, asked: Timings) -> List<Timing> {
  var phases: List<Amount> = [setup.sensor.phase]
  if asked.every_phase {
    phases = List.filled_by(setup.sensor.period.units, k => Amount.units(k))
  }

  var timings = phases.map(phase => Timing { phase })
  if asked.extra_dropout == 0 { return timings }
  for phase in phases {
    for start in 0..=setup.time_limit.units {
      dropout = Window { start: Amount.units(start), duration: asked.extra_dropout }
      timings.push(Timing { phase, extra_dropout: dropout })
    }
  }

  timings
}

fn is_worse(run: Run, other: Run) -> Bool {
  if run.impact() is some(impact) {
    other_impact = other.impact() else return true
    return impact.closing_speed.abs() > other_impact.closing_speed.abs()
  }

  if not other.is_pass() { return false }
  if run.outcome == :undecided { return true }
  gap = run.least_gap else return false
  other_gap = other.least_gap else return true
  gap < other_gap
}

// The case that comes of running every timing, one after another.
fn slow_case(
  setup: Setup,
  asked: Timings,
  encounter: Encounter,
  simulate: fn(Setup, Encounter) -> Run,
) -> TimedCase<1> {
  unbraked = Setup {
    rule: Rule { stages: [], memory: 0 },
    car: setup.car,
    time_limit: setup.time_limit,
  }

  is_harmless = simulate(unbraked, encounter).is_pass()
  var worst: (Run, Timing)? = none, needless_stop: Timing? = none
  for timing in every_timing(setup, asked) {
    run = simulate(setup.with_timing(timing), encounter)
    if worst is none or (worst is some((so_far, _)) and is_worse(run, so_far)) {
      worst = (run, timing)
    }

    if is_harmless and run.peak_deceleration >= setup.hard_braking and needless_stop is none {
      needless_stop = timing
    }
  }

  (run, timing) = worst else panic("there's always a timing")
  TimedCase { point: [0], encounter, run, timing, needless_stop }
}

fn fast_case(setup: Setup, asked: Timings, encounter: Encounter) -> TimedCase<1> {
  search(setup, [one_point], _ => encounter, asked, 1).cases[0]
}

fn any_timings(edit rng: Rng, usual_length: Amount) -> Timings {
  extra_dropout: Amount = match rng.below(12) {
    0 => 0
    1 => 3600
    else => Amount.units(1 + rng.below(usual_length.units))
  }

  Timings { every_phase: rng.chance(0.7), extra_dropout }
}

test "a case in a tiny world is the direct model's, over every timing" (seed: u32) {
  set_time_limit(120s)
  var rng = random.new(seed)
  setup = Setup { ..any_tiny_setup(edit rng), time_limit: Amount.units(1 + rng.below(80)) }
  asked = any_timings(edit rng, 0.15)
  for _ in 0..4 {
    encounter = any_tiny_encounter(edit rng)
    expect fast_case(setup, asked, encounter) == slow_case(setup, asked, encounter, model.simulate)
  }
}

test "a close call's case is the plain version's, over every timing" (seed: u32) {
  set_time_limit(120s)
  var rng = random.new(seed)
  base = if rng.chance(0.7) { any_setup(edit rng) } else { any_restless_setup(edit rng) }

  // The slow search takes the period times the square of the time limit.
  sensor = Sensor { ..base.sensor, period: Amount.units(1 + rng.below(4)) }
  setup = Setup { ..base, sensor, time_limit: 5 }
  asked = any_timings(edit rng, 0.5)
  encounter = any_close_call(edit rng)
  expect fast_case(setup, asked, encounter) == slow_case(setup, asked, encounter, plain.simulate)
}

fn is_accepted(setup: Setup, asked: Timings, boundary: TimedBoundary<1>) -> Bool {
  TimedBoundary { passing, failing, .. } = boundary
  tasks.isolated(() => confirm(Replayer.new(setup), asked, passing, failing)) catch _ {
    return false
  }

  true
}

test "a boundary isn't confirmed if its pass fails at another timing, or its contact doesn't replay" {
  sim.allow_panics(2)
  setup = fixtures.setup
  (phases, both) =
    (Timings { every_phase: true }, Timings { every_phase: true, extra_dropout: 0.3 })
  passing = fast_case(setup, phases, Encounter { car_speed: 10, gap: 30 })
  failing = fast_case(setup, both, passing.encounter)
  boundary = TimedBoundary { axis: 0, passing, failing }
  expect is_accepted(setup, phases, boundary)
  expect not is_accepted(setup, both, boundary)
  mistimed = TimedCase { ..failing, timing: passing.timing }
  expect not is_accepted(setup, phases, TimedBoundary { ..boundary, failing: mistimed })
}

fn untimed<n>(boundary: TimedBoundary<n>) -> Boundary<n> {
  TimedBoundary { axis, passing, failing } = boundary
  Boundary { axis, passing: untimed_case(passing), failing: untimed_case(failing) }
}

fn untimed_case<n>(case: TimedCase<n>) -> Case<n> {
  Case {
    point: case.point,
    encounter: case.encounter,
    run: case.run,
    is_needless_stop: case.needless_stop is not none,
  }
}

test "with no timings to try, the report is an ordinary search's" (seed: u32) {
  var rng = random.new(seed)
  (setup, base) = (any_setup(edit rng), any_encounter(edit rng))
  axes = [Axis { from: -10, to: 50, step: 25 }, Axis { from: -6, to: 6, step: 4, tolerance: 0.05 }]
  timed =
    search(setup, axes, ([gap, offset]) => Encounter { ..base, gap, offset }, Timings {}, 9999)
  report =
    ordinary_search.search(setup, axes, ([gap, offset]) => Encounter { ..base, gap, offset }, 9999)

  expect timed.cases.map(case => untimed_case(case)) == report.cases
  expect timed.boundaries.map(boundary => untimed(boundary)) == report.boundaries
  expect timed.cases.all(case => case.timing == Timing { phase: setup.sensor.phase })
}

test "a boundary's passing case passes at every timing, and its failing one replays" (seed: u32) {
  set_time_limit(120s)
  var rng = random.new(seed)
  setup = Setup { ..any_tiny_setup(edit rng), time_limit: 0.6 }
  (asked, base) = (any_timings(edit rng, 0.15), any_tiny_encounter(edit rng))
  axes = [Axis { from: 0, to: 0.6, step: 0.3 }, Axis { from: -0.1, to: 0.1, step: 0.1 }]
  report = search(setup, axes, ([gap, offset]) => Encounter { ..base, gap, offset }, asked, 9999)

  for TimedBoundary { passing, failing, .. } in report.boundaries {
    expect model.simulate(setup.with_timing(failing.timing), failing.encounter) == failing.run
    for timing in every_timing(setup, asked) {
      expect plain.simulate(setup.with_timing(timing), passing.encounter).is_pass()
    }
  }
}
