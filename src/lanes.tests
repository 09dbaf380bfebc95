import random

import ./encounter { Body, Shift, Slowing }
import ./plain
import ./rule { Rule, Stage }
import ./samples { any_close_call, any_encounter, any_late_cut_in, any_restless_setup, any_setup }
import ./samples { any_timing, any_tiny_encounter, any_tiny_setup, any_tiny_timing }
import ./sensor { Sensor }
import ./setup { Brakes, Setup }
import ./units { Position, Window }

fn expect_plain_runs(setup: Setup, encounters: [Encounter]) {
  runs = simulate_all(Plan.new(setup), encounters)
  expect runs.size == encounters.size
  for at, encounter in encounters { expect runs[at] == plain.simulate(setup, encounter) }
}

test "each lane gives the plain version's run" (seed: u32) {
  var rng = random.new(seed)
  setup = any_setup(edit rng)
  expect_plain_runs(setup, List.filled_by(rng.below(6 * width), _ => any_encounter(edit rng)))
}

test "no leap passes the moment that a close call turns on" (seed: u32) {
  var rng = random.new(seed)
  setup = if rng.chance(0.5) { any_setup(edit rng) } else { any_restless_setup(edit rng) }
  expect_plain_runs(setup, List.filled_by(rng.below(6 * width), _ => any_close_call(edit rng)))
}

test "no leap passes an edge that a tick lands exactly on" (seed: u32) {
  var rng = random.new(seed)
  for _ in 0..4 {
    setup = any_tiny_setup(edit rng)
    expect_plain_runs(setup, List.filled_by(8 * width, _ => any_tiny_encounter(edit rng)))
  }
}

test "a lane has the plain version's least gap, however late the target cuts in" (seed: u32) {
  var rng = random.new(seed)
  setup = Setup { ..any_setup(edit rng), time_limit: Time.units(1 + rng.below(5000)) }
  expect_plain_runs(setup, List.filled_by(4 * width, _ => any_late_cut_in(edit rng)))
}

fn expect_plain_timings(setup: Setup, encounter: Encounter, timings: [Timing]) {
  expect simulate_timings(Plan.new(setup, varies_timing: true), encounter, timings)
    == timings.map(timing => plain.simulate(setup.with_timing(timing), encounter))
}

test "a lane with its own timing gives the plain version's run at that timing" (seed: u32) {
  var rng = random.new(seed)
  setup = if rng.chance(0.5) { any_setup(edit rng) } else { any_restless_setup(edit rng) }
  encounter = if rng.chance(0.5) { any_encounter(edit rng) } else { any_close_call(edit rng) }
  timings = List.filled_by(rng.below(4 * width), _ => any_timing(edit rng))
  expect_plain_timings(setup, encounter, timings)
}

test "no leap passes an end of a lane's own dropout" (seed: u32) {
  var rng = random.new(seed)
  for _ in 0..16 {
    timings = List.filled_by(2 * width, _ => any_tiny_timing(edit rng))
    expect_plain_timings(any_tiny_setup(edit rng), any_tiny_encounter(edit rng), timings)
  }
}

// Its longest leap is 50,000 ticks, and 50,000 * 50,001 doesn't fit in a lane.
test "a leap of many minutes ends where its ticks would" {
  setup = Setup {
    rule: Rule {
      stages: [Stage { time_to_contact: 1.2, action: :brake(9) }],
      memory: 0.2,
      hold: 0.2,
    },
    sensor: Sensor { range: 150 },
    time_limit: 3600,
  }

  slowing = Slowing { deceleration: 0.01 }
  encounter = Encounter { car_speed: 10, gap: 200, target_speed: 15, slowing }
  [run] = simulate_all(Plan.new(setup), [encounter]) else panic("there's one run")
  expect run.outcome == :stopped and run.duration == 1403.75
  expect run == plain.simulate(setup, encounter)
}

test "a leap stops where the target falls too far behind" {
  setup = Setup {
    rule: Rule { stages: [], memory: 5 },
    sensor: Sensor { delay: 5 },
    brakes: Brakes { lag: 5 },
  }

  encounter = Encounter { car_speed: 100, gap: -500 }
  expect plain.simulate(setup, encounter).outcome == :undecided
  expect_plain_runs(setup, [encounter])
}

test "a leap stops where a reading is carried past the car's rear" {
  point = Body { length: 0, width: 0 }
  setup = Setup {
    rule: Rule {
      stages: [Stage { time_to_contact: 1, action: :brake(2) }],
      margin: 1,
      hold: 0,
      extrapolates: true,
    },
    sensor: Sensor { period: each(0.01, 0.02), delay: 0.4 },
    brakes: Brakes { jerk: 10 },
    car: point,
  }

  expect_plain_runs(setup, List.filled_by(200, k => {
    Encounter { car_speed: 30, gap: Position.units(1200 + 3 * k), offset: 0.5, target: point }
  }))
}

test "a leap stops where a prediction that's cut short enters the path" {
  setup = Setup {
    rule: Rule {
      stages: [Stage { time_to_contact: 10, action: :brake(1) }],
      memory: 5,
      hold: 0,
      extrapolates: true,
    },
    sensor: Sensor { period: each(2, 5) },
    time_limit: 30,
  }

  expect_plain_runs(setup, List.filled_by(100, k => {
    shift = Shift { speed: 0.3, to: 50 }
    Encounter { car_speed: 10, gap: 130, offset: Position.units(-200 - 5 * k), shift }
  }))
}

// After the dropout, the second reading confirms the target. For one offset, that's the very last
// reading whose prediction is in the path, and it renews the hold.
test "a leap stops for the last reading that a prediction that's cut short makes a threat" {
  setup = Setup {
    rule: Rule {
      stages: [Stage { time_to_contact: 10, action: :brake(1) }],
      confirmations: 2,
      memory: 0,
      hold: 1,
    },
    sensor: Sensor { dropouts: [Window { start: 1.5, duration: 0.5 }] },
  }

  expect_plain_runs(setup, List.filled_by(20, k => {
    shift = Shift { speed: 1, to: 50 }
    Encounter { car_speed: 10, gap: 100, offset: Position.units(-1010 - k), shift }
  }))
}

test "a leap stops for a reading that's carried to the very edge of the path" {
  sliver = Body { length: 0.04, width: 0 }
  setup = Setup {
    rule: Rule {
      stages: [Stage { time_to_contact: 0.07, action: :brake(12.75) }],
      memory: 0,
      hold: 0.02,
      extrapolates: true,
    },
    sensor: Sensor { delay: 0.03, range: 0.39 },
    brakes: Brakes { lag: 0.02, jerk: 963 },
    car: sliver,
  }

  expect_plain_runs(setup, [
    Encounter {
      car_speed: 3,
      gap: 0.18,
      offset: 0.18,
      target: sliver,
      target_speed: 2,
      slowing: Slowing { start: 0.21, deceleration: 15.05, final_speed: 1 },
      shift: Shift { start: 0.06, speed: 1.5, to: -0.22 },
      hidden: Window { start: 0.29, duration: 0.06 },
    },
  ])
}

test "the time to contact is exact around every whole tick" (speed: u32) {
  closing_speed = each(1, 1_000_000, 1 + Int(speed) % 1_000_000)
  for time in 0..=max_lookahead + 1 {
    for gap in closing_speed * time - 1..=closing_speed * time + 1 {
      expected = min(max(gap, 0).ceil_div(closing_speed), max_lookahead)
      expect time_to_contact(i32(gap), i32(closing_speed)) == expected
    }
  }
}

test "readings are counted exactly, up to the longest leap" (ticks: u32) {
  period = 1 + Int(ticks) % 500
  plan =
    Plan.new(Setup { rule: Rule { stages: [] }, sensor: Sensor { period: Time.units(period) } })
  whole = each(0, 1, Int(ticks) % (forever / period), forever / period)
  for tick_count in whole * period - 1..=min(whole * period + 1, forever) {
    expect readings_within(i32(tick_count), plan) == max(tick_count, 0).ceil_div(period)
  }
}

test "a curve that starts level has no time if it has no room" {
  expect whole_ticks(time_within_curve(0, 0.0, -7)) == 0
}

test "a curve never uses up more than its room" (seed: u32) {
  var rng = random.new(seed)
  for _ in 0..1000 {
    twice_rate = (rng.below(20_000_000) - 10_000_000) >> rng.below(20)
    fall = (rng.below(4001) - 2000) >> rng.below(12)

    // Rounding matters most where the curve only just reaches the end of its room.
    grazing = if fall > 0 { twice_rate * twice_rate / (8 * fall) + rng.below(3) - 1 } else { 0 }
    wanted = if rng.chance(0.5) { grazing } else { rng.below(max_gap) >> rng.below(31) }
    room = wanted.clamp(0, max_gap)

    n = Int(whole_ticks(time_within_curve(i32(room), F32(twice_rate) / 2.0, i32(fall))))
    turn = if fall > 0 { (twice_rate / (2 * fall)).clamp(0, n) } else { 0 }
    for tick in [turn, min(turn + 1, n), n] { expect (twice_rate - fall * tick) * tick / 2 <= room }
  }
}
