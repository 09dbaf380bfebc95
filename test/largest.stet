// Runs the largest inputs through the built package: every number at an end of its range, for as
// long as a run may last, and then a search of 40,000 cases.

import braking { Amount, Axis, Body, Brakes, Encounter, Rule, Sensor, Setup, Shift, Slowing, Stage }

import ../tests/fixtures { one_stage }
import ./checks { check }

const largest = Body { length: 50, width: 50 }

const slowest = Setup {
  rule: Rule {
    stages: [Stage { time_to_contact: 10, action: :brake(20) }],
    margin: 50,
    memory: 5,
    hold: 5,
    extrapolates: true,
  },
  sensor: Sensor { period: 5, delay: 5 },
  brakes: Brakes { lag: 5, jerk: 1 },
  car: largest,
  time_limit: 3600,
}

// Each bit of `corner` puts one number at the top or the bottom of its range.
fn extreme_encounter(corner: Int) -> Encounter {
  Encounter {
    car_speed: pick(corner, 0, 0.01, 100),
    gap: pick(corner, 1, -500, 500),
    offset: pick(corner, 2, -500, 500),
    target: largest,
    target_speed: pick(corner, 3, 0, 100),
    slowing: Slowing { start: pick(corner, 4, 0, 3600), deceleration: 20 },
    shift: Shift { speed: pick(corner, 5, 0.01, 50), to: pick(corner, 6, 0, 500) },
  }
}

fn pick(corner: Int, bit: Int, low: Amount, high: Amount) -> Amount {
  if ((corner >> bit) & 1) == 0 { low } else { high }
}

fn main() {
  encounters = List.filled_by(128, corner => extreme_encounter(corner))
  runs = braking.simulate_all(slowest, encounters)
  check(
    runs == encounters.map(encounter => braking.simulate(slowest, encounter)),
    "both versions agree",
  )

  longest = runs.find_where(run => run.duration == 3600) else panic("no run took the whole hour")
  check(
    braking.timeline(slowest, encounters[longest]).frames.size == 360_001,
    "every tick has a frame",
  )

  // Braking starts at once, so each boundary is at the textbook stopping distance.
  setup = Setup { rule: one_stage(10) }
  axes = [
    Axis { from: 10.1, to: 30, step: 0.1, tolerance: 0.1 },
    Axis { from: 0.5, to: 100, step: 0.5 },
  ]
  report = braking.find_boundaries(setup, axes, ([speed, gap]) => braking.lead_car(speed, gap))
  by_gap = report.boundaries.filter(boundary => boundary.axis == 1)
  check(report.grid_size == 40_000 and by_gap.size == 200, "each speed has one boundary")
  for boundary in by_gap {
    [speed, gap] = boundary.passing.point
    check(
      0.0 < F64(gap) - F64(speed).powi(2) / 16.0 < 0.011,
      "a pass is just past the stopping distance",
    )
  }
}
