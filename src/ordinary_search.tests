import random

import ../braking
import ./model
import ./plain
import ./rule { Rule, Stage }
import ./samples { any_encounter, any_setup }
import ./sensor { Sensor }
import ./setup { Brakes }
import ./smooth { Motion }
import ./units { Window }

fn ever_overlaps(setup: Setup, encounter: Encounter) -> Bool {
  Motion.new(encounter, plain.timeline(setup, encounter).frames).nearest_miss(setup.car) == 0.0
}

test "a search of random traffic keeps every rule" (seed: u32) {
  var rng = random.new(seed)
  setup = any_setup(edit rng)
  base = any_encounter(edit rng)
  axes = [Axis { from: -10, to: 50, step: 25 }, Axis { from: -6, to: 6, step: 4, tolerance: 0.05 }]
  report =
    braking.find_boundaries(setup, axes, ([gap, offset]) => Encounter { ..base, gap, offset })

  for Boundary { axis, passing, failing } in report.boundaries {
    expect 0 < (passing.point[axis] - failing.point[axis]).abs() <= axes[axis].tolerance
    expect passing.point[1 - axis] == failing.point[1 - axis]
    expect passing.run.is_pass() and not ever_overlaps(setup, passing.encounter)
    expect failing.run.impact() is not none
  }

  switched_off = Setup { ..setup, rule: Rule { ..setup.rule, stages: [] }, time_limit: 60 }
  for case in report.needless_stops() { expect not ever_overlaps(switched_off, case.encounter) }

  unbraked = Setup {
    rule: Rule { stages: [], memory: 0 },
    car: setup.car,
    time_limit: setup.time_limit,
  }

  for case in report.cases {
    expect case.encounter == Encounter { ..base, gap: case.point[0], offset: case.point[1] }
    is_hard = case.run.peak_deceleration >= setup.hard_braking
    is_needless = is_hard and plain.simulate(unbraked, case.encounter).is_pass()
    expect case.is_needless_stop == is_needless
  }

  // No change from a pass to contact between grid neighbors goes unreported.
  if not report.undecided().is_empty() { return }
  var changes = 0
  grid = report.cases[..report.grid_size]
  for row in 0..4 {
    for column in 0..4 {
      is_pass = grid[4 * row + column].run.is_pass()
      if row < 3 and is_pass != grid[4 * row + column + 4].run.is_pass() { changes += 1 }
      if column < 3 and is_pass != grid[4 * row + column + 1].run.is_pass() { changes += 1 }
    }
  }

  expect report.boundaries.size == changes
}

const staged_rule = Rule {
  stages: [
    Stage { time_to_contact: 2.6, action: :warn },
    Stage { time_to_contact: 1.6, action: :brake(4) },
    Stage { time_to_contact: 0.9, action: :brake(9) },
  ],
  margin: 0.3,
  confirmations: 2,
}

// Round numbers put many events exactly on a tick or an edge, which random ones seldom do.
test "a coarse sensor study has the direct model's runs" {
  set_time_limit(120s)
  dropouts = [Window { start: 1.5, duration: 0.2 }, Window { start: 3.5, duration: 0.2 }]
  setup = Setup {
    rule: Rule { ..staged_rule, extrapolates: each(false, true) },
    sensor: Sensor { period: each(0.02, 0.05), delay: 0.12, range: 150, dropouts },
    brakes: Brakes { lag: 0.1, jerk: 40 },
    time_limit: 20,
  }

  family = each(0..3)
  axes = [Axis { from: 5, to: 35, step: 10, tolerance: 1 }, Axis { from: 0, to: 8, step: 2 }]
  report = braking.find_boundaries(setup, axes, ([speed, x]) => match family {
    0 => braking.lead_car(speed, 2 + x * 5, speed, deceleration: 5, brakes_at: 1)
    1 => braking.cut_in(speed, 2 + x * 5, 10)
    else => braking.crossing(speed, 4, aim: x - 4, visible_for: 2)
  })

  expect not report.boundaries.is_empty()
  for case in report.cases { expect case.run == model.simulate(setup, case.encounter) }
}
