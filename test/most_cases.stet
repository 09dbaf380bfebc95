// Runs searches at the default limit of 10,000,000 cases, and far over it, in the built package.

import braking { Axis, Setup, find_boundaries, lead_car }

import ../tests/fixtures { one_stage }

const setup = Setup { rule: one_stage(2) }

type Refused {}

fn main() {
  refuse_billions()
  fill_the_default()
  raise_the_limit()
}

fn refuse_billions() {
  axes = [
    Axis { from: 5, to: 35, step: 0.01 },
    Axis { from: 5, to: 65, step: 0.01 },
    Axis { from: 0, to: 9, step: 0.01 },
  ]

  start = Clock.monotonic()
  _ = find_boundaries(setup, axes, ([speed, gap, deceleration]) => {
    lead_car(speed, gap, speed, deceleration)
  }) catch :too_large {
    if Clock.monotonic() - start > 500ms { panic("the refusal was slow") }
    return
  }

  panic("16 billion points weren't refused")
}

// Each step is its axis's tolerance, so the grid's cases are the only ones.
fn fill_the_default() {
  axes = [Axis { from: 0.01, to: 25, step: 0.01 }, Axis { from: 0.01, to: 40, step: 0.01 }]
  report = find_boundaries(setup, axes, ([speed, gap]) => lead_car(speed, gap))
  if report.cases.size != 10_000_000 { panic("the report doesn't hold every case") }
  if report.safe_limits(0).size != 4000 { panic("the table doesn't have a row for each gap") }
}

fn raise_the_limit() {
  axis = Axis { from: 0, to: 100_000, step: 0.01 }
  _ = find_boundaries(setup, [axis], _ => fail Refused {}, max_cases: 10_000_001) catch Refused(_) {
    return
  }

  panic("the family wasn't called")
}
