// Reads tables of safe limits from a report of a million cases, in the built package.

import braking { Axis, find_boundaries, lead_car }

import ../tests/fixtures { setup }
import ./checks { check }

fn main() {
  axes = [Axis { from: 10, to: 19.99, step: 0.01 }, Axis { from: 10, to: 109.9, step: 0.1 }]
  report = find_boundaries(setup, axes, ([speed, gap]) => lead_car(speed, gap))
  check(report.cases.size == 1_064_411, "the report has all of its cases")

  start = Clock.monotonic()
  rows = report.safe_limits(0)
  check(Clock.monotonic() - start < 500ms, "the table takes well under a second")
  check(rows.size == 1000 and rows[0].others == [10], "each gap has a row")
  check(rows[0].safe_limit?.point == [12.64, 10], "12.64 m/s is the limit at 10 m")
  check(rows[0].first_contact?.point == [12.65, 10], "12.65 m/s is the first contact at 10 m")
  check(report.safe_limits(1, from: :high).size == 1000, "each speed has a row")
}
