import braking { Amount, Axis, Encounter, End, NoSuchAxis, Report, Row, Setup }
import braking { Timing, Timings, Window, find_boundaries, find_worst_boundaries, lead_car }

import ./fixtures { setup }

fn by_speed(speeds: Axis, gap: Amount = 30) -> Report<1> {
  find_boundaries(setup, [speeds], ([speed]) => lead_car(speed, gap))
}

fn by_speed_and_gap() -> Report<2> {
  axes = [Axis { from: 5, to: 18, step: 5 }, Axis { from: 1, to: 30, step: 10 }]
  find_boundaries(setup, axes, ([speed, gap]) => lead_car(speed, gap))
}

// The values of each row's safe limit, undecided case and first contact.
fn figures<n>(rows: [Row<n>], axis: Int = 0) -> List<(Amount?, Amount?, Amount?)> {
  rows.map(
    row => (
      row.safe_limit.map(case => case.point[axis]),
      row.undecided.map(case => case.point[axis]),
      row.first_contact.map(case => case.point[axis]),
    )
  )
}

test "one axis gives one row, from the low end unless the high one is chosen" {
  report = by_speed(Axis { from: 5, to: 20, step: 5 })
  expect figures(report.safe_limits(0)) == [(15.32, none, 15.33)]
  expect figures(report.safe_limits(0, from: :high)) == [(none, none, 20)]

  [row] = report.safe_limits(0) else panic("there's one row")
  [boundary] = report.boundaries else panic("there's one boundary")
  expect row == Row<1> { others: [], safe_limit: boundary.passing, first_contact: boundary.failing }
}

test "a table is only as fine as its search" {
  report = by_speed(Axis { from: 5, to: 20, step: 5, tolerance: 5 })
  expect figures(report.safe_limits(0)) == [(15, none, 20)]
}

test "passes beyond the first contact don't count" {
  report = by_speed(Axis { from: 14, to: 17, step: 0.01 })
  expect report.boundaries.size == 5
  expect report.cases.any(case => case.point == [15.86] and case.run.is_pass())
  expect figures(report.safe_limits(0)) == [(14.8, none, 14.81)]
}

test "each grid value of the other axis has a row" {
  report = by_speed_and_gap()
  rows = report.safe_limits(0)
  expect report.cases.size == 71
  expect rows.map(row => row.others) == [[1], [11], [21], [30]]
  expect figures(rows)
    == [(none, none, 5), (13.26, none, 13.27), (15.4, none, 15.41), (15.32, none, 15.33)]
}

test "rows from the high end are still in the grid's order" {
  rows = by_speed_and_gap().safe_limits(1, from: :high)
  expect rows.map(row => row.others) == [[5], [10], [15], [18]]
  expect figures(rows, axis: 1)
    == [(1.57, none, 1.56), (6.26, none, 6.25), (14.07, none, 14.06), (none, none, 30)]
}

test "an axis that the report doesn't have is refused" {
  axis = each(2, -1, Int.max_value(), Int.min_value())
  expect by_speed_and_gap().safe_limits(axis, each(End.all)) fails NoSuchAxis { axis }
  expect "{NoSuchAxis { axis: 2 }}" == "the report has no axis 2"
}

test "a line with no contact is safe to its far end" {
  report = by_speed(Axis { from: 8, to: 12, step: 2 }, gap: 400)
  expect figures(report.safe_limits(0)) == [(12, none, none)]
  expect figures(report.safe_limits(0, from: :high)) == [(8, none, none)]
}

test "a run that's out of time is no safe limit, and hides no contact" {
  // At 4 and 6 m/s, the car is still on its way after a minute.
  report = by_speed(Axis { from: 4, to: 12, step: 2, tolerance: 2 }, gap: 400)
  expect report.undecided().map(case => case.point) == [[4], [6]]
  expect figures(report.safe_limits(0, from: :high)) == [(8, 6, none)]
  expect figures(report.safe_limits(0)) == [(none, 4, none)]

  // A car at rest passes, and so does one at 10 m/s, but nothing shows that 5 m/s is safe.
  wider = by_speed(Axis { from: 0, to: 20, step: 5, tolerance: 5 }, gap: 400)
  expect wider.undecided().map(case => case.point) == [[5]]
  expect figures(wider.safe_limits(0)) == [(0, 5, 20)]
}

fn behind_a_slower_car(point: [Amount; 1]) -> Encounter { lead_car(point[0], 40, 10) }

test "a row gives the undecided case that cut its limit short" {
  speeds = Axis { from: 5, to: 30, step: 0.1 }
  fine = find_boundaries(setup, [speeds], behind_a_slower_car)
  expect figures(fine.safe_limits(0)) == [(10, 10.01, 24.71)]

  coarse = find_boundaries(setup, [Axis { ..speeds, step: 1 }], behind_a_slower_car)
  expect figures(coarse.safe_limits(0)) == [(25.55, none, 25.56)]

  timed = find_worst_boundaries(setup, [speeds], behind_a_slower_car, Timings { every_phase: true })
  [row] = timed.safe_limits(0) else panic("there's one row")
  expect row.safe_limit?.point == [10] and row.undecided?.point == [10.01]
  expect row.undecided?.timing == Timing { phase: 0 }
}

test "a line with no contact says where it's undecided, from either end" {
  speeds = Axis { from: 9, to: 10, step: 0.01 }
  report = find_boundaries(setup, [speeds], ([speed]) => lead_car(speed, 12, speed, 2, 1))
  expect figures(report.safe_limits(0)) == [(9.6, 9.61, none)]
  expect figures(report.safe_limits(0, from: :high)) == [(9.67, 9.66, none)]
}

test "an undecided case is given even with no safe limit, but not from beyond the first contact" {
  gaps = Axis { from: 0, to: 100, step: 10, tolerance: 10 }
  report = find_boundaries(setup, [gaps], ([gap]) => lead_car(11, gap, 10))
  expect figures(report.safe_limits(0, from: :high)) == [(none, 100, 0)]
  expect figures(report.safe_limits(0)) == [(none, none, 0)]
}

test "in a search of timings, a case goes by its worst run and keeps its timing" {
  speeds = Axis { from: 8, to: 12, step: 2 }
  timings = Timings { extra_dropout: 0.3 }
  report = find_worst_boundaries(setup, [speeds], ([speed]) => lead_car(speed, 400), timings)
  [row] = report.safe_limits(0) else panic("there's one row")
  limit = row.safe_limit else panic("8 m/s passes")
  contact = row.first_contact else panic("12 m/s doesn't")
  expect limit.point == [10.62] and contact.point == [10.63]

  timing = Timing { phase: 0, extra_dropout: Window { start: 36.61, duration: 0.3 } }
  expect limit.timing == timing and contact.timing == timing
  replay = braking.timeline(setup.with_timing(contact.timing), contact.encounter).run
  expect replay.duration == 38.03 and replay.impact()?.closing_speed == 2.47

  [from_high] = report.safe_limits(0, from: :high) else panic("there's one row")
  expect from_high.safe_limit is none and from_high.first_contact?.point == [12]
  expect report.safe_limits(1) fails NoSuchAxis { axis: 1 }
}

test "a search of timings has a row for each line, which may have any one of its three cases" {
  axes = [
    Axis { from: 5, to: 15, step: 5, tolerance: 5 },
    Axis { from: 10, to: 70, step: 20, tolerance: 20 },
  ]

  brief = Setup { ..setup, time_limit: 10 }
  timings = Timings { every_phase: true }
  report = find_worst_boundaries(brief, axes, ([speed, gap]) => lead_car(speed, gap), timings)

  rows = report.safe_limits(1, from: :high)
  expect rows.map(row => row.others) == [[5], [10], [15]]
  expect rows.map(row => (row.safe_limit?.point, row.undecided?.point, row.first_contact?.point))
    == [(none, [5, 70], none), ([10, 10], none, none), (none, none, [15, 70])]
  expect rows[2].first_contact?.timing == Timing { phase: 0.06 }

  slowest = report.safe_limits(1)[0]
  expect slowest.safe_limit?.point == [5, 50] and slowest.undecided?.point == [5, 70]
  expect slowest.safe_limit?.timing == Timing { phase: 0.09 }
}
