// Proves what a user might from the claims of the public calls, to show that those stay usable.
// importer.sh releases it in a program of its own.

import braking { Amount, Axis, Boundary, Encounter, Report, Row, Setup, TimedBoundary }
import braking { TimedReport, TimedRow, Timings }

fn parked_car(point: [Amount; 2]) -> Encounter { braking.lead_car(point[0], point[1]) }

pub fn search(setup: Setup, axes: [Axis; 2]) -> Report<2> {
  claim if succeeds { result.cases.size <= 1000 }
  claim if succeeds {
    every case in result.cases {
      not case.is_needless_stop or case.run.peak_deceleration >= setup.hard_braking
    }
  }

  claim if succeeds {
    every boundary in result.boundaries {
      Boundary { axis, passing, failing } = boundary
      passing.run.is_pass()
        and failing.run.outcome is :contact(_)
        and 0 <= axis < 2
        and passing.point[1 - axis] == failing.point[1 - axis]
        and (passing.point[axis].units - failing.point[axis].units).abs()
          <= axes[axis].tolerance.units
        and if parked_car(failing.point) returns encounter { failing.encounter == encounter }
    }
  }

  claim if succeeds {
    every boundary in result.boundaries {
      if braking.simulate(setup, boundary.failing.encounter) returns run {
        boundary.failing.run == run
      }
    }
  }

  braking.find_boundaries(setup, axes, parked_car, max_cases: 1000)
}

pub fn search_timings(setup: Setup, axes: [Axis; 2], timings: Timings) -> TimedReport<2> {
  claim if succeeds { result.cases.size <= 1000 }
  claim if succeeds {
    every boundary in result.boundaries {
      TimedBoundary { axis, passing, failing } = boundary
      passing.run.is_pass()
        and failing.run.outcome is :contact(_)
        and 0 <= axis < 2
        and passing.point[1 - axis] == failing.point[1 - axis]
        and if parked_car(failing.point) returns encounter { failing.encounter == encounter }
    }
  }

  claim if succeeds {
    every boundary in result.boundaries {
      if setup.with_timing(boundary.failing.timing) returns replay {
        if braking.simulate(replay, boundary.failing.encounter) returns run {
          boundary.failing.run == run
        }
      }
    }
  }

  braking.find_worst_boundaries(setup, axes, parked_car, timings, max_cases: 1000)
}

pub fn speed_limits(report: Report<2>) -> List<Row<2>> {
  claim succeeds

  // Every speed up to a limit passes.
  claim if succeeds {
    every row in result {
      every case in report.cases {
        if row.safe_limit is some(limit)
            and case.point[1] == limit.point[1]
            and case.point[0] <= limit.point[0] {
          case.run.is_pass()
        }
      }
    }
  }

  // A row that shows nothing wrong hides nothing.
  claim if succeeds {
    every row in result {
      every case in report.cases {
        if row.first_contact is none and row.undecided is none and case.point[1] == row.others[0] {
          case.run.is_pass() and row.safe_limit is some(limit) and case.point[0] <= limit.point[0]
        }
      }
    }
  }

  // No contact comes before the first.
  claim if succeeds {
    every row in result {
      every case in report.cases {
        if case.point[1] == row.others[0] and case.run.outcome is :contact(_) {
          row.first_contact is some(first) and first.point[0] <= case.point[0]
        }
      }
    }
  }

  report.safe_limits(0)
}

pub fn gap_limits(report: TimedReport<2>) -> List<TimedRow<2>> {
  claim succeeds
  claim if succeeds {
    every row in result {
      every case in report.cases {
        if row.safe_limit is some(limit)
            and case.point[0] == limit.point[0]
            and case.point[1] >= limit.point[1] {
          case.run.is_pass()
        }
      }
    }
  }

  // An undecided case is one of the report's, and every larger gap passes.
  claim if succeeds {
    every row in result {
      if row.undecided is some(stop) {
        stop.run.outcome is :undecided
          and any case in report.cases { identical(case, stop) }
          and every case in report.cases {
            if case.point[0] == row.others[0] and case.point[1] > stop.point[1] {
              case.run.is_pass()
            }
          }
      }
    }
  }

  report.safe_limits(1, from: :high)
}
