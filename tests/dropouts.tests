import braking { Amount, Axis, Sensor, Setup, Timeline, Timing, Timings, Window, lead_car }

import ./fixtures { setup }
import ./helpers { agreed_run }

const parked = lead_car(10, 30)

test "dropouts act alike in any order, in a run and in a search of timings" {
  var starts: List<Amount> = [2, 2.1, 70]
  starts.swap(0, each(0..3))
  starts.swap(1, each(1..3))
  dropouts = starts.map(start => Window { start, duration: 0.1 })
  lossy = Setup { ..setup, sensor: Sensor { period: 0.1, dropouts } }

  run = agreed_run(lossy, parked)
  expect run.outcome == :stopped and run.braked_at == 2.2 and run.duration == 3.45
  expect run.least_gap == 1.75

  speeds = Axis { from: 5, to: 20, step: 5 }
  timings = Timings { every_phase: true, extra_dropout: 0.1 }
  report = braking.find_worst_boundaries(lossy, [speeds], ([speed]) => lead_car(speed, 30), timings)
  [boundary] = report.boundaries else panic("there's one boundary")
  expect report.cases.size == 13
  expect boundary.passing.point == [9.95] and boundary.failing.point == [9.96]
  expect boundary.failing.run.impact()?.closing_speed == 0.36

  worst = Timing { phase: 0.09, extra_dropout: Window { start: 2.2, duration: 0.1 } }
  expect boundary.passing.timing == worst and boundary.failing.timing == worst
}

// A run of a second, with a dropout of one tick and then another that's long after it.
fn one_second(first_start: Amount) -> Timeline {
  dropouts = [Window { start: first_start, duration: 0.01 }, Window { start: 70, duration: 0.1 }]
  brief = Setup { ..setup, sensor: Sensor { period: 0.1, dropouts }, time_limit: 1 }
  timeline = braking.timeline(brief, parked)
  expect timeline.run.outcome == :undecided and timeline.frames.size == 101
  timeline
}

test "a dropout that starts at the time limit loses the last frame's reading" {
  expect one_second(1).frames[100].reading_from is none
  expect one_second(1.01).frames[100].reading_from == 1
}
