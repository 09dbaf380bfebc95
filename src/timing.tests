type Few = Int where 0 <= it <= 12

fn ticks_from(start: Int, count: Int) -> List<Int> { List.filled_by(count, k => start + k) }

// The readings that a dropout loses.
fn lost(schedule: Schedule, start: Int, length: Int) -> List<Int> {
  ticks_from(start, length).filter(tick => (tick - schedule.phase) % schedule.period == 0)
}

test "a start is tried if it's the first to lose its readings" (phase: Few, length: Few, end: Few) {
  schedule = Schedule { period: each(1..=5), phase }
  firsts = ticks_from(0, end).filter(start => {
    readings = lost(schedule, start, length)
    not readings.is_empty() and ticks_from(0, start).all(k => lost(schedule, k, length) != readings)
  })

  expect new_starts(schedule, length, end) == firsts
}

test "every phase is from 0 to one tick short of the period, and else the sensor's is kept" {
  sensor = Sensor { period: 0.03, phase: 0.13 }
  expect Timings {}.without_dropout(sensor) == [Timing { phase: 0.13 }]
  expect Timings { every_phase: true }.without_dropout(sensor).map(timing => timing.phase)
    == [0, 0.01, 0.02]
}
