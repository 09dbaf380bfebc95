// The timings of the sensor, which nobody gets to choose on the road.

import ./sensor { Schedule, Sensor }
import ./units { Delay, Time, Window, ticks }

// A phase for the sensor, and a dropout beside its own, if there's one.
pub data Timing { phase: Delay, extra_dropout: Window? = none }

// Which timings a search tries. They're ordered: those without the extra dropout first, then by
// lower phase, then by earlier start.
pub data Timings {
  // Every phase from 0 to one tick short of the period, in place of the sensor's own.
  every_phase: Bool = false,
  // The length of one more dropout, which may start at any tick or not happen. 0 means none.
  extra_dropout: Time = 0,
}

// The timings without the extra dropout, in order.
internal fn Timings.without_dropout(self, sensor: Sensor) -> List<Timing> {
  claim result.size == if @every_phase { sensor.period.units } else { 1 }
  claim every at, timing in result {
    timing.extra_dropout is none
      and timing.phase.units == if @every_phase { at } else { sensor.phase.units }
  }

  if not @every_phase { return [Timing { phase: sensor.phase }] }
  List.filled_by(ticks(sensor.period), phase => Timing { phase: Delay.units(phase) })
}

// The timings with the extra dropout that may give a new run at this phase, in order. `duration` is
// that of the run without it. A dropout that starts any later comes after that run has ended.
internal fn Timings.with_dropout(
  self,
  sensor: Sensor,
  phase: Delay,
  duration: Time,
) -> List<Timing> {
  schedule = sensor.schedule().with_phase(phase)
  new_starts(schedule, ticks(@extra_dropout), ticks(duration)).map(start => {
    Timing { phase, extra_dropout: Window { start: Time.units(start), duration: @extra_dropout } }
  })
}

spec fn loses(schedule: Schedule, start: Int, length: Int, tick: Int) -> Bool {
  start <= tick < start + length and schedule.is_due(tick)
}

spec fn loses_none(schedule: Schedule, start: Int, length: Int) -> Bool {
  every tick: Int { not loses(schedule, start, length, tick) }
}

spec fn loses_same(schedule: Schedule, one: Int, other: Int, length: Int) -> Bool {
  every tick: Int {
    loses(schedule, one, length, tick) == loses(schedule, other, length, tick)
  }
}

// Whether a dropout at this start loses no reading, or just those of a start that's tried no later.
spec fn adds_nothing(schedule: Schedule, start: Int, length: Int, tried: [Int]) -> Bool {
  loses_none(schedule, start, length) or any earlier in tried {
    earlier <= start and loses_same(schedule, earlier, start, length)
  }
}

// The ticks before `end` in which a dropout of this length can start, and lose other readings than
// it would by starting any earlier.
fn new_starts(schedule: Schedule, length: Size, end: Int) -> List<Int> {
  claim every start in 0..end { adds_nothing(schedule, start, length, result) }

  var starts = List<Int>(), start = 0
  while start < end {
    // Each start that's been passed loses no reading, or just those of one in the list.
    invariant every earlier in 0..start { adds_nothing(schedule, earlier, length, starts) }

    (first, first_after) = (schedule.next_due(start), schedule.next_due(start + length))
    if first < start + length { starts.push(start) }

    // It loses the same readings until one of its two ends passes another.
    start = min(first, first_after - length) + 1
  }

  starts
}
