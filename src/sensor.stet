// Takes readings of the target.

import ./contact { Coordinate, Zone }
import ./units {
  Delay, Distance, Move, Period, Span, Tick, Time, Wait, Window, micrometers, never_tick, ticks,
}
import ./world { World }

pub data Sensor {
  // The time from one reading to the next.
  period: Period = 0.01,
  // From time 0 on, a reading is due at each whole number of periods before or after this.
  phase: Delay = 0,
  // The time from taking a reading to its arrival.
  delay: Delay = 0,
  // The sensor sees a target whose gap is from 0 to this.
  range: Distance = 500,
  // A reading that's due in any of these is lost. They may overlap, and be in any order.
  dropouts: List<Window> = [],
}

// The dropouts that start by the time limit, from the first to start to the last.
pub fn sorted_spans(dropouts: [Window], time_limit: Time) -> List<Span> {
  var spans = List<Span>()
  for dropout in dropouts {
    if dropout.start <= time_limit { spans.push(dropout.span()) }
  }

  spans.sort_by_int(span => span.start)
  spans
}

// When readings are due, in ticks.
pub data Schedule { period: Wait where it > 0, phase: Wait }

internal fn Sensor.schedule(self) -> Schedule {
  Schedule { period: ticks(@period), phase: ticks(@phase) }
}

pub spec fn Schedule.is_due(self, tick: Int) -> Bool { (tick - @phase) % @period == 0 }

// The first tick from this one on in which a reading is due.
pub inline fn Schedule.next_due(self, tick: Int) -> Int {
  claim result >= tick and @is_due(result)
  claim every earlier in tick..result { not @is_due(earlier) }

  tick + (@phase - tick).floor_mod(@period)
}

// What was true at the tick `taken_at`, in micrometers and micrometers per tick. `zone` gives the
// target's size.
pub data Reading {
  taken_at: Tick,
  gap: Coordinate,
  closing_speed: Move,
  offset: Coordinate,
  drift: Move,
  zone: Zone,
}

// The sensor during one run. It has to be asked in each tick in which a reading is due.
pub type Scanner {
  schedule: Schedule,
  range: Coordinate,
  // The dropouts and the time when the target is hidden, from the last to start to the first.
  blind_spans: List<Span>,
  // More dropouts, from the first to start to the last. Other runs share them.
  log: [Span],
  pub readonly due_at: Int,
  // No blind span starts before this tick.
  watches_until: Int = 0,
}

pub fn Scanner.new(sensor: Sensor, log: [Span], hidden: Window) -> Scanner {
  var blind_spans = sensor.dropouts.map(dropout => dropout.span())
  blind_spans.push(hidden.span())
  blind_spans.sort_by(span => -span.start)
  schedule = sensor.schedule()
  Scanner {
    schedule,
    range: micrometers(sensor.range),
    blind_spans,
    log,
    due_at: schedule.next_due(0),
  }
}

// Returns the reading that's taken in this tick, if there's one.
pub inline fn Scanner.measure(edit self, world: World, zone: Zone, tick: Tick) -> Reading? {
  claim if result is some(reading) {
    reading.taken_at == tick
      and (reading.gap, reading.offset) == (world.place.gap, world.place.offset)
      and (reading.closing_speed, reading.drift) == (world.closing_speed(), world.drift)
  }

  if tick < @due_at or not @sees(world.place.gap, tick) { return none }
  Reading {
    taken_at: tick,
    gap: world.place.gap,
    closing_speed: world.closing_speed(),
    offset: world.place.offset,
    drift: world.drift,
    zone,
  }
}

// Takes the reading that's due, and says whether it shows a target at this gap.
pub inline fn Scanner.sees(edit self, gap: Int, tick: Tick) -> Bool {
  if tick >= @watches_until and @is_blind(tick) { return false }

  @due_at = tick + @schedule.period
  0 <= gap <= @range
}

// Says whether the reading that's due is lost, and if so puts the next one after that blind span.
fn Scanner.is_blind(edit self, tick: Tick) -> Bool {
  while @pop_started(tick) is some(span) {
    if span.end > tick {
      @due_at = @schedule.next_due(span.end)
      return true
    }
  }

  @watches_until =
    min(@blind_spans.last()?.start else never_tick, @log.first()?.start else never_tick)
  false
}

// Removes a blind span that has started by this tick, from either list.
inline fn Scanner.pop_started(edit self, tick: Tick) -> Span? {
  if @log.first() is some(span) and span.start <= tick {
    @log = @log[1..]
    return span
  }

  if @blind_spans.last() is some(span) and span.start <= tick { @blind_spans.pop() } else { none }
}

// Fills a place until there's a reading for it.
pub const blank_reading = Reading {
  taken_at: 0,
  gap: 0,
  closing_speed: 0,
  offset: 0,
  drift: 0,
  zone: Zone { length: 0, reach: 0 },
}
