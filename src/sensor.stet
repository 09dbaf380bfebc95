// Takes readings of the target.

import ./contact { Coordinate, Zone }
import ./dropouts { Dropouts }
import ./units {
  Delay, Distance, Move, Period, Span, Tick, Wait, Window, micrometers, never_tick, ticks,
}
import ./world { World }

pub data Sensor {
  // The time from one reading to the next.
  period: Period = 0.01,
  // From time 0 on, a reading is due at each whole number of periods before or after this.
  phase: Delay = 0,
  // The time from taking a reading to its arrival.
  delay: Delay = 0,
  // The sensor sees a target whose gap is from 0 to this.
  range: Distance = 500,
  // A reading that's due in any of these is lost. They may overlap, and be in any order.
  dropouts: List<Window> = [],
}

// When readings are due, in ticks.
pub data Schedule { period: Wait where it > 0, phase: Wait }

internal fn Sensor.schedule(self) -> Schedule {
  Schedule { period: ticks(@period), phase: ticks(@phase) }
}

pub inline fn Schedule.with_phase(self, phase: Delay) -> Schedule {
  Schedule { ..self, phase: ticks(phase) }
}

pub spec fn Schedule.is_due(self, tick: Int) -> Bool { (tick - @phase) % @period == 0 }

// The first tick from this one on in which a reading is due.
pub inline fn Schedule.next_due(self, tick: Int) -> Int {
  claim result >= tick and @is_due(result)
  claim every earlier in tick..result { not @is_due(earlier) }

  tick + (@phase - tick).floor_mod(@period)
}

// What was true at the tick `taken_at`, in micrometers and micrometers per tick. `zone` gives the
// target's size.
pub data Reading {
  taken_at: Tick,
  gap: Coordinate,
  closing_speed: Move,
  offset: Coordinate,
  drift: Move,
  zone: Zone,
}

// The sensor during one run. It has to be asked in each tick in which a reading is due.
//
// It's blind in any tick of a dropout, or of the time when the target is hidden.
pub type Scanner {
  schedule: Schedule,
  range: Coordinate,
  // The sorted dropouts that may still be to come, and the one that's kept apart from them.
  dropouts: [Span],
  last_dropout: Span,
  hidden: Span,
  pub readonly due_at: Int,
  // It isn't blind again before this tick.
  watches_until: Int = 0,
}

pub fn Scanner.new(sensor: Sensor, dropouts: Dropouts, hidden: Window) -> Scanner {
  schedule = sensor.schedule()
  Scanner {
    schedule,
    range: micrometers(sensor.range),
    dropouts: dropouts.sorted[..],
    last_dropout: dropouts.last,
    hidden: hidden.span(),
    due_at: schedule.next_due(0),
  }
}

// Returns the reading that's taken in this tick, if there's one.
pub inline fn Scanner.measure(edit self, world: World, zone: Zone, tick: Tick) -> Reading? {
  claim if result is some(reading) {
    reading.taken_at == tick
      and (reading.gap, reading.offset) == (world.place.gap, world.place.offset)
      and (reading.closing_speed, reading.drift) == (world.closing_speed(), world.drift)
  }

  if tick < @due_at or not @sees(world.place.gap, tick) { return none }
  Reading {
    taken_at: tick,
    gap: world.place.gap,
    closing_speed: world.closing_speed(),
    offset: world.place.offset,
    drift: world.drift,
    zone,
  }
}

// Takes the reading that's due, and says whether it shows a target at this gap.
pub inline fn Scanner.sees(edit self, gap: Int, tick: Tick) -> Bool {
  if tick >= @watches_until and @is_blind(tick) { return false }

  @due_at = tick + @schedule.period
  0 <= gap <= @range
}

// Says whether the reading that's due is lost, and if so puts the next one after that blind span.
fn Scanner.is_blind(edit self, tick: Tick) -> Bool {
  span = @next_blind_span(tick)
  if span.start <= tick {
    @due_at = @schedule.next_due(span.end)
    return true
  }

  @watches_until = span.start
  false
}

// Of the blind spans that haven't ended by this tick, the first to start.
inline fn Scanner.next_blind_span(edit self, tick: Tick) -> Span {
  while @dropouts.first() is some(span) and span.end <= tick { @dropouts = @dropouts[1..] }

  var next = @dropouts.first() else Span { start: never_tick, end: never_tick }
  for span in [@last_dropout, @hidden] {
    if span.end > tick and span.start < next.start { next = span }
  }

  next
}

// Fills a place until there's a reading for it.
pub const blank_reading = Reading {
  taken_at: 0,
  gap: 0,
  closing_speed: 0,
  offset: 0,
  drift: 0,
  zone: Zone { length: 0, reach: 0 },
}
