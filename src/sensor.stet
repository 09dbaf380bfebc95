// Takes readings of the target, and holds each one back until it has arrived.

import ./contact { Zone }
import ./units { Delay, Distance, Period, Window, micrometers, ticks }
import ./world { World }

pub data Sensor {
  // The time from one reading to the next. The first is taken at 0.
  period: Period = 0.01,
  // The time from taking a reading to its arrival.
  delay: Delay = 0,
  // The sensor sees a target whose gap is from 0 to this.
  range: Distance = 500,
  // A reading that's due in any of these is lost. They may overlap, and be in any order.
  dropouts: List<Window> = [],
}

// The ticks from `start` up to, but not including, `end`.
pub data Span { start: Int, end: Int }

// The dropouts in order, with those that meet or overlap joined, and none that's empty.
internal fn Sensor.joined_dropouts(self) -> List<Span> {
  var spans = List<Span>()
  for dropout in @dropouts.sorted_by(dropout => dropout.start) {
    span = Span { start: ticks(dropout.start), end: ticks(dropout.start) + ticks(dropout.duration) }
    if edit spans.last() is some(last) and span.start <= last.end {
      last.end = max(last.end, span.end)
    } else if span.start < span.end {
      spans.push(span)
    }
  }

  spans
}

// What was true at the tick `taken_at`, in micrometers and micrometers per tick. `zone` gives the
// target's size.
pub data Reading {
  taken_at: Int,
  gap: Int,
  closing_speed: Int,
  offset: Int,
  drift: Int,
  zone: Zone,
}

// Returns the reading that's taken in this tick, if there's one.
internal fn Sensor.measure(self, world: World, zone: Zone, hidden: Window, tick: Int) -> Reading? {
  claim if result is some(reading) {
    reading.taken_at == tick
      and (reading.gap, reading.offset) == (world.place.gap, world.place.offset)
      and (reading.closing_speed, reading.drift) == (world.closing_speed(), world.drift)
  }

  if tick % ticks(@period) != 0 or @dropouts.any(dropout => dropout.has(tick)) { return none }
  if hidden.has(tick) or not (0 <= world.place.gap <= micrometers(@range)) { return none }
  Reading {
    taken_at: tick,
    gap: world.place.gap,
    closing_speed: world.closing_speed(),
    offset: world.place.offset,
    drift: world.drift,
    zone,
  }
}

// The readings that are on their way to the rule, oldest first.
pub type Link { in_flight: Deque<Reading> }

pub fn Link.new() -> Link { Link { in_flight: Deque() } }

pub fn Link.send(edit self, reading: Reading) { @in_flight.push_back(reading) }

// Returns the oldest reading, if it has arrived by this tick.
pub fn Link.receive(edit self, delay: Delay, tick: Int) -> Reading? {
  claim if result is some(reading) { reading.taken_at + delay.units <= tick }

  // Nor is a reading held back once it has arrived.
  claim if (old @in_flight).first() is some(oldest) and oldest.taken_at + delay.units <= tick {
    result == oldest
  }

  oldest = try @in_flight.first()
  if oldest.taken_at + ticks(delay) > tick { return none }
  @in_flight.pop_front()
}
