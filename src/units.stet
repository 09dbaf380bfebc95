// The quantities that callers use. Each is in SI units, with exactly two decimal places.
//
// Inside, lengths are in micrometers and times are in ticks of 0.01 s. Every input is a whole
// number in those units, so the plain and the vector code agree exactly. The ranges below keep
// every sum within a 32-bit lane.

pub type Amount = Decimal(2)

// Meters.
pub type Position = Amount where -500 <= it <= 500
pub type Distance = Amount where 0 <= it <= 500
pub type Dimension = Amount where 0 <= it <= 50

// Meters per second.
pub type Speed = Amount where 0 <= it <= 100
pub type SideSpeed = Amount where 0 <= it <= 50

// Meters per second squared.
pub type Deceleration = Amount where 0 <= it <= 20

// Seconds, which are always a whole number of ticks.
pub type Time = Amount where 0 <= it <= 3600
pub type Delay = Amount where 0 <= it <= 5
pub type Period = Amount where 0.01 <= it <= 5
pub type Horizon = Amount where 0 <= it <= 10

// What a run measures, in meters and in meters per second, just as it holds them.
pub type MeasuredLength = Decimal(6)
pub type MeasuredSpeed = Decimal(4)

// The ticks from `start` up to, but not including, `start + duration`.
pub data Window { start: Time = 0, duration: Time = 0 }

// The same, with its ends in ticks.
pub data Span { start: Int, end: Int }

internal fn Window.span(self) -> Span {
  Span { start: ticks(@start), end: ticks(@start) + ticks(@duration) }
}

// A tick of a run, and a short wait, such as a delay or a period.
pub type Tick = Int where 0 <= it <= 360_000
pub type Wait = Int where 0 <= it <= 500

// Later than anything that a run may wait for.
pub const never_tick = 1_000_000

// In micrometers per tick, and in micrometers per tick per tick.
pub type Move = Int where -1_000_000 <= it <= 1_000_000
pub type Loss = Int where 0 <= it <= 2000

// Converts kilometers per hour to the nearest 0.01 m/s.
pub inline fn kmh(speed: Amount) -> Amount {
  // Every 18 units of the one are 5 of the other. Only a rest of 9 is a tie, which goes to even.
  (eighteens, rest) = (speed.units.floor_div(18), speed.units.floor_mod(18))
  nearest = 5 * eighteens + (5 * rest + 9) / 18
  Amount.units(if rest == 9 { nearest - (nearest & 1) } else { nearest })
}

pub fn ticks(time: Time) -> Int { time.units }
pub fn micrometers(position: Position) -> Int { position.units * 10_000 }
pub fn micrometers_per_tick(speed: Speed) -> Int { speed.units * 100 }

// How many micrometers per tick are lost in each tick.
pub fn loss_per_tick(deceleration: Deceleration) -> Int { deceleration.units }

test kmh {
  36 => 10
  50 => 13.89
}

test "kmh rounds as mul_div does" (speed: Amount, small: i16) {
  for each_speed in [speed, Amount.units(small), Amount.units(Int.min_value())] {
    expect kmh(each_speed) == each_speed.mul_div(10, 36, :half_even)
  }
}
