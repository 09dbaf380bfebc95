// The system under test, and how its runs are scored.

import ./encounter { Body, passenger_car }
import ./rule { Rule }
import ./sensor { Sensor }
import ./timing { Timing }
import ./units { Deceleration, Delay, Time, ticks }

pub data Brakes {
  // The time from a command until the brakes begin to follow it.
  lag: Delay = 0,
  // How fast the deceleration rises and falls, in m/s^3. At 2000 any change takes one tick.
  jerk: Int where 1 <= it <= 2000 = 2000,
}

pub data Setup {
  rule: Rule,
  sensor: Sensor = Sensor {},
  brakes: Brakes = Brakes {},
  car: Body = passenger_car,
  // A stop is hard if the car really slows by this much or more.
  hard_braking: Deceleration where it > 0 = 4,
  // A run that has no clear outcome by this time is undecided.
  time_limit: Time where it > 0 = 60,
}

// The setup whose sensor has this timing. It replays a run that a search found at that timing.
pub fn Setup.with_timing(self, timing: Timing) -> Setup {
  var timed = copy self
  timed.sensor.phase = timing.phase
  if timing.extra_dropout is some(dropout) { timed.sensor.dropouts.push(dropout) }
  timed
}

// The rest of the setup, for a run that's given its dropouts separately.
internal fn Setup.without_dropouts(self) -> Setup {
  Setup { ..self, sensor: Sensor { ..@sensor, dropouts: [] } }
}

// After this many ticks, no older reading or command can still have an effect.
internal fn Setup.settling_ticks(self) -> Int {
  ticks(@sensor.delay) + ticks(@rule.memory) + ticks(@brakes.lag) + 1
}
