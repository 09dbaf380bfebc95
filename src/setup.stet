// The system under test, and how its runs are scored.

import ./encounter { Body, passenger_car }
import ./rule { Rule }
import ./sensor { Sensor }
import ./units { Deceleration, Delay, Time, ticks }

pub data Brakes {
  // The time from a command until the brakes begin to follow it.
  lag: Delay = 0,
  // How fast the deceleration rises and falls, in m/s^3. At 2000 any change takes one tick.
  jerk: Int where 1 <= it <= 2000 = 2000,
}

pub data Setup {
  rule: Rule,
  sensor: Sensor = Sensor {},
  brakes: Brakes = Brakes {},
  car: Body = passenger_car,
  // A stop is hard if the car really slows by this much or more.
  hard_braking: Deceleration where it > 0 = 4,
  // A run that has no clear outcome by this time is undecided.
  time_limit: Time where it > 0 = 60,
}

// After this many ticks, no older reading or command can still have an effect.
internal fn Setup.settling_ticks(self) -> Int {
  ticks(@sensor.delay) + ticks(@rule.memory) + ticks(@brakes.lag) + 1
}
