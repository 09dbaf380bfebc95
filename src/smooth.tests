// The motion of a run by the textbook formulas, in meters and seconds. All that it takes from the
// run is what the brakes delivered in each tick, so it shares no rounding with the code.

import ./encounter { Encounter }
import ./plain { Frame }

const tick_length = 0.01

// The car as a tick begins, and its braking in that tick.
data CarTick { position: F64, speed: F64, deceleration: F64 }

pub type Motion { encounter: Encounter, car_ticks: List<CarTick> }

pub fn Motion.new(encounter: Encounter, frames: [Frame]) -> Motion {
  var car_ticks = List<CarTick>(), position = 0.0, speed = F64(encounter.car_speed)
  for frame in frames {
    deceleration = F64(frame.deceleration)
    car_ticks.push(CarTick { position, speed, deceleration })
    position += distance(speed, deceleration, 0.0, tick_length)
    speed = max(speed - deceleration * tick_length, 0.0)
  }

  Motion { encounter, car_ticks }
}

pub fn Motion.gap_at(self, time: F64) -> F64 {
  tick = (time / tick_length).to_int() else panic("it's a time in the run")
  CarTick { position, speed, deceleration } = @car_ticks[tick]
  driven = position + distance(speed, deceleration, 0.0, time - F64(tick) * tick_length)
  F64(@encounter.gap) + @target_distance(time) - driven
}

fn Motion.target_distance(self, time: F64) -> F64 {
  (speed, slowing) = (F64(@encounter.target_speed), @encounter.slowing)
  steady_time = min(time, F64(slowing.start))
  speed * steady_time
    + distance(speed, F64(slowing.deceleration), F64(slowing.final_speed), time - steady_time)
}

// How far a body goes in `time`, if it slows until it's down to `final_speed`.
fn distance(speed: F64, deceleration: F64, final_speed: F64, time: F64) -> F64 {
  if deceleration == 0.0 or speed <= final_speed { return speed * time }
  slowing_time = min(time, (speed - final_speed) / deceleration)
  (speed - deceleration * slowing_time / 2.0) * slowing_time + final_speed * (time - slowing_time)
}
