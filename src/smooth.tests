// The motion of a run by the textbook formulas, in meters and seconds. All that it takes from the
// run is what the brakes delivered in each tick, so it shares no rounding with the code.

import ./encounter { Body, Encounter }
import ./plain { Frame }

const tick_length = 0.01

// The car as a tick begins, and its braking in that tick.
data CarTick { position: F64, speed: F64, deceleration: F64 }

pub type Motion { encounter: Encounter, car_ticks: List<CarTick> }

pub fn Motion.new(encounter: Encounter, frames: [Frame]) -> Motion {
  var car_ticks = List<CarTick>(), position = 0.0, speed = F64(encounter.car_speed)
  for frame in frames {
    deceleration = F64(frame.deceleration)
    car_ticks.push(CarTick { position, speed, deceleration })
    position += distance(speed, deceleration, 0.0, tick_length)
    speed = max(speed - deceleration * tick_length, 0.0)
  }

  Motion { encounter, car_ticks }
}

pub fn Motion.gap_at(self, time: F64) -> F64 {
  tick = (time / tick_length).to_int() else panic("it's a time in the run")
  CarTick { position, speed, deceleration } = @car_ticks[tick]
  driven = position + distance(speed, deceleration, 0.0, time - F64(tick) * tick_length)
  F64(@encounter.gap) + @target_distance(time) - driven
}

// The least distance along the road between the bodies, while they're level with each other across
// it. It's 0 if they touch, and none if they're never level.
pub fn Motion.nearest_miss(self, car: Body) -> F64? {
  (entry, exit) = try @level_ticks(car)
  end = min(exit, F64(@car_ticks.size - 1))
  if entry > end { return none }

  var least = F64.infinity(), most = -F64.infinity(), tick = entry
  loop {
    gap = @gap_at(tick * tick_length)
    (least, most) = (min(least, gap), max(most, gap))
    if tick == end { break }
    tick = min(tick + 0.05, end)
  }

  max(max(least, -F64(car.length + @encounter.target.length) - most), 0.0)
}

// When the target comes level with the car, and when it leaves. These are in ticks, so that they're
// exact if they fall on the end of one.
fn Motion.level_ticks(self, car: Body) -> (F64, F64)? {
  Encounter { offset, shift, target, .. } = @encounter
  reach = F64(car.width.units + target.width.units) / 2.0
  side = if shift.to < offset { -1.0 } else { 1.0 }
  first = side * F64(offset.units)
  last = if shift.speed > 0 { side * F64(shift.to.units) } else { first }
  if first > reach or last < -reach { return none }

  (start, speed) = (F64(shift.start.units), F64(shift.speed.units))
  entry = if first < -reach { start + 100.0 * (-reach - first) / speed } else { 0.0 }
  exit = if last > reach { start + 100.0 * (reach - first) / speed } else { F64.infinity() }
  (entry, exit)
}

fn Motion.target_distance(self, time: F64) -> F64 {
  (speed, slowing) = (F64(@encounter.target_speed), @encounter.slowing)
  steady_time = min(time, F64(slowing.start))
  speed * steady_time
    + distance(speed, F64(slowing.deceleration), F64(slowing.final_speed), time - steady_time)
}

// How far a body goes in `time`, if it slows until it's down to `final_speed`.
fn distance(speed: F64, deceleration: F64, final_speed: F64, time: F64) -> F64 {
  if deceleration == 0.0 or speed <= final_speed { return speed * time }
  slowing_time = min(time, (speed - final_speed) / deceleration)
  (speed - deceleration * slowing_time / 2.0) * slowing_time + final_speed * (time - slowing_time)
}
