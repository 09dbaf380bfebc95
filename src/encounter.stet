// One meeting between the car, which drives straight ahead, and one other road user, the target.

part proofs/encounter

import ./contact { Zone }
import ./scene as scenes { Scene, State }
import ./units { Deceleration, Dimension, Position, SideSpeed, Speed, Time, Window }
import ./units { micrometers, micrometers_per_tick, ticks }

// A rectangle that's lined up with the road: `length` is along it, and `width` is across it.
pub data Body { length: Dimension, width: Dimension }

pub const passenger_car = Body { length: 4.5, width: 1.8 }

// The target brakes from `start`, until it's down to `final_speed`.
pub data Slowing { start: Time = 0, deceleration: Deceleration = 0, final_speed: Speed = 0 }

// The target moves sideways from `start`, until its offset is `to`.
pub data Shift { start: Time = 0, speed: SideSpeed = 0, to: Position = 0 }

pub data Encounter {
  car_speed: Speed,
  // From the car's front to the target's rear, at the start. It's negative once they draw level.
  gap: Position,
  // From the car's center line to the target's, at the start. Left is positive.
  offset: Position = 0,
  target: Body = passenger_car,
  // Along the road, in the car's direction.
  target_speed: Speed = 0,
  slowing: Slowing = Slowing {},
  shift: Shift = Shift {},
  // When the sensor can't see the target, as if it were behind a parked van.
  hidden: Window = Window {},
  // The hardest braking that the road allows the car.
  grip: Deceleration = 20,
}

// The speed that the target ends up with. It's never slower than this.
internal fn Encounter.final_speed(self) -> Speed {
  if @slowing.deceleration > 0 { min(@slowing.final_speed, @target_speed) } else { @target_speed }
}

// The offset that the target ends up with.
internal fn Encounter.final_offset(self) -> Position {
  if @shift.speed > 0 { @shift.to } else { @offset }
}

internal fn Encounter.zone(self, car: Body) -> Zone {
  Zone {
    length: micrometers(car.length) + micrometers(@target.length),
    reach: (micrometers(car.width) + micrometers(@target.width)) / 2,
  }
}

// Whether the car's front is sure to reach the target if the car never brakes, given all the time
// that it needs. If this says no, the two may still touch.
internal fn Encounter.is_collision_course(self, car: Body) -> Bool {
  spec scene = Scene.of(self, car)
  claim if result { not scene.is_never_hit(scene.start) }

  fastest_closing = micrometers_per_tick(@car_speed) - micrometers_per_tick(@final_speed())
  if fastest_closing <= 0 or @gap <= 0 { return false }

  // The gap is gone in this tick, or later if the target has yet to slow. The offset only moves one
  // way, so it's level with the car between any two times when it is.
  tick = (micrometers(@gap) - 1) / fastest_closing
  is_steady = @final_speed() == @target_speed
  last_offset = if is_steady { @offset_at(tick + 1) } else { micrometers(@final_offset()) }
  proof collision_course_is_hit(scene, tick)
  @zone(car).spans(@offset_at(tick)) and @zone(car).spans(last_offset)
}

// In micrometers, as the tick begins.
inline fn Encounter.offset_at(self, tick: Int) -> Int {
  moved = micrometers_per_tick(@shift.speed) * max(tick - ticks(@shift.start), 0)
  micrometers(@offset) + (micrometers(@shift.to) - micrometers(@offset)).clamp(-moved, moved)
}
