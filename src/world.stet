// Where the car and the target really are, and how they move in one tick.

import ./contact { Place, Zone, skin }
import ./encounter { Encounter }
import ./units { loss_per_tick, micrometers, micrometers_per_tick, ticks }

// Speeds are in micrometers per tick. `drift` is how far the target moved left in the last tick.
pub data World { place: Place, car_speed: Int, target_speed: Int, drift: Int }

pub fn World.new(encounter: Encounter) -> World {
  offset = micrometers(encounter.offset)
  World {
    place: Place { gap: micrometers(encounter.gap), offset },
    car_speed: micrometers_per_tick(encounter.car_speed),
    target_speed: micrometers_per_tick(encounter.target_speed),
    drift: sideways_move(encounter, offset, 0),  // A shift that starts at 0 is already under way.
  }
}

pub fn World.closing_speed(self) -> Int { @car_speed - @target_speed }

// Returns the world at the end of this tick, if the car's brakes take `braking` off its speed.
pub fn World.after(self, encounter: Encounter, tick: Int, braking: Int) -> World {
  claim result.target_speed >= micrometers_per_tick(encounter.final_speed())

  car_speed = max(@car_speed - braking, 0)
  slowing = encounter.slowing
  loss = if tick >= ticks(slowing.start) { loss_per_tick(slowing.deceleration) } else { 0 }
  target_speed = max(@target_speed - loss, micrometers_per_tick(encounter.final_speed()))

  // The mean of the first and last speeds is exact for steady braking. A half is rounded to the
  // side of less room.
  closed = (@closing_speed() + car_speed - target_speed).ceil_div(2)
  drift = sideways_move(encounter, @place.offset, tick)
  place = Place { gap: @place.gap - closed, offset: @place.offset + drift }
  World { place, car_speed, target_speed, drift }
}

// Whether the target will stay ahead, behind or over `margin` to one side for good, as long as the
// car keeps its speed.
pub fn World.is_harmless(self, encounter: Encounter, zone: Zone, margin: Int) -> Bool {
  final_speed = micrometers_per_tick(encounter.final_speed())
  final_offset = micrometers(encounter.final_offset())
  reach = zone.reach + margin

  stays_ahead = @place.gap > skin and @car_speed <= final_speed
  stays_behind = @place.gap < -zone.length - skin and @car_speed >= @target_speed
  stays_left = reach < @place.offset <= final_offset and @drift >= 0
  stays_right = final_offset <= @place.offset < -reach and @drift <= 0
  stays_ahead or stays_behind or stays_left or stays_right
}

// A harmless target isn't touched in the next tick, and is still harmless after it, so it never is.
pub proof fn harmless_for_good(
  world: World,
  next: World,
  encounter: Encounter,
  zone: Zone,
  tick: Int,
) {
  require world.target_speed >= micrometers_per_tick(encounter.final_speed())
  require world.is_harmless(encounter, zone, 0), next == world.after(encounter, tick, 0)

  claim not zone.is_touched(world.place, next.place)
  claim next.is_harmless(encounter, zone, 0)
}

fn sideways_move(encounter: Encounter, offset: Int, tick: Int) -> Int {
  if tick < ticks(encounter.shift.start) { return 0 }
  speed = micrometers_per_tick(encounter.shift.speed)
  (micrometers(encounter.shift.to) - offset).clamp(-speed, speed)
}
