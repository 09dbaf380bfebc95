// Where the car and the target really are, and how they move in one tick.

import ./contact { Coordinate, Extent, Place, Zone, skin }
import ./encounter { Encounter }
import ./outcome { max_gap }
import ./units {
  Loss, Move, Tick, loss_per_tick, micrometers, micrometers_per_tick, never_tick, ticks,
}

// What an encounter has the target do, in ticks and micrometers.
pub data Course {
  slowing_start: Tick,
  slowing: Loss,
  final_speed: Move where it >= 0,
  shift_start: Tick,
  side_speed: Move where it >= 0,
  final_offset: Coordinate,
}

pub fn Course.new(encounter: Encounter) -> Course {
  Course {
    slowing_start: ticks(encounter.slowing.start),
    slowing: loss_per_tick(encounter.slowing.deceleration),
    final_speed: micrometers_per_tick(encounter.final_speed()),
    shift_start: ticks(encounter.shift.start),
    side_speed: micrometers_per_tick(encounter.shift.speed),
    final_offset: micrometers(encounter.final_offset()),
  }
}

// `drift` is how far the target moved left in the last tick.
pub data World {
  place: Place,
  car_speed: Move where it >= 0,
  target_speed: Move where it >= 0,
  drift: Move,
}

pub fn World.new(encounter: Encounter) -> World {
  offset = micrometers(encounter.offset)
  World {
    place: Place { gap: micrometers(encounter.gap), offset },
    car_speed: micrometers_per_tick(encounter.car_speed),
    target_speed: micrometers_per_tick(encounter.target_speed),
    // A shift that starts at 0 is already under way.
    drift: Course.new(encounter).sideways_move(offset, 0),
  }
}

pub inline fn World.closing_speed(self) -> Int { @car_speed - @target_speed }

// Returns the world at the end of this tick, if the car's brakes take `braking` off its speed.
pub inline fn World.after(self, course: Course, tick: Int, braking: Loss) -> World {
  claim result.target_speed >= course.final_speed

  car_speed = max(@car_speed - braking, 0)
  target_speed = max(@target_speed - course.loss(@target_speed, tick), course.final_speed)

  closed = closed_between(@closing_speed(), car_speed - target_speed)
  drift = course.sideways_move(@place.offset, tick)
  place = Place { gap: @place.gap - closed, offset: @place.offset + drift }
  World { place, car_speed, target_speed, drift }
}

// The gap that a tick closes, given its first and last closing speeds. Their mean is exact for
// steady braking. A half that's rounded up as one tick ends is rounded down as the next begins, so
// the errors never add up.
pub inline fn closed_between(first: Int, last: Int) -> Int { (first >> 1) + ((last + 1) >> 1) }

// Whether the target will stay ahead, behind or over `margin` to one side for good, as long as the
// car keeps its speed.
pub inline fn World.is_harmless(self, course: Course, zone: Zone, margin: Extent) -> Bool {
  reach = zone.reach + margin
  stays_ahead = @place.gap > skin and @car_speed <= course.final_speed
  stays_behind = @place.gap < -zone.length - skin and @car_speed >= @target_speed
  stays_left = reach < @place.offset <= course.final_offset and @drift >= 0
  stays_right = course.final_offset <= @place.offset < -reach and @drift <= 0
  stays_ahead or stays_behind or stays_left or stays_right
}

// A harmless target isn't touched in the next tick, and is still harmless after it, so it never is.
pub proof fn harmless_for_good(world: World, next: World, course: Course, zone: Zone, tick: Int) {
  require world.target_speed >= course.final_speed >= 0
  require world.is_harmless(course, zone, 0), next == world.after(course, tick, 0)

  claim not zone.is_touched(world.place, next.place, course.side_speed)
  claim next.is_harmless(course, zone, 0)
}

// The gap at which a harmless target will enter the car's path, if the car keeps its speed and the
// run would last that long. One that's ahead never gets nearer, so no later gap is less.
pub inline fn World.gap_on_entry(
  self,
  course: Course,
  zone: Zone,
  tick: Int,
  time_limit: Int,
) -> Int? {
  if @place.gap < 0 { return none }
  count = try course.ticks_to_enter(zone, @place.offset, tick)
  if tick + count > time_limit or @gap_after(course, tick, count - 1) > max_gap { return none }
  @gap_after(course, tick, count)
}

// The gap after `count` ticks of `after`, with no braking.
fn World.gap_after(self, course: Course, tick: Int, count: Int) -> Int {
  to_lose = @target_speed - course.final_speed
  if to_lose == 0 { return @place.gap - @closing_speed() * count }

  slowed_ticks = max(count - max(course.slowing_start - tick, 0), 0)
  full_ticks = min(slowed_ticks, to_lose / course.slowing)
  last_speed = @closing_speed() + min(course.slowing * slowed_ticks, to_lose)
  sum_of_speeds = @closing_speed() * count
    + course.slowing * full_ticks * (full_ticks + 1) / 2
    + to_lose * (slowed_ticks - full_ticks)

  // That's the sum of the closing speeds as each tick ends. The first and the last each count half.
  @place.gap - (sum_of_speeds + (@closing_speed() >> 1) - (last_speed >> 1))
}

// In how many ticks a target that's beside the car's path will first end one in it.
inline fn Course.ticks_to_enter(self, zone: Zone, offset: Coordinate, tick: Int) -> Int? {
  side = (@final_offset - offset).sign()
  (from, to) = (side * offset, side * @final_offset)
  if from >= -zone.reach or to < -zone.reach { return none }

  moves = (-zone.reach - from).ceil_div(@side_speed)
  is_skipped = min(from + @side_speed * moves, to) > zone.reach
  if is_skipped { none } else { max(@shift_start - tick, 0) + moves }
}

// The speed that the target loses in this tick, unless that's more than it has to lose.
pub inline fn Course.loss(self, target_speed: Move, tick: Int) -> Loss {
  if target_speed > @final_speed and tick >= @slowing_start { @slowing } else { 0 }
}

// For how many ticks the target keeps its drift, and loses the same speed in each.
pub inline fn Course.steady_ticks(self, world: World, tick: Tick) -> Int {
  var count: Int = never_tick
  if world.target_speed > @final_speed {
    count = if tick < @slowing_start {
      @slowing_start - tick
    } else {
      (world.target_speed - @final_speed) / @slowing
    }
  }

  to_go = (@final_offset - world.place.offset).abs()
  if world.drift != 0 { return min(count, to_go / world.drift.abs()) }
  if to_go == 0 { count } else { min(count, max(@shift_start - tick, 0)) }
}

inline fn Course.sideways_move(self, offset: Coordinate, tick: Int) -> Move {
  if offset == @final_offset or tick < @shift_start { return 0 }
  (@final_offset - offset).clamp(-@side_speed, @side_speed)
}
