// What really happens in an encounter, one tick after another, for claims to speak of. None of this
// is ever run. It calls none of the code that it judges, and its numbers have no limits.
//
// A drive is a list of brakings: how much speed the car loses in each tick. Lengths are in
// micrometers, and times in ticks.

part proofs/scene

import ./contact { Place, Zone, is_inside_at, skin }
import ./encounter { Body, Encounter }
import ./outcome { Run }

// The two bodies as `tick` begins. `drift` is how far the target moved left in the tick before.
pub spec data State {
  tick: Int,
  gap: Int,
  offset: Int,
  car_speed: Int,
  target_speed: Int,
  drift: Int,
}

pub spec fn State.closing_speed(self) -> Int { @car_speed - @target_speed }

// An encounter with a given car. `length` and `reach` are those of a Zone.
pub spec data Scene {
  length: Int,
  reach: Int,
  slowing_start: Int,
  slowing: Int,
  final_speed: Int,
  shift_start: Int,
  side_speed: Int,
  final_offset: Int,
  start: State,
}

pub spec fn Scene.of(encounter: Encounter, car: Body) -> Scene {
  opaque

  claim result.is_valid()

  Encounter { target, slowing, shift, .. } = encounter
  offset = encounter.offset.units * 10_000
  target_speed = encounter.target_speed.units * 100
  final_speed = min(slowing.final_speed.units * 100, target_speed)
  side_speed = shift.speed.units * 100
  final_offset = if side_speed > 0 { shift.to.units * 10_000 } else { offset }
  Scene {
    length: (car.length.units + target.length.units) * 10_000,
    reach: (car.width.units + target.width.units) * 5000,
    slowing_start: slowing.start.units,
    slowing: slowing.deceleration.units,
    final_speed: if slowing.deceleration > 0 { final_speed } else { target_speed },
    shift_start: shift.start.units,
    side_speed,
    final_offset,
    start: State {
      tick: 0,
      gap: encounter.gap.units * 10_000,
      offset,
      car_speed: encounter.car_speed.units * 100,
      target_speed,
      drift: if shift.start == 0 { toward(final_offset - offset, side_speed) } else { 0 },
    },
  }
}

// As much of a distance as a move of `most` covers.
pub spec fn toward(distance: Int, most: Int) -> Int { max(min(distance, most), -most) }

pub spec fn Scene.sideways_move(self, state: State) -> Int {
  if state.tick < @shift_start { 0 } else { toward(@final_offset - state.offset, @side_speed) }
}

// The gap that a tick closes, at the mean of its first and last closing speeds. A half that's
// rounded up as one tick ends is rounded down as the next begins.
pub spec fn closed_between(first: Int, last: Int) -> Int { first.floor_div(2) + last.ceil_div(2) }

// The state a tick later.
pub spec fn Scene.next(self, state: State, braking: Int) -> State {
  loss = if state.tick < @slowing_start { 0 } else { @slowing }
  car_speed = max(state.car_speed - braking, 0)
  target_speed = max(state.target_speed - loss, @final_speed)
  drift = @sideways_move(state)
  State {
    tick: state.tick + 1,
    gap: state.gap - closed_between(state.closing_speed(), car_speed - target_speed),
    offset: state.offset + drift,
    car_speed,
    target_speed,
    drift,
  }
}

pub spec fn Scene.state_after(self, brakings: [Int]) -> State {
  opaque

  claim result.tick == @start.tick + brakings.size

  last = brakings.last() else return @start
  @next(@state_after(brakings[..brakings.size - 1]), last)
}

// Twice the distance that a drive closes, with nothing rounded off.
pub spec fn Scene.twice_closed_by(self, brakings: [Int]) -> Int {
  if brakings.is_empty() { return 0 }
  earlier = brakings[..brakings.size - 1]
  @twice_closed_by(earlier)
    + @state_after(earlier).closing_speed()
    + @state_after(brakings).closing_speed()
}

// However long a drive is, its gap is off by at most half a micrometer.
pub proof fn rounding_never_adds_up(scene: Scene, brakings: [Int]) {
  spec closed = scene.start.gap - scene.state_after(brakings).gap
  claim (2 * closed - scene.twice_closed_by(brakings)).abs() <= 1

  only_the_ends_are_rounded(scene, brakings)
}

// The offset when `part / whole` of a tick has gone by, times `whole`. The target moves sideways at
// its full speed until it's there, which may be before the tick ends.
pub spec fn Scene.offset_during(self, from: State, to: State, part: Int, whole: Int) -> Int {
  from.offset * whole + toward((to.offset - from.offset) * whole, @side_speed * part)
}

// Whether the bodies overlap when `part / whole` of a tick has gone by.
pub spec fn Scene.overlaps_at(self, from: State, to: State, part: Int, whole: Int) -> Bool {
  gap = from.gap * whole + (to.gap - from.gap) * part
  offset = @offset_during(from, to, part, whole)
  0 <= part <= whole
    and whole > 0
    and (-@length - skin) * whole <= gap <= skin * whole
    and -@reach * whole <= offset <= @reach * whole
}

pub spec fn Scene.touches(self, from: State, to: State) -> Bool {
  opaque
  any part: Int, whole: Int { @overlaps_at(from, to, part, whole) }
}

// `skin` is enough. If the speeds change smoothly through a tick, the gap follows a curve. Wherever
// the bare bodies come within 251 micrometers on that curve, which leaves room for the rest of what
// the skin covers, the tick counts as a touch.
pub proof fn curve_hides_no_touch(scene: Scene, from: State, braking: Int, part: Int, whole: Int) {
  require scene.is_valid(), scene.is_possible(from), 0 <= braking <= 2000
  require 0 <= part <= whole <= Int.max_value(), whole > 0

  spec to = scene.next(from, braking)
  spec line = from.gap * whole + (to.gap - from.gap) * part
  spec bend = (from.closing_speed() - to.closing_speed()) * (part * (whole - part))
  spec offset = scene.offset_during(from, to, part, whole)

  // The gap on the curve is (line * whole - bend / 2) / whole^2.
  require -2 * (scene.length + 251) * whole * whole
    <= 2 * line * whole - bend
    <= 2 * 251 * whole * whole
  require -scene.reach * whole <= offset <= scene.reach * whole

  claim scene.touches(from, to)

  bend_is_small(from.closing_speed() - to.closing_speed(), part, whole)
}

// Whether no tick of a drive holds a touch, or brakes by more than `peak`.
pub spec fn Scene.is_safe(self, brakings: [Int], peak: Int) -> Bool {
  opaque
  last = brakings.last() else return true
  earlier = brakings[..brakings.size - 1]
  @is_safe(earlier, peak)
    and 0 <= last <= peak
    and not @touches(@state_after(earlier), @state_after(brakings))
}

// Whether the bodies touch in the next `count` ticks, if the car keeps its speed.
pub spec fn Scene.is_hit_within(self, state: State, count: Int) -> Bool {
  opaque

  decreases count

  if count <= 0 { return false }
  next = @next(state, 0)
  @touches(state, next) or @is_hit_within(next, count - 1)
}

pub spec fn Scene.is_never_hit(self, state: State) -> Bool {
  opaque
  every count: Int { not @is_hit_within(state, count) }
}

// Whether a run that passed is this drive. The bodies touch in none of its ticks, and never will if
// the car then keeps its speed.
pub spec fn Scene.is_pass_by(self, brakings: [Int], run: Run) -> Bool {
  end = @state_after(brakings)
  brakings.size == run.duration.units
    and @is_safe(brakings, run.peak_deceleration.units)
    and @is_never_hit(end)
    and (run.outcome is not :stopped or end.car_speed == 0)
}

pub spec data Drive { brakings: List<Int> }

// Whether a run is no pass, or else is a true one.
pub spec fn Scene.bears_out(self, run: Run) -> Bool {
  opaque
  run.outcome is :contact(_) | :undecided or any drive: Drive { @is_pass_by(drive.brakings, run) }
}
