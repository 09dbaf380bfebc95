// Facts about drives, which the proofs of both versions use.

part of scene

// The ranges that the types of an Encounter give.
pub spec fn Scene.is_valid(self) -> Bool {
  0 <= @length <= 100_000_000
    and 0 <= @reach <= 50_000_000
    and 0 <= @slowing_start <= 360_000
    and 0 <= @slowing <= 2000
    and 0 <= @final_speed <= @start.target_speed <= 1_000_000
    and (@slowing > 0 or @final_speed == @start.target_speed)
    and 0 <= @shift_start <= 360_000
    and 0 <= @side_speed <= 500_000
    and -500_000_000 <= @final_offset <= 500_000_000
    and (@side_speed > 0 or @final_offset == @start.offset)
    and @start.tick == 0
    and -500_000_000 <= @start.gap <= 500_000_000
    and -500_000_000 <= @start.offset <= 500_000_000
    and 0 <= @start.car_speed <= 1_000_000
    and @start.drift == @sideways_move(@start)
}

// What's true at every tick of every drive, short of exactly where the target is.
pub spec fn Scene.is_possible(self, state: State) -> Bool {
  state.tick >= 0
    and 0 <= state.car_speed <= @start.car_speed
    and @final_speed <= state.target_speed <= @start.target_speed
    and min(@start.offset, @final_offset) <= state.offset <= max(@start.offset, @final_offset)
    and -@side_speed <= state.drift <= @side_speed
    and (state.drift == 0
      or state.offset == @final_offset
      or (state.tick >= @shift_start
        and (state.drift == toward(@final_offset - state.offset + state.drift, @side_speed)
          or state.drift == @sideways_move(state))))
}

pub proof fn stays_possible(scene: Scene, state: State, braking: Int) {
  require scene.is_valid(), scene.is_possible(state), braking >= 0
  claim scene.is_possible(scene.next(state, braking))
}

// The target doesn't react to the car, so its offset and speed only depend on the tick.
pub spec fn Scene.offset_at(self, tick: Int) -> Int {
  @start.offset + toward(@final_offset - @start.offset, @side_speed * max(tick - @shift_start, 0))
}

pub spec fn Scene.target_speed_at(self, tick: Int) -> Int {
  max(@start.target_speed - @slowing * max(tick - @slowing_start, 0), @final_speed)
}

pub spec fn Scene.is_on_course(self, state: State) -> Bool {
  opaque
  state.offset == @offset_at(state.tick) and state.target_speed == @target_speed_at(state.tick)
}

pub proof fn stays_on_course(scene: Scene, state: State, braking: Int) {
  require scene.is_valid(), scene.is_on_course(state)
  claim scene.is_on_course(scene.next(state, braking))
}

pub proof fn starts_safely(scene: Scene, peak: Int) {
  claim scene.state_after([]) == scene.start and scene.is_safe([], peak)
}

// What one more tick does to a drive.
pub proof fn one_more_tick(scene: Scene, brakings: [Int], braking: Int, peak: Int) {
  spec state = scene.state_after(brakings)
  claim scene.state_after(brakings + [braking]) == scene.next(state, braking)
  claim scene.is_safe(brakings + [braking], peak)
    == (scene.is_safe(brakings, peak)
      and 0 <= braking <= peak
      and not scene.touches(state, scene.next(state, braking)))
}

proof fn only_the_ends_are_rounded(scene: Scene, brakings: [Int]) {
  spec end = scene.state_after(brakings)
  claim 2 * (scene.start.gap - end.gap) - scene.twice_closed_by(brakings)
    == end.closing_speed().floor_mod(2) - scene.start.closing_speed().floor_mod(2)

  if not brakings.is_empty() {
    only_the_ends_are_rounded(scene, brakings[..brakings.size - 1])
  }
}

pub proof fn safe_under_higher_peak(scene: Scene, brakings: [Int], peak: Int, higher: Int) {
  require scene.is_safe(brakings, peak), peak <= higher
  claim scene.is_safe(brakings, higher)
}

// Whether a move begins and ends beyond the same side of the zone.
pub spec fn Scene.is_wholly_outside(self, from: State, to: State) -> Bool {
  min(from.gap, to.gap) > skin
    or max(from.gap, to.gap) < -@length - skin
    or min(from.offset, to.offset) > @reach
    or max(from.offset, to.offset) < -@reach
}

pub proof fn outside_is_untouched(scene: Scene, from: State, to: State) {
  require scene.side_speed >= 0, scene.is_wholly_outside(from, to)
  claim not scene.touches(from, to)
}

proof fn bend_is_small(fall: Int, part: Int, whole: Int) {
  require -2000 <= fall <= 2000, 0 <= part <= whole
  claim -500 * whole * whole <= fall * (part * (whole - part)) <= 500 * whole * whole

  // The bend is greatest halfway through the tick.
  prove (whole - 2 * part) * (whole - 2 * part) >= 0
}

// The code's contact test misses no touch.
pub proof fn touch_is_found(
  scene: Scene,
  zone: Zone,
  from: State,
  to: State,
  first: Place,
  last: Place,
) {
  require scene.is_valid(), zone.length == scene.length, zone.reach == scene.reach
  require first.gap == from.gap,
    first.offset == from.offset,
    last.gap == to.gap,
    last.offset == to.offset
  claim if not zone.is_touched(first, last, scene.side_speed) { not scene.touches(from, to) }
}

// Whether the target will stay ahead, behind or to one side, as long as the car keeps its speed.
pub spec fn Scene.is_out_of_reach(self, state: State) -> Bool {
  (state.gap > skin and state.car_speed <= @final_speed)
    or (state.gap < -@length - skin and state.car_speed >= state.target_speed)
    or @reach < state.offset <= @final_offset
    or @final_offset <= state.offset < -@reach
}

pub proof fn out_of_reach_for_good(scene: Scene, state: State) {
  require scene.is_valid(), scene.is_possible(state), scene.is_out_of_reach(state)
  claim scene.is_never_hit(state)

  prove every count: Int { not scene.is_hit_within(state, count) } by {
    out_of_reach_for(scene, state, count)
  }
}

proof fn out_of_reach_for(scene: Scene, state: State, count: Int) {
  require scene.is_valid(), scene.is_possible(state), scene.is_out_of_reach(state)
  claim not scene.is_hit_within(state, count)
  decreases count

  if count > 0 { out_of_reach_for(scene, scene.next(state, 0), count - 1) }
}

pub proof fn borne_out_by(scene: Scene, brakings: [Int], run: Run) {
  require run.outcome is :contact(_) | :undecided or scene.is_pass_by(brakings, run)
  claim scene.bears_out(run)
}

// A pass in which the car never slowed shows that it had no need to.
pub proof fn unbraked_pass(scene: Scene, run: Run) {
  require scene.bears_out(run), run.outcome is :stopped | :clear, run.peak_deceleration == 0
  claim scene.is_never_hit(scene.start)

  prove every drive: Drive {
    if scene.is_pass_by(drive.brakings, run) { scene.is_never_hit(scene.start) }
  } by {
    never_hit_from_start(scene, drive.brakings)
  }
}

proof fn never_hit_from_start(scene: Scene, brakings: [Int]) {
  require scene.is_safe(brakings, 0), scene.is_never_hit(scene.state_after(brakings))
  claim scene.is_never_hit(scene.start)

  if not brakings.is_empty() {
    spec earlier = brakings[..brakings.size - 1]

    never_hit_from_start(scene, earlier)
  }
}

// The same, with left and right swapped.
pub spec fn State.mirrored(self) -> State { State { ..self, offset: -@offset, drift: -@drift } }

pub spec fn Scene.mirrored(self) -> Scene {
  Scene { ..self, final_offset: -@final_offset, start: @start.mirrored() }
}

proof fn mirrored_tick(scene: Scene, from: State, braking: Int) {
  spec to = scene.next(from, braking)

  require scene.side_speed >= 0

  claim scene.mirrored().next(from.mirrored(), braking) == to.mirrored()
  claim if scene.touches(from, to) { scene.mirrored().touches(from.mirrored(), to.mirrored()) }
}

pub proof fn mirrored_drive(scene: Scene, brakings: [Int], peak: Int) {
  require scene.side_speed >= 0
  claim scene.mirrored().state_after(brakings) == scene.state_after(brakings).mirrored()
  claim if scene.mirrored().is_safe(brakings, peak) { scene.is_safe(brakings, peak) }

  if brakings.last() is some(last) {
    spec earlier = brakings[..brakings.size - 1]
    mirrored_drive(scene, earlier, peak)
    mirrored_tick(scene, scene.state_after(earlier), last)
  }
}

proof fn mirrored_hit(scene: Scene, state: State, count: Int) {
  require scene.side_speed >= 0, scene.is_hit_within(state, count)
  claim scene.mirrored().is_hit_within(state.mirrored(), count)
  decreases count

  if not scene.touches(state, scene.next(state, 0)) {
    mirrored_hit(scene, scene.next(state, 0), count - 1)
  }
}

pub proof fn mirrored_never_hit(scene: Scene, state: State) {
  require scene.side_speed >= 0
  claim if scene.mirrored().is_never_hit(state.mirrored()) { scene.is_never_hit(state) }

  prove every count: Int {
    if scene.is_hit_within(state, count) { scene.mirrored().is_hit_within(state.mirrored(), count) }
  } by {
    mirrored_hit(scene, state, count)
  }
}
