// Why an encounter on a collision course ends in a touch, if the car never brakes.

part of encounter

spec fn fastest_closing(scene: Scene) -> Int { scene.start.car_speed - scene.final_speed }

// Whether the gap lasts until tick `first` at least, and the target is level with the car from then
// until it's gone.
spec fn is_heading_for_contact(scene: Scene, first: Int) -> Bool {
  is_steady = scene.final_speed == scene.start.target_speed
  last_offset = if is_steady { scene.offset_at(first + 1) } else { scene.final_offset }
  scene.is_valid()
    and fastest_closing(scene) > 0
    and first >= 0
    and fastest_closing(scene) * first < scene.start.gap <= fastest_closing(scene) * (first + 1)
    and -scene.reach <= scene.offset_at(first) <= scene.reach
    and -scene.reach <= last_offset <= scene.reach
}

// Every target has finished slowing by this tick.
const slowed_by = 1_360_000

// More ticks than the gap can last. It opens by at most 1 m a tick, and only while the target
// slows.
spec fn ticks_left(state: State) -> Int { state.gap + 2_000_000 * max(slowed_by - state.tick, 0) }

proof fn collision_course_is_hit(scene: Scene, first: Int) {
  claim if is_heading_for_contact(scene, first) { not scene.is_never_hit(scene.start) }

  if is_heading_for_contact(scene, first) {
    hit_from(scene, first, scene.start, ticks_left(scene.start))
  }
}

proof fn hit_from(scene: Scene, first: Int, state: State, count: Int) {
  spec least_gap = scene.start.gap - fastest_closing(scene) * state.tick

  require is_heading_for_contact(scene, first), scene.is_possible(state), scene.is_on_course(state)
  require state.car_speed == scene.start.car_speed, state.gap > 0, count >= ticks_left(state)
  require state.gap >= least_gap,
    state.gap == least_gap or scene.final_speed < scene.start.target_speed

  claim scene.is_hit_within(state, count)

  decreases count

  spec next = scene.next(state, 0)
  scenes.stays_on_course(scene, state, 0)
  if next.gap > 0 {
    hit_from(scene, first, next, count - 1)
  } else {
    crossing_touches(scene, state, next)
  }
}

proof fn crossing_touches(scene: Scene, from: State, to: State) {
  require scene.is_valid(), -10_000_000 <= to.gap <= 0, 0 < from.gap <= 10_000_000
  require -scene.reach <= from.offset <= scene.reach, -scene.reach <= to.offset <= scene.reach
  claim scene.touches(from, to)

  prove scene.overlaps_at(from, to, from.gap, from.gap - to.gap)
}
