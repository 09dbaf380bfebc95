// Why the plain version's full ticks and its cruises follow the encounter's Scene.

part of plain

spec fn state_of(world: World, tick: Int) -> State {
  State {
    tick,
    gap: world.place.gap,
    offset: world.place.offset,
    car_speed: world.car_speed,
    target_speed: world.target_speed,
    drift: world.drift,
  }
}

spec fn describes(scene: Scene, course: Course, zone: Zone) -> Bool {
  scene.is_valid()
    and (scene.length, scene.reach) == (zone.length, zone.reach)
    and scene.slowing_start == course.slowing_start
    and scene.slowing == course.slowing
    and scene.final_speed == course.final_speed
    and scene.shift_start == course.shift_start
    and scene.side_speed == course.side_speed
    and scene.final_offset == course.final_offset
}

proof fn full_tick(
  scene: Scene,
  course: Course,
  zone: Zone,
  before: World,
  after: World,
  tick: Tick,
  braking: Loss,
) {
  spec from = state_of(before, tick)
  spec to = state_of(after, tick + 1)

  require describes(scene, course, zone), scene.is_possible(from)
  require after == before.after(course, tick, braking)

  claim to == scene.next(from, before.car_speed - after.car_speed) and scene.is_possible(to)
  claim if not zone.is_touched(before.place, after.place, course.side_speed) {
    not scene.touches(from, to)
  }

  claim if scene.is_out_of_reach(to) { scene.is_never_hit(to) }

  if scene.is_out_of_reach(to) { scenes.out_of_reach_for_good(scene, to) }
}

// Up to `longest` ticks from `begun`. In each the car loses `braking` and the target `loss`, and
// the gap ends up from `low` to `high`.
spec data Cruise { begun: State, braking: Int, loss: Int, longest: Int, low: Int, high: Int }

// The state after `count` of them, given the gap.
spec fn Cruise.state(self, count: Int, gap: Int) -> State {
  State {
    tick: @begun.tick + count,
    gap,
    offset: @begun.offset + @begun.drift * count,
    car_speed: @begun.car_speed - @braking * count,
    target_speed: @begun.target_speed - @loss * count,
    drift: @begun.drift,
  }
}

// Whether the target keeps its drift for `count` ticks, and loses `loss` in each.
spec fn keeps_course(scene: Scene, state: State, loss: Int, count: Int) -> Bool {
  to_go = scene.final_offset - state.offset
  keeps_loss = if loss == 0 {
    state.target_speed == scene.final_speed or state.tick + count <= scene.slowing_start
  } else {
    loss == scene.slowing
      and state.tick >= scene.slowing_start
      and state.target_speed - loss * count >= scene.final_speed
  }

  keeps_drift = if state.drift == 0 {
    to_go == 0 or state.tick + count <= scene.shift_start
  } else {
    state.drift == scene.sideways_move(state) and state.drift.abs() * count <= to_go.abs()
  }

  count == 0 or (keeps_loss and keeps_drift)
}

spec fn stays_beside(scene: Scene, state: State, count: Int) -> Bool {
  last = state.offset + state.drift * count
  min(state.offset, last) > scene.reach or max(state.offset, last) < -scene.reach
}

spec fn is_steady(scene: Scene, cruise: Cruise) -> Bool {
  Cruise { begun, braking, loss, longest, low, high } = cruise
  scene.is_valid()
    and braking >= 0
    and longest >= 0
    and (longest == 0 or braking * longest <= begun.car_speed)
    and keeps_course(scene, begun, loss, longest)
    and (min(begun.gap, low) > skin
      or max(begun.gap, high) < -scene.length - skin
      or stays_beside(scene, begun, longest))
}

proof fn cruise_tick(scene: Scene, cruise: Cruise, count: Int, gap: Int, next_gap: Int) {
  spec from = cruise.state(count, gap)
  spec to = cruise.state(count + 1, next_gap)

  require is_steady(scene, cruise), 0 <= count < cruise.longest, scene.is_possible(from)
  require gap == cruise.begun.gap or cruise.low <= gap <= cruise.high
  require cruise.low <= next_gap <= cruise.high
  require next_gap == gap - scenes.closed_between(from.closing_speed(), to.closing_speed())

  claim to == scene.next(from, cruise.braking) and scene.is_possible(to)
  claim not scene.touches(from, to)

  scenes.outside_is_untouched(scene, from, to)
}
