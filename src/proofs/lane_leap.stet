// Why a leap ends where its ticks would, with no touch in any of them.

part of lanes

spec fn Lanes.has_pace(self, k: Lane16, pace: Pace, plan: Plan) -> Bool {
  (braking, wanted) = if @now.car_speed[k] > 0 { (@braking[k], @wanted[k]) } else { (0, 0) }
  pace.braking[k] == braking
    and pace.ramp[k] == plan.jerk * (wanted - braking).sign()
    and pace.target_loss[k] == @target_loss(k)
    and (not 0 <= pace.target_loss[k] <= 2000
      or (pace.least_fall[k] == min(braking, wanted) - pace.target_loss[k]
        and pace.most_fall[k] == max(braking, wanted) - pace.target_loss[k]))
}

spec fn Pace.braking_at(self, k: Lane16, t: Int) -> Int { @braking[k] + @ramp[k] * t }

// Where a lane's sums put it after `t` ticks of a leap.
spec fn Lanes.state_at(self, k: Lane16, t: Int, pace: Pace) -> State {
  target_speed = @now.target_speed[k] - pace.target_loss[k] * t
  State {
    tick: @tick[k] + t,
    gap: @now.gap[k] - @closing(k, pace).distance_in(t),
    offset: @now.offset[k] + @now.drift[k] * t,
    car_speed: target_speed + @closing(k, pace).speed_after(t),
    target_speed,
    drift: @now.drift[k],
  }
}

// Whether the target has kept its drift and its loss for `t` ticks, and hasn't come within reach.
spec fn Lanes.is_on_schedule_at(self, k: Lane16, t: Int, plan: Plan) -> Bool {
  opaque
  History { scene, .. } = @histories.get(k) else return false
  offset = @now.offset[k] + @now.drift[k] * t
  @tick[k] + t < plan.time_limit
    and scene.offset_at(@tick[k] + t) == offset
    and scene.target_speed_at(@tick[k] + t) == @now.target_speed[k] - @target_loss(k) * t
    and (@now.offset[k] >= -scene.reach or offset < -scene.reach)
}

// Whether `t` ticks from `tick` end by `end`, unless that's already past.
spec fn ends_by(tick: Int, t: Int, end: Int) -> Bool { end < tick or tick + t <= end }

proof fn keeps_schedule(lanes: Lanes, k: Lane16, t: Int, plan: Plan) {
  require lanes.is_running(k, plan), t > 0, lanes.tick[k] + t < plan.time_limit

  spec scene = lanes.histories[k].scene
  spec state = lanes.state(k)
  spec courses = lanes.courses

  require scene.final_speed == scene.start.target_speed
    or (ends_by(state.tick, t, courses.slowing_start[k])
      and ends_by(state.tick, t, courses.slowing_end[k]))
  require state.drift == scene.sideways_move(state)
  require scene.final_offset == scene.start.offset or ends_by(state.tick, t, courses.shift_start[k])
  require state.drift == 0 or ends_by(state.tick, t, courses.shift_end[k])
  require state.drift == 0
    or state.offset >= -scene.reach
    or ends_by(state.tick, t, courses.reach_entry[k])

  claim lanes.is_on_schedule_at(k, t, plan)

  keeps_loss(scene, state.tick, lanes.target_loss(k), t)
  keeps_drift(scene, state.tick, state.drift, t)
}

// The next two leave the lanes out, so that they're quick to prove in an importer's release too.
proof fn keeps_loss(scene: Scene, tick: Int, loss: Int, t: Int) {
  spec speed = scene.target_speed_at(tick)
  spec to_lose = scene.start.target_speed - scene.final_speed
  spec begun = tick - scene.slowing_start

  require scene.is_valid(), t > 0
  require loss == if begun >= 0 and speed > scene.final_speed { scene.slowing } else { 0 }
  require to_lose == 0 or (ends_by(begun, t, 0) and ends_by(begun, t, to_lose / scene.slowing))

  claim scene.target_speed_at(tick + t) == speed - loss * t
}

proof fn keeps_drift(scene: Scene, tick: Int, drift: Int, t: Int) {
  spec offset = scene.offset_at(tick)
  spec to_go = scene.final_offset - scene.start.offset
  spec to_reach = -scene.reach - 1 - scene.start.offset
  spec begun = tick - scene.shift_start

  require scene.is_valid(), t > 0, to_go >= 0
  require drift == if begun >= 0 { min(scene.final_offset - offset, scene.side_speed) } else { 0 }
  require to_go == 0 or ends_by(begun, t, 0)
  require drift == 0 or ends_by(begun, t, to_go / scene.side_speed)
  require drift == 0 or offset >= -scene.reach or ends_by(begun, t, to_reach / scene.side_speed)

  claim scene.offset_at(tick + t) == offset + drift * t
  claim offset >= -scene.reach or offset + drift * t < -scene.reach
}

// Whether a gap is in bounds, and is ahead of the zone or behind it if the lane's is.
spec fn Lanes.is_on_same_side(self, k: Lane16, gap: Int) -> Bool {
  rear = -@courses.length[k] - skin
  -max_gap <= gap <= max_gap
    and (gap > skin) == (@now.gap[k] > skin)
    and (gap < rear) == (@now.gap[k] < rear)
}

// Whether the brakes are in range after `t` ticks, the car hasn't stopped, and the gap has crossed
// no edge.
spec fn Lanes.is_steady_at(self, k: Lane16, t: Int, pace: Pace) -> Bool {
  opaque
  state = @state_at(k, t, pace)
  0 <= pace.braking_at(k, t) < 1 << demand_bits
    and state.car_speed >= 0
    and @is_on_same_side(k, state.gap)
    and is_i32(@closing(k, pace).distance_in(t))
}

spec fn Pace.twice_rounding(self, k: Lane16) -> Int {
  if @least_fall[k] == 0 and @most_fall[k] == 0 { 0 } else { 1 }
}

// How far a closing speed can take the gap, if each tick's fall is from `least` to `most`.
proof fn closing_bounds(closing: Closing, least: Int, most: Int, t: Int) {
  spec rounding = if least == 0 and most == 0 { 0 } else { 1 }

  require t >= 0, least <= closing.fall <= most, least <= closing.fall + closing.ramp * t <= most

  claim closing.speed - most * t <= closing.speed_after(t) <= closing.speed - least * t
  claim 2 * closing.distance_in(t) >= (2 * closing.speed - rounding - most * t) * t
  claim if closing.speed >= 0 and closing.speed >= most * t { closing.distance_in(t) >= 0 }
  claim 2 * closing.distance_in(t) <= (2 * closing.speed + rounding - least * t) * t
  claim if closing.speed <= 0 and closing.speed <= least * t { closing.distance_in(t) <= 0 }

  decreases t

  if t > 0 { closing_bounds(closing, least, most, t - 1) }
}

proof fn stays_steady(lanes: Lanes, k: Lane16, t: Int, pace: Pace, room: Int, plan: Plan) {
  spec closing = lanes.closing(k, pace)
  spec least = pace.least_fall[k]
  spec most = pace.most_fall[k]
  spec twice_rate = 2 * closing.speed.abs() + pace.twice_rounding(k)

  require lanes.is_running(k, plan),
    lanes.has_pace(k, pace, plan),
    t > 0,
    0 <= room <= i32.max_value()
  require least == most or plan.jerk * t <= most - least
  require (most + pace.target_loss[k]) * t <= lanes.now.car_speed[k]
  require if closing.speed > 0 {
    most * t <= closing.speed
      and (twice_rate - least * t) * t <= 2 * room + 1
      and lanes.is_on_same_side(k, lanes.now.gap[k] - room)
  } else {
    closing.speed <= least * t
      and (twice_rate + most * t) * t <= 2 * room + 1
      and lanes.is_on_same_side(k, lanes.now.gap[k] + room)
  }

  claim lanes.is_steady_at(k, t, pace)

  closing_bounds(closing, least, most, t)
}

// The drive so far, and `t` ticks of a leap.
spec fn Pace.brakings_after(self, k: Lane16, brakings: [Int], t: Int) -> [Int] {
  opaque

  decreases t

  if t <= 0 { brakings } else { @brakings_after(k, brakings, t - 1) + [@braking_at(k, t)] }
}

spec fn Lanes.histories_after_leap(self, pace: Pace, length: Vector) -> List<History> {
  opaque

  claim result.size == min(@histories.size, width)
  claim every k in 0..result.size {
    result[k].scene == @histories[k].scene
      and result[k].brakings == pace.brakings_after(k, @histories[k].brakings, length[k])
  }

  var histories = List<History>()
  for k in 0..min(@histories.size, width) {
    History { scene, brakings } = @histories[k]
    histories.push(History { scene, brakings: pace.brakings_after(k, brakings, length[k]) })
  }

  histories
}

spec fn Lanes.is_free_for(self, k: Lane16, n: Int, pace: Pace, plan: Plan) -> Bool {
  opaque
  every t in 1..=n { @is_on_schedule_at(k, t, plan) and @is_steady_at(k, t, pace) }
}

// The first `t` ticks of a leap are a safe drive to where its sums put it.
proof fn leap_is_safe(lanes: Lanes, k: Lane16, t: Int, pace: Pace, peak: Int, plan: Plan) {
  require lanes.can_leap(k, plan), lanes.has_pace(k, pace, plan), t >= 0
  require every i in 1..=t {
    lanes.is_on_schedule_at(k, i, plan) and lanes.is_steady_at(k, i, pace)
  }

  require peak >= max(lanes.peak_loss[k], pace.braking[k]), peak >= pace.braking_at(k, t)

  spec scene = lanes.histories[k].scene
  spec brakings = pace.brakings_after(k, lanes.histories[k].brakings, t)
  spec state = lanes.state_at(k, t, pace)

  claim scene.state_after(brakings) == state and scene.is_safe(brakings, peak)
  claim scene.is_possible(state) and scene.is_on_course(state)

  decreases t

  if t == 0 {
    scenes.safe_under_higher_peak(scene, brakings, lanes.peak_loss[k], peak)
  } else {
    spec previous = lanes.state_at(k, t - 1, pace)
    leap_is_safe(lanes, k, t - 1, pace, peak, plan)
    leap_tick(lanes, k, t, pace, plan)
  }
}

proof fn leap_tick(lanes: Lanes, k: Lane16, t: Int, pace: Pace, plan: Plan) {
  require lanes.can_leap(k, plan), pace.target_loss[k] == lanes.target_loss(k), t > 0

  spec scene = lanes.histories[k].scene
  spec previous = lanes.state_at(k, t - 1, pace)
  spec state = lanes.state_at(k, t, pace)
  spec braking = pace.braking_at(k, t)

  require scene.is_possible(previous), scene.is_on_course(previous)
  require lanes.is_on_schedule_at(k, t, plan), lanes.is_steady_at(k, t, pace)
  require t == 1 or lanes.is_steady_at(k, t - 1, pace)

  claim braking >= 0 and state == scene.next(previous, braking)
  claim scene.is_possible(state) and scene.is_on_course(state)
  claim not scene.touches(previous, state)

  scenes.stays_on_course(scene, previous, braking)
  scenes.outside_is_untouched(scene, previous, state)
}

// What `advance` does to a lane, if its results are in range.
spec fn has_advanced(was: Lanes, now: Lanes, k: Lane16, n: Int, pace: Pace) -> Bool {
  state = was.state_at(k, n, pace)
  is_in_range = was.closing(k, pace).fits_after(n)
    and 0 <= pace.braking_at(k, n) < 1 << demand_bits
    and is_i32(state.tick)
    and is_i32(state.gap)
    and is_i32(state.offset)
    and is_i32(state.car_speed)
    and is_i32(state.target_speed)
  now.clear_in[k] >= was.clear_in[k]
    and now.peak_loss[k] == max(was.peak_loss[k], now.braking[k])
    and (not is_in_range or (now.state(k) == state and now.braking[k] == pace.braking_at(k, n)))
}

spec fn has_leapt(was: Lanes, now: Lanes, k: Lane16, n: Int, pace: Pace) -> Bool {
  k < was.histories.size
    and k < now.histories.size
    and has_advanced(was, now, k, n, pace)
    and now.courses == was.courses
    and now.wanted == was.wanted
    and now.gap_before == was.gap_before
    and now.histories[k].scene == was.histories[k].scene
    and now.histories[k].brakings == pace.brakings_after(k, was.histories[k].brakings, n)
}

proof fn whole_leap(was: Lanes, now: Lanes, k: Lane16, n: Int, pace: Pace, plan: Plan) {
  require was.can_leap(k, plan),
    was.has_pace(k, pace, plan),
    n >= 0,
    has_leapt(was, now, k, n, pace)
  require was.is_free_for(k, n, pace, plan)

  claim now.is_running(k, plan)

  leap_is_safe(was, k, n, pace, max(was.peak_loss[k], pace.braking_at(k, n)), plan)
  prove n == 0 or (was.is_on_schedule_at(k, n, plan) and was.is_steady_at(k, n, pace))
}

proof fn no_leap(was: Lanes, now: Lanes, k: Lane16, pace: Pace, plan: Plan) {
  require was.has_ticked(k), was.has_pace(k, pace, plan), has_leapt(was, now, k, 0, pace)
  claim now.has_ticked(k) and now.histories[k] == was.histories[k]

  spec history = was.histories[k]
  if history.scene.is_safe(history.brakings, was.peak_loss[k]) {
    scenes.safe_under_higher_peak(
      history.scene,
      history.brakings,
      was.peak_loss[k],
      now.peak_loss[k],
    )
  }
}
