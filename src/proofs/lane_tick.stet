// Why a lane's full tick follows its Scene.

part of lanes

spec fn Lanes.state(self, k: Lane16) -> State {
  State {
    tick: @tick[k],
    gap: @now.gap[k],
    offset: @now.offset[k],
    car_speed: @now.car_speed[k],
    target_speed: @now.target_speed[k],
    drift: @now.drift[k],
  }
}

// Whether a lane's course is the scene's. This leaves out what only the rule reads.
spec fn Courses.describes(self, k: Lane16, scene: Scene) -> Bool {
  to_lose = scene.start.target_speed - scene.final_speed
  to_go = scene.final_offset - scene.start.offset
  to_reach = -scene.reach - 1 - scene.start.offset
  scene.is_valid()
    and to_go >= 0
    and @length[k] == scene.length
    and @reach[k] == scene.reach
    and @slowing[k] == scene.slowing
    and @final_speed[k] == scene.final_speed
    and @side_speed[k] == scene.side_speed
    and @final_offset[k] == scene.final_offset
    and (to_lose == 0
      or (@slowing_start[k] == scene.slowing_start
        and @slowing_end[k] == scene.slowing_start + to_lose / scene.slowing))
    and (to_go == 0
      or (@shift_start[k] == scene.shift_start
        and @shift_end[k] == scene.shift_start + to_go / scene.side_speed
        and (to_reach < 0 or @reach_entry[k] == scene.shift_start + to_reach / scene.side_speed)))
}

spec fn Lanes.has_sane_brakes(self, k: Lane16) -> Bool {
  0 <= @wanted[k] < 1 << demand_bits and 0 <= @braking[k] < 1 << demand_bits
}

spec fn Lanes.has_idle_brakes(self, k: Lane16) -> Bool {
  @wanted[k] == 0
    and @braking[k] == 0
    and @next_demand[k] == unset
    and every demands in @later_demands { demands[k] == unset }
}

spec fn Lanes.has_never_braked(self, k: Lane16) -> Bool {
  @level[k] == 0 and @has_idle_brakes(k) and @peak_loss[k] == 0
}

spec fn Lanes.can_move(self, k: Lane16, scene: Scene) -> Bool {
  @courses.describes(k, scene)
    and scene.is_possible(@state(k))
    and @now.drift[k] >= 0
    and @has_sane_brakes(k)
}

spec fn Lanes.histories_after_tick(self) -> List<History> {
  opaque

  claim result.size == min(@histories.size, width)
  claim every k in 0..result.size {
    result[k].scene == @histories[k].scene
      and result[k].brakings == @histories[k].brakings + [@car_speed_before[k] - @now.car_speed[k]]
  }

  range_list(0, min(@histories.size, width)).map(k => History {
    scene: @histories[k].scene,
    brakings: @histories[k].brakings
      + [(@car_speed_before.get(k) else 0) - (@now.car_speed.get(k) else 0)],
  })
}

// What a leap needs of a lane that its tick didn't flag.
spec fn Lanes.can_leap(self, k: Lane16, plan: Plan) -> Bool {
  gap = @now.gap[k]
  is_level = -@courses.length[k] - skin <= gap <= skin
  @is_running(k, plan)
    and (@now.car_speed[k] == 0 or @braking[k] <= @peak_loss[k])
    and (not is_level or @now.offset[k] > @courses.reach[k] or @now.offset[k] < -@courses.reach[k])
}

proof fn full_tick(was: Lanes, now: Lanes, k: Lane16, is_flagged: Bool, plan: Plan) {
  require k < was.histories.size, k < now.histories.size

  spec scene = was.histories[k].scene
  spec brakings = was.histories[k].brakings
  spec lost = was.now.car_speed[k] - now.now.car_speed[k]

  require was.is_running(k, plan), now.courses == was.courses, now.has_sane_brakes(k)
  require now.histories[k].scene == scene, now.histories[k].brakings == brakings + [lost]
  require now.state(k) == scene.next(was.state(k), now.braking[k]),
    now.gap_before[k] == was.now.gap[k]
  require now.peak_loss[k] == max(was.peak_loss[k], lost)
  require is_flagged or not (now.may_touch(k) or now.is_out_of_bounds(k, plan))
  require not now.is_clear(k) or now.is_harmless(k, plan.margin)

  claim now.has_ticked(k)
  claim is_flagged or now.can_leap(k, plan)

  scenes.safe_under_higher_peak(scene, brakings, was.peak_loss[k], now.peak_loss[k])
  if not is_flagged {
    scenes.outside_is_untouched(scene, was.state(k), now.state(k))
  }
}
