// Why a lane starts on its encounter's Scene, and why a pass that it ends in is a true one.

part of lanes

// A scene as the lanes hold it, in which the target never moves to the right.
spec fn facing_left(scene: Scene) -> Scene {
  if scene.final_offset < scene.start.offset { scene.mirrored() } else { scene }
}

spec fn Lanes.histories_with(self, k: Lane16, scene: Scene) -> List<History> {
  opaque

  claim result.size == width
  claim result[k].scene == scene and result[k].brakings == []
  claim every other in 0..min(@histories.size, width) {
    other == k or result[other] == @histories[other]
  }

  fresh = History { scene, brakings: [] }
  var histories = List<History>()
  for at in 0..width {
    histories.push(if at == k { fresh } else { @histories.get(at) else fresh })
  }

  histories
}

// Whether all that the proofs read of a lane is as it was.
spec fn is_same_lane(was: Lanes, now: Lanes, k: Lane16) -> Bool {
  is_same_course(was.courses, now.courses, k)
    and now.state(k) == was.state(k)
    and now.gap_before[k] == was.gap_before[k]
    and now.wanted[k] == was.wanted[k]
    and now.braking[k] == was.braking[k]
    and now.clear_in[k] == was.clear_in[k]
    and now.peak_loss[k] == was.peak_loss[k]
    and (not was.has_never_braked(k) or now.has_never_braked(k))
    and (k >= was.histories.size or now.histories.get(k) == was.histories[k])
}

spec fn is_same_course(was: Courses, now: Courses, k: Lane16) -> Bool {
  now.length[k] == was.length[k]
    and now.reach[k] == was.reach[k]
    and now.slowing_start[k] == was.slowing_start[k]
    and now.slowing[k] == was.slowing[k]
    and now.final_speed[k] == was.final_speed[k]
    and now.shift_start[k] == was.shift_start[k]
    and now.side_speed[k] == was.side_speed[k]
    and now.final_offset[k] == was.final_offset[k]
    and now.slowing_end[k] == was.slowing_end[k]
    and now.shift_end[k] == was.shift_end[k]
    and now.reach_entry[k] == was.reach_entry[k]
}

// Whether a lane holds this scene, and has had no touch, unless in a tick that's been flagged.
spec fn Lanes.holds(self, k: Lane16, scene: Scene, is_flagged: Bool, plan: Plan) -> Bool {
  opaque
  @histories.get(k) is some(history)
    and history.scene == facing_left(scene)
    and if is_flagged { @has_ticked(k) } else { @is_running(k, plan) }
    and (not plan.triggers.is_empty() or @has_never_braked(k))
}

proof fn lane_starts(lanes: Lanes, k: Lane16, scene: Scene, plan: Plan) {
  spec held = facing_left(scene)

  require k < lanes.histories.size,
    lanes.histories[k].scene == held,
    lanes.histories[k].brakings == []
  require lanes.courses.describes(k, held), lanes.state(k) == held.start, lanes.has_sane_brakes(k)

  require lanes.has_never_braked(k)

  claim lanes.holds(k, scene, false, plan)
}

// Whether the outcome of a lane's last tick is no pass, or else is a true one.
spec fn Lanes.may_end_in(self, k: Lane16, outcome: Outcome) -> Bool {
  History { scene, brakings } = @histories.get(k) else return false
  outcome is :contact(_) | :undecided
    or (@is_on_track(k)
      and scene.is_safe(brakings, @peak_loss[k])
      and scene.is_never_hit(@state(k))
      and (outcome is :clear or @now.car_speed[k] == 0))
}

proof fn last_tick(lanes: Lanes, k: Lane16, zone: Zone, from: Place, to: Place) {
  require lanes.has_ticked(k)
  require zone.length == lanes.courses.length[k], zone.reach == lanes.courses.reach[k]
  require from.gap == lanes.gap_before[k], from.offset == lanes.now.offset[k] - lanes.now.drift[k]
  require to.gap == lanes.now.gap[k], to.offset == lanes.now.offset[k]

  spec scene = lanes.histories[k].scene
  spec brakings = lanes.histories[k].brakings

  claim zone.is_touched(from, to, lanes.courses.side_speed[k])
    or scene.is_safe(brakings, lanes.peak_loss[k])
  claim if lanes.is_clear(k) or lanes.is_stopped(k) { scene.is_never_hit(lanes.state(k)) }

  scenes.touch_is_found(
    scene,
    zone,
    scene.state_after(brakings[..brakings.size - 1]),
    lanes.state(k),
    from,
    to,
  )
  if lanes.is_clear(k) or lanes.is_stopped(k) {
    scenes.out_of_reach_for_good(scene, lanes.state(k))
  }
}

proof fn run_is_borne_out(lanes: Lanes, k: Lane16, scene: Scene, run: Run) {
  require lanes.may_end_in(k, run.outcome),
    lanes.histories[k].scene == facing_left(scene),
    scene.is_valid()
  require run.duration.units == lanes.tick[k], run.peak_deceleration.units == lanes.peak_loss[k]
  claim scene.bears_out(run)

  spec brakings = lanes.histories[k].brakings
  scenes.mirrored_drive(scene, brakings, lanes.peak_loss[k])
  scenes.mirrored_never_hit(scene, scene.state_after(brakings))
}
