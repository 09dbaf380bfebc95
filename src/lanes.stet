// The vector version, which steps 16 encounters side by side, one in each lane.
//
// A step runs one whole tick, and then leaps over the ticks after it in which nothing can happen.
//
// Each lane has its own clock, and takes the next encounter as soon as it has finished one. A lane
// that has none left keeps stepping beside the others, and nothing reads it. Its numbers may
// overflow by then, as may those of a track that's been forgotten, which is why the arithmetic in a
// step wraps. The limits in units.stet and `max_gap` keep all the others in range.

part lane_leap, lane_tick
part proofs/lane_leap, proofs/lane_tick, proofs/lanes, proofs/leap_estimates, proofs/leap_sums

import masks { Lane16 }
import cpu/simd
import cpu/simd512

import ./contact { Place, Zone, skin, starting_drift }
import ./encounter { Encounter }
import ./outcome { Impact, Outcome, Run, blank_run, max_gap }
import ./plan { Plan, warning_level }
import ./rule { max_lookahead }
import ./scene as scenes { Scene, State }
import ./timing { Timing }
import ./units { Deceleration, MeasuredLength, MeasuredSpeed, Span, Time }
import ./units { loss_per_tick, micrometers, micrometers_per_tick, ticks }
import ./world { Course, World }

const width = 16

// A number for each lane.
type Vector = [i32; width]

const zeros: Vector = [0; width]
const unset = 0x7fff_ffff

// What each lane's encounter fixes. One whose target moves to the right is mirrored, so that
// offsets never fall.
data Courses {
  length: Vector = zeros,
  reach: Vector = zeros,
  slowing_start: Vector = zeros,
  slowing: Vector = zeros,
  final_speed: Vector = zeros,
  shift_start: Vector = zeros,
  side_speed: Vector = zeros,
  final_offset: Vector = zeros,
  hidden_start: Vector = zeros,
  hidden_end: Vector = zeros,
  grip: Vector = zeros,
  // The first ticks in which the target slows, or moves sideways, at less than its full rate.
  slowing_end: Vector = zeros,
  shift_end: Vector = zeros,
  // The ticks in which the target would move into and out of the car's reach, and the rule's path,
  // if it never stopped moving sideways.
  reach_entry: Vector = zeros,
  reach_exit: Vector = zeros,
  path_entry: Vector = zeros,
  path_exit: Vector = zeros,
}

data Worlds {
  gap: Vector = zeros,
  offset: Vector = zeros,
  car_speed: Vector = zeros,
  target_speed: Vector = zeros,
  drift: Vector = zeros,
}

// The latest reading, as the rule sees it in the lane's last tick.
data Tracks {
  gap: Vector = zeros,
  closing_speed: Vector = zeros,
  offset: Vector = zeros,
  drift: Vector = zeros,
  reading_count: Vector = zeros,
  remembered_until: Vector = zeros,
}

// The rule runs ahead of the world by the sensor's delay. It's given a reading in the tick that
// takes it, and whatever it decides is dated that delay later. So no readings have to be queued,
// and only the few changes of its demand.
type Lanes {
  courses: Courses = Courses {},
  tick: Vector = zeros,
  now: Worlds = Worlds {},
  // As the last tick began.
  gap_before: Vector = zeros,
  car_speed_before: Vector = zeros,
  closing_speed_before: Vector = zeros,
  // The next tick in which a reading is due.
  next_reading: Vector = zeros,
  // The lane's own dropout, which is only read if the plan varies the timing.
  extra_dropout_start: Vector = zeros,
  extra_dropout_end: Vector = zeros,
  track: Tracks = Tracks {},
  level: Vector = zeros,
  // The last tick in which the stages stay on.
  held_until: Vector = zeros,
  // The changes of demand that haven't reached the brakes yet, soonest first, and then `unset`.
  next_demand: Vector = [unset; width],
  later_demands: List<Vector> = [],
  // What the brakes are heading for, and the speed that they took off in the last tick.
  wanted: Vector = zeros,
  braking: Vector = zeros,
  // The run is clear at the end of this tick, if every tick until then is quiet.
  clear_in: Vector = zeros,
  warned_at: Vector = zeros,
  braked_at: Vector = zeros,
  peak_loss: Vector = zeros,
  least_gap: Vector = zeros,
  histories: ProofOnly<List<History>> = proof_only([]),
}

// A lane's encounter, mirrored as the lane holds it, and the speed that the car has lost in each
// tick so far, including those that were leapt over.
spec data History { scene: Scene, brakings: List<Int> }

// Whether a lane holds the state that its car's braking really leads to.
spec fn Lanes.is_on_track(self, k: Lane16) -> Bool {
  History { scene, brakings } = @histories.get(k) else return false
  @state(k) == scene.state_after(brakings) and @can_move(k, scene) and scene.is_on_course(@state(k))
}

// Whether a lane has had no touch so far, and may take another step.
spec fn Lanes.is_running(self, k: Lane16, plan: Plan) -> Bool {
  History { scene, brakings } = @histories.get(k) else return false
  @is_on_track(k)
    and scene.is_safe(brakings, @peak_loss[k])
    and @tick[k] < plan.time_limit
    and -max_gap <= @now.gap[k] <= max_gap
}

// Whether a lane has just run a full tick, and had no touch before that one.
spec fn Lanes.has_ticked(self, k: Lane16) -> Bool {
  History { scene, brakings } = @histories.get(k) else return false
  if brakings.is_empty() { return false }
  previous = scene.state_after(brakings[..brakings.size - 1])
  @is_on_track(k)
    and (scene.is_safe(brakings, @peak_loss[k]) or scene.touches(previous, @state(k)))
    and previous.gap == @gap_before[k]
    and previous.offset == @now.offset[k] - @now.drift[k]
    and (@tick[k] <= @clear_in[k] or scene.is_out_of_reach(@state(k)))
}

// How many of `count` encounters a core should take at a time. A larger job leaves fewer lanes idle
// as it ends, but there have to be enough jobs to go around.
pub fn job_size(count: Size) -> Size { (count / 24).clamp(8 * width, 128 * width) }

// Returns a run for each encounter, in order, using all cores.
pub fn simulate_all(plan: Plan, encounters: [Encounter]) -> List<Run> {
  // A pass has no touch at any instant, and none is to come.
  claim result.size == encounters.size
  claim every at, run in result { Scene.of(encounters[at], plan.car).bears_out(run) }

  var runs = List.filled(encounters.size, blank_run)
  runs.parallel_chunks(job_size(runs.size), (start, edit job) => {
    run_job(plan, encounters[start..start + job.size], edit job)
  })

  runs
}

fn run_job(plan: Plan, encounters: [Encounter], edit runs: [Run]) {
  require runs.size == encounters.size
  proved require every at, run in runs { Scene.of(encounters[at], plan.car).bears_out(run) }
  claim every at, run in runs { Scene.of(encounters[at], plan.car).bears_out(run) }

  var pool = Pool.new(plan, encounters.size, proof_only(encounters))
  while pool.next_run(at => encounters[at]) is some((at, run)) { runs[at] = run }
}

// Returns an encounter's run at each timing, in order, on one core.
pub fn simulate_timings(plan: Plan, encounter: Encounter, timings: [Timing]) -> List<Run> {
  require plan.varies_timing
  claim result.size == timings.size
  claim every run in result { Scene.of(encounter, plan.car).bears_out(run) }

  var runs = List.filled(timings.size, blank_run)
  var pool = Pool.new(plan, timings.size, proof_only(timings.map(_ => encounter)))
  while pool.next_run(_ => encounter, timings) is some((at, run)) { runs[at] = run }
  runs
}

// The lanes of one core, as they work through a list of encounters. Each mask has a bit for each
// lane.
pub type Pool {
  lanes: Lanes = Lanes {},
  pub readonly plan: read Plan,
  // The caller keeps the list, in whatever form suits it. Only its size is needed here.
  pub readonly encounters: ProofOnly<List<Encounter>>,
  count: Size,
  started_count: Size = 0,
  // The position of each lane's encounter in that list, and its handedness.
  labels: [Int; width] = [0; width],
  sides: Vector = zeros,
  live: u16 = 0,
  // The live lanes that may have an outcome, and haven't been looked at since the last step.
  flagged: u16 = 0,
}
  claim @count == @encounters.size
  // No lane takes another step after a touch until its outcome has been looked at.
  claim every k in 0..width { @is_sound(k) }

spec fn Pool.is_sound(self, k: Lane16) -> Bool {
  if not has_bit(@live, k) { return not has_bit(@flagged, k) }
  encounter = @encounters.get(@labels[k]) else return false
  @lanes.holds(k, Scene.of(encounter, @plan.car), has_bit(@flagged, k), @plan)
}

pub fn Pool.new(plan: Plan, count: Size, encounters: ProofOnly<List<Encounter>>) -> Pool {
  proved require count == encounters.size

  Pool { plan, encounters, count }
}

// Fills the free lanes, and returns the position and the run of the next encounter to end, or none
// once they all have. If the plan varies the timing, `timings` has one for each encounter.
pub inline fn Pool.next_run(
  edit self,
  encounter_at: pure fn(Int) -> Encounter,
  timings: [Timing] = [],
) -> (Int, Run)? {
  proved require every at, encounter in @encounters { encounter_at(at) == encounter }
  claim if result is some((at, run)) {
    @encounters.get(at) is some(encounter) and Scene.of(encounter, @plan.car).bears_out(run)
  }

  claim if result is some((_, run)) and @plan.triggers.is_empty() { run.peak_deceleration == 0 }

  while @started_count < @count and @has_room() {
    at = @started_count
    @start(at, encounter_at(at), timings.get(at))
    @started_count += 1
  }

  @finish_one()
}

inline fn Pool.has_room(self) -> Bool { @live != u16.max_value() }

fn Pool.start(edit self, label: Int, encounter: Encounter, timing: Timing?) {
  require @has_room() and (timing is not none) == @plan.varies_timing
  proved require @encounters.get(label) == encounter

  k: Lane16 = masks.first_set_bit(~@live)
  @live |= u16(1) << k
  @labels[k] = label
  @sides[k] = i32(handedness(encounter))
  @lanes.load(k, encounter, timing, @plan)
  prove every j in 0..width {
    if has_bit(old @live, j) { @is_sound(j) }
  }
}

// Steps until some encounter has an outcome, and returns its label and its run. Returns none if no
// lane has an encounter.
inline fn Pool.finish_one(edit self) -> (Int, Run)? {
  claim if result is some((label, run)) {
    @encounters.get(label) is some(encounter) and Scene.of(encounter, @plan.car).bears_out(run)
  }

  claim if result is some((_, run)) and @plan.triggers.is_empty() { run.peak_deceleration == 0 }

  while @live != 0 {
    invariant every j in 0..width { @is_sound(j) }

    while @flagged == 0 { @flagged = @live & @lanes.step(@plan) }

    k: Lane16 = masks.first_set_bit(@flagged)
    spec flagged = @flagged
    prove has_bit(@flagged, k) and @is_sound(k)
    spec scene = Scene.of(@encounters[@labels[k]], @plan.car)
    @flagged &= ~(u16(1) << k)
    prove every j in 0..width { has_bit(@flagged, j) == (j != k and has_bit(flagged, j)) }
    outcome = @lanes.outcome(k, @sides[k], @plan) else continue
    @live &= ~(u16(1) << k)
    run = @lanes.run(k, outcome, @plan)
    proof run_is_borne_out(@lanes, k, scene, run)
    return (@labels[k], run)
  }

  none
}

// Returns a bit for each lane that may now have an outcome.
simd fn Lanes.step(edit self, plan: Plan) -> u16 {
  claim every k in 0..width {
    every scene: Scene {
      if (old self).holds(k, scene, false, plan) { @holds(k, scene, has_bit(result, k), plan) }
    }
  }

  simd512.enable()
  simd.enable_gathers()

  var findings = Findings {}
  @run_tick(edit findings, plan)
  @leap(findings, plan)
  masks.bitmask_x16(k => findings.may_end[k] != 0)
}

// 1 if the lanes hold the encounter as it is, and -1 if they mirror it.
fn handedness(encounter: Encounter) -> Int {
  if encounter.final_offset() < encounter.offset { -1 } else { 1 }
}

// Stands for the tick of something that isn't still to come.
const past = -1

fn Courses.load(edit self, k: Lane16, encounter: Encounter, plan: Plan) {
  claim @describes(k, facing_left(Scene.of(encounter, plan.car)))
  claim every other in 0..width { other == k or is_same_course(old self, self, other) }

  zone = encounter.zone(plan.car)
  @length[k] = i32(zone.length)
  @reach[k] = i32(zone.reach)
  @grip[k] = i32(loss_per_tick(encounter.grip))

  hidden = encounter.hidden
  @hidden_start[k] = if hidden.duration > 0 { i32(ticks(hidden.start)) } else { past }
  @hidden_end[k] = @hidden_start[k] + i32(ticks(hidden.duration))

  @slowing[k] = i32(loss_per_tick(encounter.slowing.deceleration))
  @final_speed[k] = i32(micrometers_per_tick(encounter.final_speed()))
  to_lose = i32(micrometers_per_tick(encounter.target_speed)) - @final_speed[k]
  if to_lose > 0 {
    @slowing_start[k] = i32(ticks(encounter.slowing.start))
    @slowing_end[k] = @slowing_start[k] + to_lose / @slowing[k]
  } else {
    (@slowing_start[k], @slowing_end[k]) = (past, past)
  }

  offset = i32(handedness(encounter) * micrometers(encounter.offset))
  @final_offset[k] = i32(handedness(encounter) * micrometers(encounter.final_offset()))
  @side_speed[k] = i32(micrometers_per_tick(encounter.shift.speed))
  if @final_offset[k] > offset {
    @shift_start[k] = i32(ticks(encounter.shift.start))
    path = @reach[k] + plan.margin
    @shift_end[k] = @tick_beyond(k, @final_offset[k] - offset)
    @reach_entry[k] = @tick_beyond(k, -@reach[k] - 1 - offset)
    @reach_exit[k] = @tick_beyond(k, @reach[k] - offset)
    @path_entry[k] = @tick_beyond(k, -path - 1 - offset)
    @path_exit[k] = @tick_beyond(k, path - offset)
  } else {
    @shift_start[k] = past  // The other ticks are only read while the target moves sideways.
  }
}

// The tick that takes the target more than `distance` to the side of where it began.
fn Courses.tick_beyond(self, k: Lane16, distance: i32) -> i32 {
  if distance < 0 { past } else { @shift_start[k] + distance / @side_speed[k] }
}

fn Lanes.load(edit self, k: Lane16, encounter: Encounter, timing: Timing?, plan: Plan) {
  claim @holds(k, Scene.of(encounter, plan.car), false, plan)
  claim every other in 0..width { other == k or is_same_lane(old self, self, other) }

  @courses.load(k, encounter, plan)
  @tick[k] = 0
  @now.gap[k] = i32(micrometers(encounter.gap))
  @now.offset[k] = i32(handedness(encounter) * micrometers(encounter.offset))
  @now.car_speed[k] = i32(micrometers_per_tick(encounter.car_speed))
  @now.target_speed[k] = i32(micrometers_per_tick(encounter.target_speed))
  @now.drift[k] = @sideways_move(k)

  @next_reading[k] = plan.first_reading
  if timing is some(own) { @load_timing(k, own, plan) }
  @track.reading_count[k] = 0
  @track.remembered_until[k] = -1
  @level[k] = 0
  @next_demand[k] = unset
  for edit demands in @later_demands { demands[k] = unset }
  @wanted[k] = 0
  @braking[k] = 0
  @clear_in[k] = plan.settling_ticks
  @warned_at[k] = unset
  @braked_at[k] = unset
  @peak_loss[k] = 0
  @least_gap[k] = @gap_in_path(k)
  @histories = proof_only(@histories_with(k, facing_left(Scene.of(encounter, plan.car))))
  proof lane_starts(self, k, Scene.of(encounter, plan.car), plan)
}

inline fn Lanes.load_timing(edit self, k: Lane16, timing: Timing, plan: Plan) {
  @next_reading[k] = i32(plan.schedule.with_phase(timing.phase).next_due(0))
  lost = timing.extra_dropout?.span() else Span { start: past, end: past }
  (@extra_dropout_start[k], @extra_dropout_end[k]) = (i32(lost.start), i32(lost.end))
}

inline fn Lanes.outcome(self, k: Lane16, side: i32, plan: Plan) -> Outcome? {
  proved require @has_ticked(k)
  claim if result is some(outcome) { @may_end_in(k, outcome) } else { @is_running(k, plan) }

  zone = Zone { length: @courses.length[k], reach: @courses.reach[k] }
  before = Place { gap: @gap_before[k], offset: @now.offset[k] - @now.drift[k] }
  after = Place { gap: @now.gap[k], offset: @now.offset[k] }
  proof last_tick(self, k, zone, before, after)
  side_speed = @courses.side_speed[k]
  if zone.is_touched(before, after, side_speed) {
    return :contact(Impact {
      car_speed: MeasuredSpeed.units(@car_speed_before[k]),
      closing_speed: MeasuredSpeed.units(@closing_speed_before[k]),
      side_speed: MeasuredSpeed.units(starting_drift(side * @now.drift[k], side_speed)),
    })
  }

  if @is_stopped(k) { return :stopped }
  if @is_clear(k) { return :clear }
  if @is_out_of_bounds(k, plan) { :undecided } else { none }
}

inline fn Lanes.run(self, k: Lane16, outcome: Outcome, plan: Plan) -> Run {
  // If the target has been ahead and in the path already, a pass has had its least gap.
  least_gap: Int? = if @least_gap[k] != unset {
    @least_gap[k]
  } else if outcome is :stopped | :clear {
    @gap_on_entry(k, plan)
  } else {
    none
  }

  // The rule runs ahead, so what it decided last may be dated after the run's end.
  duration = @tick[k]
  Run {
    outcome,
    duration: Time.units(duration),
    warned_at: if @warned_at[k] < duration { Time.units(@warned_at[k]) } else { none },
    braked_at: if @braked_at[k] < duration { Time.units(@braked_at[k]) } else { none },
    peak_deceleration: Deceleration.units(@peak_loss[k]),
    least_gap: least_gap.map(gap => MeasuredLength.units(gap)),
  }
}

// The lane may be mirrored, and needn't be turned back. The car's path is the same on both sides,
// and the answer is a gap along the road.
inline fn Lanes.gap_on_entry(self, k: Lane16, plan: Plan) -> Int? {
  // A target that never slows or never shifts has `past` for that start, which isn't a Tick. It's
  // at its final speed or offset already, so 0 does as well as any.
  course = Course {
    slowing_start: max(@courses.slowing_start[k], 0),
    slowing: @courses.slowing[k],
    final_speed: @courses.final_speed[k],
    shift_start: max(@courses.shift_start[k], 0),
    side_speed: @courses.side_speed[k],
    final_offset: @courses.final_offset[k],
  }

  world = World {
    place: Place { gap: @now.gap[k], offset: @now.offset[k] },
    car_speed: @now.car_speed[k],
    target_speed: @now.target_speed[k],
    drift: @now.drift[k],
  }

  zone = Zone { length: @courses.length[k], reach: @courses.reach[k] }
  world.gap_on_entry(course, zone, @tick[k], plan.time_limit)
}
