// The vector version, which steps 16 encounters side by side, one in each lane.
//
// All lanes are at the same tick, so they share the sensor's schedule, and a delay is just an older
// row of a ring. A lane that has finished keeps stepping until the others have, and nothing reads
// it. Its numbers may overflow by then, as may those of a track that's been forgotten, which is why
// the arithmetic here wraps. The limits in units.stet and `max_gap` keep all the others in range.

import masks { Lane16 }
import cpu/simd512

import ./contact { Place, Zone, skin }
import ./encounter { Encounter }
import ./outcome { Impact, Outcome, Run, max_gap, not_run }
import ./plan { Plan, warning_level }
import ./rule { max_lookahead }
import ./units { Deceleration, MeasuredLength, MeasuredSpeed, Time }
import ./units { loss_per_tick, micrometers, micrometers_per_tick, ticks }

const width = 16

type Row = [i32; width]

const zeros: Row = [0; width]
const unset = 0x7fff_ffff

// What each lane's encounter fixes.
data Courses {
  length: Row = zeros,
  reach: Row = zeros,
  slowing_start: Row = zeros,
  slowing: Row = zeros,
  final_speed: Row = zeros,
  shift_start: Row = zeros,
  side_speed: Row = zeros,
  final_offset: Row = zeros,
  hidden_start: Row = zeros,
  hidden_end: Row = zeros,
  grip: Row = zeros,
}

data Worlds {
  gap: Row = zeros,
  offset: Row = zeros,
  car_speed: Row = zeros,
  target_speed: Row = zeros,
  drift: Row = zeros,
}

// In the sensor's ring, a lane that saw nothing has a negative gap.
data Readings {
  gap: Row = zeros,
  closing_speed: Row = zeros,
  offset: Row = zeros,
  drift: Row = zeros,
}

data Lanes {
  tick: Int = 0,
  now: Worlds = Worlds {},
  before: Worlds = Worlds {},
  track: Readings = Readings {},
  reading_count: Row = zeros,
  // The last ticks in which the track is remembered, and in which the stages stay on.
  remembered_until: Row = [-1; width],
  held_until: Row = [-1; width],
  level: Row = zeros,
  braking: Row = zeros,
  quiet_ticks: Row = zeros,
  warned_at: Row = [unset; width],
  braked_at: Row = [unset; width],
  peak_loss: Row = zeros,
  least_gap: Row = [unset; width],
}

// Both rings have a row for each tick, and a size that's a power of two.
type Rings { readings: List<Readings>, demands: List<Row> }

fn Rings.new(plan: Plan) -> Rings {
  Rings {
    readings: List.filled(1 << u64(plan.delay).bit_width(), Readings {}),
    demands: List.filled(1 << u64(plan.lag).bit_width(), zeros),
  }
}

// One core takes this many encounters at a time, which fit in its cache.
pub const job_size = 16 * width

// Returns a run for each encounter, in order, using all cores.
pub fn simulate_all(plan: Plan, encounters: [Encounter]) -> List<Run> {
  var runs = List.filled(encounters.size, not_run)
  runs.parallel_chunks(job_size, (start, edit job) => {
    job.copy_from(simulate_job(plan, encounters[start..start + job.size]))
  })

  runs
}

// The same, on one core.
pub fn simulate_job(plan: Plan, encounters: [Encounter]) -> List<Run> {
  var runs = List.filled(encounters.size, not_run), rings = Rings.new(plan)
  for at in 0..runs.size by width {
    end = min(at + width, runs.size)
    run_group(plan, edit rings, encounters[at..end], edit runs[at..end])
  }

  runs
}

fn run_group(plan: Plan, edit rings: Rings, encounters: [Encounter], edit runs: [Run]) {
  require encounters.size <= width, runs.size == encounters.size

  var courses = Courses {}, lanes = Lanes {}
  for k, encounter in encounters { load(edit courses, edit lanes, k, encounter, plan) }
  rings.demands.fill(zeros)

  var live = (u64(1) << encounters.size) - 1
  while live != 0 {
    var flagged = u64(step_until_flagged(edit lanes, edit rings, courses, plan, u16(live)))
    while flagged != 0 {
      k = masks.first_set_bit(flagged)
      flagged = masks.clear_first_set_bit(flagged)
      if lanes.outcome(courses, plan, k) is some(outcome) {
        runs[k] = lanes.run(outcome, k)
        live &= ~(u64(1) << k)
      }
    }
  }
}

fn load(edit courses: Courses, edit lanes: Lanes, k: Lane16, encounter: Encounter, plan: Plan) {
  zone = encounter.zone(plan.car)
  courses.length[k] = i32(zone.length)
  courses.reach[k] = i32(zone.reach)
  courses.slowing_start[k] = i32(ticks(encounter.slowing.start))
  courses.slowing[k] = i32(loss_per_tick(encounter.slowing.deceleration))
  courses.final_speed[k] = i32(micrometers_per_tick(encounter.final_speed()))
  courses.shift_start[k] = i32(ticks(encounter.shift.start))
  courses.side_speed[k] = i32(micrometers_per_tick(encounter.shift.speed))
  courses.final_offset[k] = i32(micrometers(encounter.final_offset()))
  courses.hidden_start[k] = i32(ticks(encounter.hidden.start))
  courses.hidden_end[k] = i32(ticks(encounter.hidden.start) + ticks(encounter.hidden.duration))
  courses.grip[k] = i32(loss_per_tick(encounter.grip))

  lanes.now.gap[k] = i32(micrometers(encounter.gap))
  lanes.now.offset[k] = i32(micrometers(encounter.offset))
  lanes.now.car_speed[k] = i32(micrometers_per_tick(encounter.car_speed))
  lanes.now.target_speed[k] = i32(micrometers_per_tick(encounter.target_speed))
  lanes.now.drift[k] = lanes.sideways_move(courses, 0, k)
  lanes.least_gap[k] = lanes.gap_in_path(courses, k)
}

// Steps until some live lane may have an outcome, and returns a bit for each such lane.
simd fn step_until_flagged(
  edit saved: Lanes,
  edit rings: Rings,
  courses: Courses,
  plan: Plan,
  live: u16,
) -> u16 {
  simd512.enable()

  var lanes = saved, flagged: u16 = 0  // A local copy can stay in registers.
  reading_mask = rings.readings.size - 1
  demand_mask = rings.demands.size - 1
  while flagged == 0 {
    tick = lanes.tick
    now = i32.wrap(tick)
    if plan.takes_reading[tick] {
      lanes.measure(edit rings.readings[tick & reading_mask], courses, plan, now)
    }

    taken_at = tick - plan.delay
    has_arrival = taken_at >= 0 and plan.takes_reading[taken_at]
    if plan.extrapolates { lanes.extrapolate() }
    if has_arrival {
      lanes.receive(rings.readings[taken_at & reading_mask], plan, now)
    }

    // Between readings, a rule that doesn't extrapolate would only find what it found before.
    if has_arrival or plan.extrapolates { lanes.assess(courses, plan, now) }

    for k in 0..width {
      lanes.level[k] = if now > lanes.held_until[k] { 0 } else { lanes.level[k] }
    }

    rings.demands[(tick + plan.lag) & demand_mask] = lanes.level
    lanes.brake(rings.demands[tick & demand_mask], courses, plan)
    lanes.move(courses, now)
    lanes.score(courses, plan)
    lanes.tick = tick + 1

    flagged = live & masks.bitmask_x16(k => {
      lanes.may_touch(courses, k)
        | lanes.is_stopped(courses, k)
        | lanes.is_clear(plan, k)
        | lanes.is_too_far(k)
    })

    if lanes.tick == plan.time_limit() { flagged = live }
  }

  saved = lanes
  flagged
}

inline fn magnitude(n: i32) -> i32 { max(n, 0 -% n) }

inline fn Lanes.measure(self, edit slot: Readings, courses: Courses, plan: Plan, tick: i32) {
  for k in 0..width {
    is_hidden = (courses.hidden_start[k] <= tick) & (tick < courses.hidden_end[k])
    slot.gap[k] = if is_hidden | (@now.gap[k] > plan.range) { -1 } else { @now.gap[k] }
  }

  for k in 0..width {
    slot.closing_speed[k] = @now.car_speed[k] -% @now.target_speed[k]
  }

  slot.offset = @now.offset
  slot.drift = @now.drift
}

inline fn Lanes.extrapolate(edit self) {
  for k in 0..width {
    @track.gap[k] = @track.gap[k] -% @track.closing_speed[k]
    @track.offset[k] = @track.offset[k] +% @track.drift[k]
  }
}

inline fn Lanes.receive(edit self, slot: Readings, plan: Plan, tick: i32) {
  age = if plan.extrapolates { i32.wrap(plan.delay) } else { 0 }
  for k in 0..width {
    is_seen = slot.gap[k] >= 0
    gap = slot.gap[k] -% slot.closing_speed[k] *% age
    offset = slot.offset[k] +% slot.drift[k] *% age
    @track.gap[k] = if is_seen { gap } else { @track.gap[k] }
    @track.offset[k] = if is_seen { offset } else { @track.offset[k] }
    @track.closing_speed[k] = if is_seen { slot.closing_speed[k] } else { @track.closing_speed[k] }
    @track.drift[k] = if is_seen { slot.drift[k] } else { @track.drift[k] }

    // A reading that comes just as the track would be forgotten still continues it.
    count = if @remembered_until[k] >= tick -% 1 { @reading_count[k] +% 1 } else { 1 }
    @reading_count[k] = if is_seen { count } else { @reading_count[k] }
    @remembered_until[k] = if is_seen { tick +% plan.memory } else { @remembered_until[k] }
  }
}

// The gap over the closing speed, rounded up, and at most `max_lookahead`. Vectors can't divide
// integers. The float quotient is off by under 0.001, so the answer is its nearest whole number or
// the next, and one exact product says which.
inline fn time_to_contact(gap: i32, closing_speed: i32) -> i32 {
  nearest = i32.wrap((F32(gap) / F32(closing_speed) + 0.5).to_int_clamped(0, max_lookahead))
  min(if nearest *% closing_speed < gap { nearest +% 1 } else { nearest }, max_lookahead)
}

inline fn Lanes.assess(edit self, courses: Courses, plan: Plan, tick: i32) {
  var threat_time = zeros
  for k in 0..width {
    is_closing = (tick <= @remembered_until[k])
      & (@reading_count[k] >= plan.confirmations)
      & (@track.closing_speed[k] > 0)
      & (@track.gap[k] >= 0 -% courses.length[k])
    time = time_to_contact(@track.gap[k], @track.closing_speed[k])
    path = courses.reach[k] +% plan.margin
    is_threat = is_closing & (magnitude(@track.offset[k] +% @track.drift[k] *% time) <= path)
    keeps_stages = is_threat | (is_closing & (magnitude(@track.offset[k]) <= path))
    threat_time[k] = if is_threat { time } else { unset }

    // This finding stands until the track is forgotten, unless a later one cuts it short.
    cut_short = min(@held_until[k], tick -% 1 +% plan.hold)
    @held_until[k] = if keeps_stages { @remembered_until[k] +% plan.hold } else { cut_short }
  }

  for trigger in plan.triggers {
    for k in 0..width {
      raised = max(@level[k], trigger.level)
      @level[k] = if threat_time[k] <= trigger.time_to_contact { raised } else { @level[k] }
    }
  }

  for k in 0..width {
    @warned_at[k] =
      min(@warned_at[k], if threat_time[k] <= plan.warning_time { tick } else { unset })
    @braked_at[k] = min(@braked_at[k], if @level[k] > warning_level { tick } else { unset })
  }
}

inline fn Lanes.brake(edit self, levels: Row, courses: Courses, plan: Plan) {
  for k in 0..width {
    wanted = min(levels[k] >> 1, courses.grip[k])
    @braking[k] = min(max(wanted, @braking[k] -% plan.jerk), @braking[k] +% plan.jerk)
  }
}

inline fn Lanes.sideways_move(self, courses: Courses, tick: i32, k: Lane16) -> i32 {
  speed = if tick >= courses.shift_start[k] { courses.side_speed[k] } else { 0 }
  min(max(courses.final_offset[k] -% @now.offset[k], 0 -% speed), speed)
}

inline fn Lanes.move(edit self, courses: Courses, tick: i32) {
  @before = @now
  for k in 0..width {
    loss = if tick >= courses.slowing_start[k] { courses.slowing[k] } else { 0 }
    car_speed = max(@now.car_speed[k] -% @braking[k], 0)
    target_speed = max(@now.target_speed[k] -% loss, courses.final_speed[k])
    twice_opened = (@now.target_speed[k] -% @now.car_speed[k]) +% (target_speed -% car_speed)
    drift = @sideways_move(courses, tick, k)
    @now.gap[k] = @now.gap[k] +% (twice_opened >> 1)
    @now.offset[k] = @now.offset[k] +% drift
    @now.car_speed[k] = car_speed
    @now.target_speed[k] = target_speed
    @now.drift[k] = drift
  }
}

inline fn Lanes.score(edit self, courses: Courses, plan: Plan) {
  for k in 0..width {
    @peak_loss[k] = max(@peak_loss[k], @before.car_speed[k] -% @now.car_speed[k])
    @least_gap[k] = min(@least_gap[k], @gap_in_path(courses, k))
    is_quiet = ((@level[k] | @braking[k]) == 0) & @is_harmless(courses, plan.margin, k)
    @quiet_ticks[k] = if is_quiet { @quiet_ticks[k] +% 1 } else { 0 }
  }
}

inline fn Lanes.gap_in_path(self, courses: Courses, k: Lane16) -> i32 {
  is_in_path = (@now.gap[k] >= 0) & (magnitude(@now.offset[k]) <= courses.reach[k])
  if is_in_path { @now.gap[k] } else { unset }
}

inline fn Lanes.is_harmless(self, courses: Courses, margin: i32, k: Lane16) -> Bool {
  stays_ahead = (@now.gap[k] > skin) & (@now.car_speed[k] <= courses.final_speed[k])
  stays_behind =
    (@now.gap[k] < -skin -% courses.length[k]) & (@now.car_speed[k] >= @now.target_speed[k])
  offset = @now.offset[k]
  to_go = courses.final_offset[k] -% offset
  reach = courses.reach[k] +% margin
  stays_left = (offset > reach) & (min(to_go, @now.drift[k]) >= 0)
  stays_right = (offset < 0 -% reach) & (max(to_go, @now.drift[k]) <= 0)
  stays_ahead | stays_behind | stays_left | stays_right
}

// Whether the box around the tick's whole move meets the zone. That's true of every contact, and
// of few other ticks, so the exact test is left to scalar code.
inline fn Lanes.may_touch(self, courses: Courses, k: Lane16) -> Bool {
  (min(@before.gap[k], @now.gap[k]) <= skin)
    & (max(@before.gap[k], @now.gap[k]) >= -skin -% courses.length[k])
    & (min(@before.offset[k], @now.offset[k]) <= courses.reach[k])
    & (max(@before.offset[k], @now.offset[k]) >= 0 -% courses.reach[k])
}

inline fn Lanes.is_stopped(self, courses: Courses, k: Lane16) -> Bool {
  (@now.car_speed[k] == 0) & @is_harmless(courses, 0, k)
}

inline fn Lanes.is_clear(self, plan: Plan, k: Lane16) -> Bool {
  @quiet_ticks[k] > plan.settling_ticks
}

inline fn Lanes.is_too_far(self, k: Lane16) -> Bool { magnitude(@now.gap[k]) > max_gap }

fn Worlds.place(self, k: Lane16) -> Place { Place { gap: @gap[k], offset: @offset[k] } }

fn Lanes.outcome(self, courses: Courses, plan: Plan, k: Lane16) -> Outcome? {
  zone = Zone { length: courses.length[k], reach: courses.reach[k] }
  if zone.is_touched(@before.place(k), @now.place(k)) {
    return :contact(Impact {
      car_speed: MeasuredSpeed.units(@before.car_speed[k]),
      closing_speed: MeasuredSpeed.units(@before.car_speed[k] - @before.target_speed[k]),
      side_speed: MeasuredSpeed.units(@now.drift[k]),
    })
  }

  if @is_stopped(courses, k) { return :stopped }
  if @is_clear(plan, k) { return :clear }
  if @tick == plan.time_limit() or @is_too_far(k) { :undecided } else { none }
}

fn Lanes.run(self, outcome: Outcome, k: Lane16) -> Run {
  Run {
    outcome,
    duration: Time.units(@tick),
    warned_at: if @warned_at[k] == unset { none } else { Time.units(@warned_at[k]) },
    braked_at: if @braked_at[k] == unset { none } else { Time.units(@braked_at[k]) },
    peak_deceleration: Deceleration.units(@peak_loss[k]),
    least_gap: if @least_gap[k] == unset { none } else { MeasuredLength.units(@least_gap[k]) },
  }
}
