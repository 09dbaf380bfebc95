// Takes each lane over the ticks in which nothing can happen, to exactly the state that running
// them would give.
//
// In a leap the target's motion is steady, the braking is steady or changes at the full jerk, and
// the command stays as it is. The target stays on its side of every edge: those of the zone, the
// rule's path and the sensor's range. So no leap holds a contact, or any other outcome.
//
// Each `ticks_…` function says for how many ticks one of those is sure to hold. It may say too few,
// which only costs another step, but never too many.

part of lanes

// More ticks than any run has.
const forever = 1 << 20

// How the car and the target slow during a leap, in micrometers per tick per tick.
data Pace {
  // What the brakes took off in the last tick, and what each further tick adds to that.
  braking: Vector = zeros,
  ramp: Vector = zeros,
  target_loss: Vector = zeros,
  // The least and most that the closing speed falls in a tick.
  least_fall: Vector = zeros,
  most_fall: Vector = zeros,
}

inline fn Lanes.leap(edit self, findings: Findings, plan: Plan) {
  // A leap ends exactly where its ticks would, and none of them holds a touch.
  claim every k in 0..width {
    if (old self).can_leap(k, plan) and findings.may_end[k] == 0 {
      @is_running(k, plan) and @histories[k].scene == (old @histories)[k].scene
    }
  }

  // A lane that may have an outcome stays where it is.
  claim every k in 0..width {
    if (old self).has_ticked(k) and findings.may_end[k] != 0 {
      @has_ticked(k) and @histories[k] == (old @histories)[k]
    }
  }

  claim every k in 0..width {
    if (old self).has_never_braked(k) { @has_never_braked(k) }
  }

  pace = @pace(plan)
  var is_seen = zeros
  for k in 0..width {
    is_seen[k] = bit((findings.is_watched[k] != 0) & @is_in_range(k, plan))
  }

  length = @leap_length(findings, is_seen, pace, plan)
  @catch_up_track(length, is_seen, pace, plan)
  @advance(length, findings, pace, plan)
  @histories = proof_only((old self).histories_after_leap(pace, length))
  prove every k in 0..width {
    if (old self).can_leap(k, plan) { @is_running(k, plan) }
  } by {
    whole_leap(old self, self, k, length[k], pace, plan)
  }

  prove every k in 0..width {
    if (old self).has_ticked(k) and length[k] == 0 {
      @has_ticked(k) and @histories[k] == (old @histories)[k]
    }
  } by {
    no_leap(old self, self, k, pace, plan)
  }
}

inline fn Lanes.pace(self, plan: Plan) -> Pace {
  claim every k in 0..width {
    if @has_sane_brakes(k) { @has_pace(k, result, plan) }
  }

  var pace = Pace {}
  for k in 0..width {
    // The brakes of a car at rest make no difference.
    is_moving = @now.car_speed[k] > 0
    braking = if is_moving { @braking[k] } else { 0 }
    wanted = if is_moving { @wanted[k] } else { 0 }
    loss = @target_loss(k)
    pace.braking[k] = braking
    pace.ramp[k] = if wanted > braking {
      plan.jerk
    } else if wanted < braking {
      0 -% plan.jerk
    } else {
      0
    }

    pace.target_loss[k] = loss
    pace.least_fall[k] = min(braking, wanted) -% loss
    pace.most_fall[k] = max(braking, wanted) -% loss
  }

  pace
}

// How many ticks each lane can leap over.
inline fn Lanes.leap_length(
  self,
  findings: Findings,
  is_seen: Vector,
  pace: Pace,
  plan: Plan,
) -> Vector {
  claim every k in 0..width {
    result[k] >= 0 and (findings.may_end[k] == 0 or result[k] == 0)
  }

  claim every k in 0..width {
    if @is_running(k, plan) and @has_pace(k, pace, plan) { @is_free_for(k, result[k], pace, plan) }
  }

  var length = zeros
  for k in 0..width {
    steady = min(@ticks_on_schedule(k, findings, plan), @ticks_of_steady_motion(k, pace, plan))
    length[k] = if findings.may_end[k] != 0 { 0 } else { steady }
  }

  old_track = @ticks_with_same_track(findings, plan)
  new_readings = @ticks_of_idle_readings(findings, pace, plan)
  for k in 0..width {
    to_reading = @next_reading[k] -% @tick[k]
    is_replaced = (is_seen[k] != 0) & (to_reading <= old_track[k])
    same_view = if @is_in_range(k, plan) {
      findings.watch_changes_at[k] -% @tick[k]
    } else {
      forever
    }

    idle = min(same_view, if is_seen[k] != 0 { new_readings[k] } else { forever })
    until_news =
      to_reading +% plan.period *% readings_within(min(idle, forever) -% to_reading, plan)
    length[k] =
      max(min(length[k], min(until_news, if is_replaced { forever } else { old_track[k] })), 0)
  }

  length
}

// Vectors can't divide integers, so the estimates below use floats. This is far more than their
// rounding errors add up to, and each estimate gives it away.
const float_slack: F32 = 1.0 / 65_536.0

inline fn whole_ticks(time: F32) -> i32 { i32.wrap(time.to_int_clamped(0, forever)) }

// For how many ticks `room` lasts, if each takes at most `rate` of it.
inline fn time_within(room: i32, rate: i32) -> F32 {
  claim not result.is_nan()
  claim if room >= 0 { whole_ticks(result) * rate <= room }

  if rate > 0 { F32(room) / F32(rate) * (1.0 - float_slack) } else { F32(forever) }
}

// The same, if the rate starts at `rate` and falls by `fall` in each tick.
inline fn time_within_curve(room: i32, rate: F32, fall: i32) -> F32 {
  claim every twice_rate: Int, t: Int {
    if is_curve(room, twice_rate, rate, fall) and 0 <= t <= whole_ticks(result) {
      not result.is_nan() and (twice_rate - fall * t) * t <= 2 * room + 1
    }
  } by {
    curve_stays_within(room, twice_rate, rate, fall, t)
  }

  // What's used is a whole number, so half more is safe. It keeps 0 / 0 out of the formula.
  twice_room = 2.0 * F32(room) + 1.0
  twice_mean_rate = rate + (rate * rate * (1.0 + float_slack) - F32(fall) * twice_room).sqrt()

  // The root isn't a number if the rate turns around before the room is used up.
  if twice_mean_rate > 0.0 {
    twice_room / twice_mean_rate * (1.0 - float_slack)
  } else {
    F32(forever)
  }
}

inline fn sooner(a: F32, b: F32) -> F32 {
  claim if not a.is_nan() and not b.is_nan() {
    not result.is_nan() and whole_ticks(result) <= min(whole_ticks(a), whole_ticks(b))
  }

  if a < b { a } else { b }
}

// The smaller of two distances, without any that's negative.
inline fn nearer(a: i32, b: i32) -> i32 { i32.wrap(min(u32.wrap(a), u32.wrap(b))) }

// How many readings are due in this many ticks, if one is due in the first. The half keeps the
// quotient away from whole numbers, so it's exact up to `forever`.
inline fn readings_within(tick_count: i32, plan: Plan) -> i32 {
  whole_ticks((F32(tick_count +% plan.period) - 0.5) * plan.readings_per_tick)
}

// Until the next thing whose tick is already known.
inline fn Lanes.ticks_on_schedule(self, k: Lane16, findings: Findings, plan: Plan) -> i32 {
  claim if @is_running(k, plan) {
    every t in 1..=result { @is_on_schedule_at(k, t, plan) }
  }

  tick = @tick[k]
  fixed = nearer(
    nearer(@courses.slowing_start[k] -% tick, @courses.slowing_end[k] -% tick),
    nearer(@courses.shift_start[k] -% tick, plan.time_limit -% 1 -% tick),
  )

  sideways = nearer(
    nearer(@courses.reach_entry[k] -% tick, @courses.reach_exit[k] -% tick),
    nearer(@courses.path_exit[k] -% tick, @courses.shift_end[k] -% tick),
  )

  // A reading shows the last tick's drift, so that has to be the leap's too.
  drift = @now.drift[k]
  course = if drift != @sideways_move(k) {
    0
  } else if drift > 0 {
    nearer(fixed, sideways)
  } else {
    fixed
  }

  prove if @is_running(k, plan) {
    every t in 1..=course { @is_on_schedule_at(k, t, plan) }
  } by {
    prove every t in 1..=course { @is_on_schedule_at(k, t, plan) } by {
      keeps_schedule(self, k, t, plan)
    }
  }

  is_quiet = (findings.is_calm[k] != 0) & (not @is_commanding(k, plan))
  is_letting_go = (@level[k] != 0) & (findings.keeps_stages[k] == 0)
  clear = if is_quiet { @clear_in[k] } else { forever }
  release = if is_letting_go { @held_until[k] +% 1 } else { forever }
  min(course, min(@next_demand[k] >> demand_bits, min(clear, release)) -% tick)
}

// Until the brakes reach their demand, the car stops, the closing speed changes its sign, or the
// gap reaches an edge. So in a leap the gap only moves one way, and is least at one of its ends.
inline fn Lanes.ticks_of_steady_motion(self, k: Lane16, pace: Pace, plan: Plan) -> i32 {
  claim result <= forever
  claim if @is_running(k, plan) and @has_pace(k, pace, plan) {
    every t in 1..=result { @is_steady_at(k, t, pace) }
  }

  (least_fall, most_fall) = (pace.least_fall[k], pace.most_fall[k])
  to_ramp = most_fall -% least_fall
  ramping = time_within(to_ramp, if to_ramp > 0 { plan.jerk } else { 0 })
  moving = time_within(@now.car_speed[k] -% 1, most_fall +% pace.target_loss[k])

  // The gap closes fastest if the closing speed falls least, and opens fastest if it falls most.
  closing_speed = @closing_speed(k)
  is_closing = closing_speed > 0
  speed = magnitude(closing_speed)
  same_sign = time_within(max(speed -% 1, 0), if is_closing { most_fall } else { 0 -% least_fall })
  room = if is_closing { @room_to_close(k, plan) } else { @room_to_open(k, plan) }
  rate = F32(speed) + pace.rounding(k)
  same_side = time_within_curve(room, rate, if is_closing { least_fall } else { 0 -% most_fall })

  // A tick that's within every estimate meets each one's limit, in whole numbers.
  prove every t in 1..=whole_ticks(sooner(sooner(ramping, moving), sooner(same_sign, same_side))) {
    if @is_running(k, plan) and @has_pace(k, pace, plan) { @is_steady_at(k, t, pace) }
  } by {
    spec twice_rate = 2 * speed + pace.twice_rounding(k)
    half_a_tick_more(speed, pace.rounding(k), pace.twice_rounding(k))
    prove is_curve(room, twice_rate, rate, if is_closing { least_fall } else { 0 -% most_fall })
    prove 0 <= t <= whole_ticks(same_side) and not same_side.is_nan()
    prove 0 <= to_ramp <= 2047
    prove t <= whole_ticks(ramping) and t <= whole_ticks(moving) and t <= whole_ticks(same_sign)

    // The brakes stay short of their demand, the car keeps moving, and the gap moves only one way.
    prove to_ramp == 0 or plan.jerk * t <= to_ramp
    prove (most_fall + pace.target_loss[k]) * t <= @now.car_speed[k]
    prove if is_closing { most_fall * t <= closing_speed } else { closing_speed <= least_fall * t }

    // The gap stays within its room.
    prove if is_closing {
      (twice_rate - least_fall * t) * t <= 2 * room + 1
    } else {
      (twice_rate + most_fall * t) * t <= 2 * room + 1
    }

    stays_steady(self, k, t, pace, room, plan)
  }

  whole_ticks(sooner(sooner(ramping, moving), sooner(same_sign, same_side)))
}

// The most that rounding adds to the distance that's closed in a tick.
inline fn Pace.rounding(self, k: Lane16) -> F32 {
  claim result == if @twice_rounding(k) == 0 { 0.0 } else { 0.5 }

  if (@least_fall[k] | @most_fall[k]) != 0 { 0.5 } else { 0.0 }
}

inline fn Lanes.room_to_close(self, k: Lane16, plan: Plan) -> i32 {
  claim if @is_running(k, plan) { result >= 0 and @is_on_same_side(k, @now.gap[k] - result) }

  gap = @now.gap[k]
  zone = nearer(gap -% (skin + 1), gap +% skin +% @courses.length[k])
  nearer(nearer(zone, gap +% max_gap), nearer(gap, gap -% plan.range -% 1))
}

inline fn Lanes.room_to_open(self, k: Lane16, plan: Plan) -> i32 {
  claim if @is_running(k, plan) { result >= 0 and @is_on_same_side(k, @now.gap[k] + result) }

  gap = @now.gap[k]
  zone = nearer(skin -% gap, (-skin - 1) -% @courses.length[k] -% gap)
  nearer(nearer(zone, max_gap -% gap), nearer(-1 -% gap, plan.range -% gap))
}

// For how long the rule would do nothing new, if no reading came.
inline fn Lanes.ticks_with_same_track(self, findings: Findings, plan: Plan) -> Vector {
  var result = zeros
  for k in 0..width {
    is_holding = (@level[k] != 0) & (findings.keeps_stages[k] != 0)
    result[k] = if is_holding { @track.remembered_until[k] +% 1 -% @tick[k] } else { forever }
  }

  if not plan.extrapolates { return result }
  for k in 0..width {
    time = findings.time_to_contact[k]
    may_start = (findings.threat_time[k] != unset) & (findings.next_stage[k] >= 0)
    before_stage = if may_start { time -% findings.next_stage[k] -% 1 } else { forever }
    ahead = time_within(@track.gap[k] +% @courses.length[k], @track.closing_speed[k])

    // The offset that's predicted stands still until the present one gets there, unless the
    // prediction is cut short.
    path = @courses.reach[k] +% plan.margin
    offset = @track.offset[k]
    predicted = if time == max_lookahead { offset +% @track.drift[k] *% time } else { offset }
    room = nearer(nearer(room_beside(offset, path), room_beside(predicted, path)), unset)
    unchanged = min(before_stage, whole_ticks(sooner(ahead, time_within(room, @track.drift[k]))))
    result[k] = min(result[k], if findings.is_closing[k] != 0 { unchanged } else { forever })
  }

  result
}

// How far an offset can rise without crossing an edge of the path. It's negative beyond both.
inline fn room_beside(offset: i32, path: i32) -> i32 {
  nearer(-1 -% path -% offset, path -% offset)
}

// What the rule would make of a reading that's taken now, across the road. `lasts` is for how many
// ticks that's true of every reading, for as long as it's the latest.
data Outlook { is_in_path: Vector = zeros, will_be_in_path: Vector = zeros, lasts: Vector = zeros }

inline fn Lanes.outlook(self, pace: Pace, plan: Plan) -> Outlook {
  var outlook = Outlook {}
  for k in 0..width {
    is_in_path = bit(magnitude(@now.offset[k]) <= @courses.reach[k] +% plan.margin)
    (outlook.is_in_path[k], outlook.will_be_in_path[k]) = (is_in_path, is_in_path)
    outlook.lasts[k] = forever
  }

  if masks.bitmask_x16(k => @now.drift[k] != 0) == 0 { return outlook }
  for k in 0..width {
    to_entry = @courses.path_entry[k] -% @tick[k]
    to_exit = @courses.path_exit[k] -% @tick[k]
    is_in_path = (to_entry < plan.first_age) & (to_exit >= plan.first_age)
    will_be_in_path = (not @is_met_by(k, to_entry, plan)) & @is_met_by(k, to_exit, plan)
    lasts =
      min(@ticks_on_same_side(k, to_entry, pace, plan), @ticks_on_same_side(k, to_exit, pace, plan))

    is_drifting = @now.drift[k] != 0
    outlook.is_in_path[k] = if is_drifting { bit(is_in_path) } else { outlook.is_in_path[k] }
    outlook.will_be_in_path[k] = if is_drifting {
      bit(will_be_in_path)
    } else {
      outlook.will_be_in_path[k]
    }

    outlook.lasts[k] = if is_drifting { lasts } else { forever }
  }

  outlook
}

// Whether the rule would expect the car to meet the target within `time`, or not look further.
inline fn Lanes.is_met_by(self, k: Lane16, time: i32, plan: Plan) -> Bool {
  is_reached = (time >= plan.first_age) & (@now.gap[k] <= @closing_speed(k) *% time)
  is_reached | (time >= plan.first_age +% max_lookahead)
}

// For how many ticks every reading agrees with `is_met_by`, and isn't carried forward past `time`.
inline fn Lanes.ticks_on_same_side(self, k: Lane16, time: i32, pace: Pace, plan: Plan) -> i32 {
  // Each tick adds at most `time` times the closing speed's fall to what would be left of the gap.
  left = @now.gap[k] -% @closing_speed(k) *% time
  room = if left > 0 { left -% 1 } else { 0 -% left }
  fall = if left > 0 { 0 -% pace.least_fall[k] } else { pace.most_fall[k] }
  before_time = time -% plan.last_age +% 1
  near = min(before_time, whole_ticks(time_within(room, fall *% time)) +% 1)
  far = before_time -% max_lookahead
  if time < plan.first_age {
    forever
  } else if time >= plan.first_age +% max_lookahead {
    far
  } else {
    near
  }
}

// For how many ticks no reading would start a stage, or change whether the stages are kept on. It
// takes every reading to be confirmed.
inline fn Lanes.ticks_of_idle_readings(self, findings: Findings, pace: Pace, plan: Plan) -> Vector {
  outlook = @outlook(pace, plan)
  var result = zeros
  for k in 0..width {
    closing_speed = @closing_speed(k)
    is_closing = closing_speed > 0
    is_threat = outlook.will_be_in_path[k] != 0
    keeps_stages = is_closing & (is_threat | (outlook.is_in_path[k] != 0))
    is_active = @level[k] != 0

    // A reading is too far for the next stage while its gap is over its closing speed times
    // `stage_time`. Once it's nearer, what matters is that it isn't carried past the car's rear.
    has_stage = findings.next_stage[k] >= 0
    stage_time = findings.next_stage[k] +% plan.last_age
    is_far = has_stage & (@now.gap[k] > closing_speed *% stage_time)
    time = if is_far { stage_time } else { plan.last_age }
    room = @now.gap[k] -% closing_speed *% time +% (if is_far { -1 } else { @courses.length[k] })
    rate = F32(closing_speed -% pace.least_fall[k] *% time) + pace.rounding(k)
    along = whole_ticks(time_within_curve(room, rate, pace.least_fall[k])) +% 1

    needs_along = is_far | (is_active & keeps_stages)
    needs_across = is_active | (not is_far)
    idle = min(
      if needs_along { along } else { forever },
      if needs_across { outlook.lasts[k] } else { forever },
    )

    starts_stage = is_closing & is_threat & has_stage & (not is_far)
    was_kept = findings.keeps_stages[k] != 0
    wavers = keeps_stages & ((room < 0) | (plan.period > plan.memory +% 1))
    is_news = starts_stage | (is_active & ((keeps_stages != was_kept) | wavers))
    result[k] = if is_news { 0 } else if is_closing { idle } else { forever }
  }

  result
}

// Multiplying by this divides a multiple of 3 by 3, even after it has wrapped.
const third: i32 = -0x5555_5555

// The closing speed after `n` ticks of a leap, and the distance that they close. These are sums of
// powers of `n`. Their terms may wrap, but the results fit, and so are exact.
inline fn Lanes.closing_after(self, k: Lane16, n: i32, pace: Pace) -> (i32, i32) {
  spec closing = @closing(k, pace)
  claim if closing.fits_after(n) {
    result.0 == closing.speed_after(n) and result.1 == closing.distance_in(n)
  }

  fall = pace.braking[k] -% pace.target_loss[k]
  ramp = pace.ramp[k]
  last_speed = @closing_speed(k) -% (fall *% n +% ramp *% triangle(n))
  sum_of_speeds = @closing_speed(k) *% n -% triangle(n) *% (fall +% ramp *% third *% (n +% 2))
  prove if closing.fits_after(n) {
    last_speed == closing.speed_after(n)
      and is_wrapped(sum_of_speeds, closing.sum_of_speeds(n))
      and (@closing_speed(k) >> 1) - (last_speed >> 1)
        == closing.distance_in(n) - closing.sum_of_speeds(n)
  } by {
    sums_are_exact(@closing_speed(k), fall, ramp, n)
  }

  // That's the sum of the speeds as each tick ends. The first speed and the last each count half.
  (last_speed, sum_of_speeds +% ((@closing_speed(k) >> 1) -% (last_speed >> 1)))
}

// 1 + 2 + … + n
inline fn triangle(n: i32) -> i32 {
  claim if 0 <= n <= forever { is_wrapped(result, sum_to(n)) } by { triangle_factors(n) }

  (n | 1) *% ((n +% 1) >> 1)
}

// Gives the track the last reading of the leap, and carries it forward to the leap's last tick.
inline fn Lanes.catch_up_track(edit self, length: Vector, is_seen: Vector, pace: Pace, plan: Plan) {
  var age = zeros
  for k in 0..width {
    first = @next_reading[k]
    end = @tick[k] +% length[k]
    count = readings_within(end -% first, plan)
    @next_reading[k] = first +% count *% plan.period
    last = @next_reading[k] -% plan.period
    is_new = (is_seen[k] != 0) & (count > 0)
    age[k] = if is_new { plan.delay +% end -% 1 -% last } else { length[k] }

    n = last -% @tick[k]
    (closing_speed, closed) = @closing_after(k, n, pace)
    @track.gap[k] = if is_new { @now.gap[k] -% closed } else { @track.gap[k] }
    @track.offset[k] = if is_new { @now.offset[k] +% @now.drift[k] *% n } else { @track.offset[k] }
    @track.closing_speed[k] = if is_new { closing_speed } else { @track.closing_speed[k] }
    @track.drift[k] = if is_new { @now.drift[k] } else { @track.drift[k] }

    earlier = if @track.remembered_until[k] >= first -% 1 { @track.reading_count[k] } else { 0 }
    total = if plan.period > plan.memory +% 1 { 1 } else { earlier +% count }
    @track.reading_count[k] = if is_new { total } else { @track.reading_count[k] }
    @track.remembered_until[k] = if is_new {
      last +% plan.memory
    } else {
      @track.remembered_until[k]
    }
  }

  if not plan.extrapolates { return }
  for k in 0..width {
    @track.gap[k] = @track.gap[k] -% @track.closing_speed[k] *% age[k]
    @track.offset[k] = @track.offset[k] +% @track.drift[k] *% age[k]
  }
}

inline fn Lanes.advance(edit self, length: Vector, findings: Findings, pace: Pace, plan: Plan) {
  claim every k in 0..width { has_advanced(old self, self, k, length[k], pace) }
  claim every k in 0..width {
    if pace.braking[k] == 0 and pace.ramp[k] == 0 { @braking[k] == 0 }
  }

  for k in 0..width {
    invariant every j in 0..width { @clear_in[j] >= (old @clear_in)[j] }

    n = length[k]
    last = @tick[k] +% n -% 1
    @note_activity(k, last, findings.is_calm[k] != 0, @is_commanding(k, plan), plan)
    @held_until[k] = if findings.keeps_stages[k] != 0 { last +% plan.hold } else { @held_until[k] }
    @tick[k] = last +% 1

    (closing_speed, closed) = @closing_after(k, n, pace)
    @now.target_speed[k] = @now.target_speed[k] -% pace.target_loss[k] *% n
    @now.car_speed[k] = @now.target_speed[k] +% closing_speed
    @now.gap[k] = @now.gap[k] -% closed
    @now.offset[k] = @now.offset[k] +% @now.drift[k] *% n
    @braking[k] = pace.braking[k] +% pace.ramp[k] *% n
    @peak_loss[k] = max(@peak_loss[k], @braking[k])
    @least_gap[k] = min(@least_gap[k], @gap_in_path(k))
  }
}
