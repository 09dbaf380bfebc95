// One whole tick in each lane, as the plain version runs it.

part of lanes

// What a tick found, which the leap after it builds on. A yes is 1, and a no is 0.
data Findings {
  // Whether the target is neither hidden nor in a dropout, and the first tick in which that may
  // change.
  is_watched: Vector = zeros,
  watch_changes_at: Vector = zeros,
  // What the rule made of its track. `threat_time` is `unset` unless that's a threat.
  is_closing: Vector = zeros,
  keeps_stages: Vector = zeros,
  time_to_contact: Vector = zeros,
  threat_time: Vector = zeros,
  // The longest time to contact at which a threat would now start something, or -1.
  next_stage: Vector = zeros,
  is_calm: Vector = zeros,
  may_end: Vector = zeros,
}

inline fn Lanes.run_tick(edit self, edit findings: Findings, plan: Plan) {
  // A lane runs its encounter's true next tick, and is flagged if that holds a touch.
  claim every k in 0..width {
    if (old self).is_running(k, plan) {
      @has_ticked(k)
        and @histories[k].scene == (old @histories)[k].scene
        and (findings.may_end[k] != 0 or @can_leap(k, plan))
    }
  } by {
    full_tick(old self, self, k, findings.may_end[k] != 0, plan)
  }

  // A rule with no stages never brakes.
  claim every k in 0..width {
    if (old self).is_running(k, plan)
        and (old self).has_never_braked(k)
        and plan.triggers.is_empty() {
      @has_never_braked(k)
    }
  }

  if plan.extrapolates { @extrapolate() }
  @watch(edit findings, plan)
  @measure(findings, plan)
  @assess(edit findings, plan)
  demands = @decide(edit findings, plan)
  @brake(demands, plan)
  @move()
  @score(edit findings, plan)
  @histories = proof_only(@histories_after_tick())
}

inline fn bit(is_set: Bool) -> i32 {
  if is_set { 1 } else { 0 }
}

inline fn magnitude(n: i32) -> i32 { max(n, 0 -% n) }

inline fn Lanes.closing_speed(self, k: Lane16) -> i32 { @now.car_speed[k] -% @now.target_speed[k] }

inline fn Lanes.extrapolate(edit self) {
  for k in 0..width {
    @track.gap[k] = @track.gap[k] -% @track.closing_speed[k]
    @track.offset[k] = @track.offset[k] +% @track.drift[k]
  }
}

inline fn Lanes.watch(self, edit findings: Findings, plan: Plan) {
  var edges: Vector = [unset; width]
  if not plan.dropout_edges.is_empty() {
    last = u32(plan.dropout_edges.size - 1)
    for k in 0..width { edges[k] = plan.dropout_edges[min(u32.wrap(@tick[k]), last)] }
  }

  // A lane's own dropout gives an edge of the same kind. The lower of the two is the one to heed.
  if plan.varies_timing {
    for k in 0..width {
      (start, end) = (@extra_dropout_start[k], @extra_dropout_end[k])
      edge = if @tick[k] < start { start } else if @tick[k] < end { 0 -% end } else { unset }
      edges[k] = min(edges[k], edge)
    }
  }

  for k in 0..width {
    has_hidden = @courses.hidden_start[k] <= @tick[k]
    is_hidden = has_hidden & (@tick[k] < @courses.hidden_end[k])
    is_watched = (edges[k] > 0) & (not is_hidden)
    watched_until = min(edges[k], if has_hidden { unset } else { @courses.hidden_start[k] })
    unwatched_until = max(0 -% edges[k], if is_hidden { @courses.hidden_end[k] } else { 0 })
    findings.is_watched[k] = bit(is_watched)
    findings.watch_changes_at[k] = if is_watched { watched_until } else { unwatched_until }
  }
}

inline fn Lanes.is_in_range(self, k: Lane16, plan: Plan) -> Bool {
  (0 <= @now.gap[k]) & (@now.gap[k] <= plan.range)
}

inline fn Lanes.measure(edit self, findings: Findings, plan: Plan) {
  age = plan.first_age
  for k in 0..width {
    tick = @tick[k]
    is_due = tick == @next_reading[k]
    is_seen = is_due & (findings.is_watched[k] != 0) & @is_in_range(k, plan)
    @next_reading[k] = if is_due { tick +% plan.period } else { @next_reading[k] }

    gap = @now.gap[k] -% @closing_speed(k) *% age
    offset = @now.offset[k] +% @now.drift[k] *% age
    @track.gap[k] = if is_seen { gap } else { @track.gap[k] }
    @track.offset[k] = if is_seen { offset } else { @track.offset[k] }
    @track.closing_speed[k] = if is_seen { @closing_speed(k) } else { @track.closing_speed[k] }
    @track.drift[k] = if is_seen { @now.drift[k] } else { @track.drift[k] }

    // A reading that comes just as the track would be forgotten still continues it.
    count = if @track.remembered_until[k] >= tick -% 1 { @track.reading_count[k] +% 1 } else { 1 }
    @track.reading_count[k] = if is_seen { count } else { @track.reading_count[k] }
    @track.remembered_until[k] = if is_seen {
      tick +% plan.memory
    } else {
      @track.remembered_until[k]
    }
  }
}

// The gap over the closing speed, rounded up, and at most `max_lookahead`. Vectors can't divide
// integers. The float quotient is off by under 0.001, so the answer is its nearest whole number or
// the next, and one exact product says which.
inline fn time_to_contact(gap: i32, closing_speed: i32) -> i32 {
  nearest = i32.wrap((F32(gap) / F32(closing_speed) + 0.5).to_int_clamped(0, max_lookahead))
  min(if nearest *% closing_speed < gap { nearest +% 1 } else { nearest }, max_lookahead)
}

inline fn Lanes.assess(edit self, edit findings: Findings, plan: Plan) {
  for k in 0..width {
    is_closing = (@tick[k] <= @track.remembered_until[k])
      & (@track.reading_count[k] >= plan.confirmations)
      & (@track.closing_speed[k] > 0)
      & (@track.gap[k] >= 0 -% @courses.length[k])
    time = time_to_contact(@track.gap[k], @track.closing_speed[k])
    path = @courses.reach[k] +% plan.margin
    is_threat = is_closing & (magnitude(@track.offset[k] +% @track.drift[k] *% time) <= path)
    keeps_stages = is_threat | (is_closing & (magnitude(@track.offset[k]) <= path))
    @held_until[k] = if keeps_stages { @tick[k] +% plan.hold } else { @held_until[k] }
    findings.is_closing[k] = bit(is_closing)
    findings.keeps_stages[k] = bit(keeps_stages)
    findings.time_to_contact[k] = time
    findings.threat_time[k] = if is_threat { time } else { unset }
  }
}

// A change of demand is one number. It has the tick in which the brakes get it, above this many
// bits for what they're to deliver.
const demand_bits = 11

// Starts and ends stages. Returns each lane's change of demand, or `unset`.
inline fn Lanes.decide(edit self, edit findings: Findings, plan: Plan) -> Vector {
  claim every k in 0..width {
    if plan.triggers.is_empty() and (old @level)[k] == 0 { @level[k] == 0 and result[k] == unset }
  }

  var level = zeros, next_stage: Vector = [-1; width], demands = zeros
  for k in 0..width {
    level[k] = if @tick[k] > @held_until[k] { 0 } else { @level[k] }
  }

  for trigger in plan.triggers {
    for k in 0..width {
      raised = max(level[k], trigger.level)
      level[k] = if findings.threat_time[k] <= trigger.time_to_contact { raised } else { level[k] }
      next_stage[k] = if level[k] < trigger.level { trigger.time_to_contact } else { next_stage[k] }
    }
  }

  for k in 0..width {
    arrival = @tick[k] +% plan.delay
    warns = findings.threat_time[k] <= plan.warning_time
    @warned_at[k] = min(@warned_at[k], if warns { arrival } else { unset })
    @braked_at[k] = min(@braked_at[k], if level[k] > warning_level { arrival } else { unset })
    first_warning = if @warned_at[k] == unset { plan.warning_time } else { -1 }
    findings.next_stage[k] = max(next_stage[k], first_warning)

    wanted = min(level[k] >> 1, @courses.grip[k])
    is_changed = wanted != min(@level[k] >> 1, @courses.grip[k])
    demands[k] = if is_changed { ((arrival +% plan.lag) <<% demand_bits) | wanted } else { unset }
    @level[k] = level[k]
  }

  demands
}

// Sorts the new demands into the queue, and has the brakes follow the one that's due.
inline fn Lanes.brake(edit self, new_demands: Vector, plan: Plan) {
  claim every k in 0..width {
    if (old self).has_sane_brakes(k) { @has_sane_brakes(k) }
  }

  claim every k in 0..width {
    if (old self).has_idle_brakes(k) and new_demands[k] == unset and @tick[k] < plan.time_limit {
      @has_idle_brakes(k)
    }
  }

  var first = zeros, last = zeros
  for k in 0..width {
    (first[k], last[k]) =
      (min(@next_demand[k], new_demands[k]), max(@next_demand[k], new_demands[k]))
  }

  for edit demands in @later_demands {
    for k in 0..width {
      (demands[k], last[k]) = (min(demands[k], last[k]), max(demands[k], last[k]))
    }
  }

  if masks.bitmask_x16(k => last[k] != unset) != 0 { @later_demands.push(last) }

  // The queue moves up by one in each lane whose first demand is due.
  var behind: Vector = [unset; width]
  for edit demands in reverse @later_demands {
    for k in 0..width {
      is_due = (first[k] >> demand_bits) == @tick[k]
      (demands[k], behind[k]) = (if is_due { behind[k] } else { demands[k] }, demands[k])
    }
  }

  for k in 0..width {
    is_due = (first[k] >> demand_bits) == @tick[k]
    @next_demand[k] = if is_due { behind[k] } else { first[k] }
    @wanted[k] = if is_due { first[k] & ((1 << demand_bits) - 1) } else { @wanted[k] }
    @braking[k] = min(max(@wanted[k], @braking[k] -% plan.jerk), @braking[k] +% plan.jerk)
  }
}

// The speed that the target loses in the lane's next tick, unless that's more than it has to lose.
inline fn Lanes.target_loss(self, k: Lane16) -> i32 {
  is_slowing =
    (@tick[k] >= @courses.slowing_start[k]) & (@now.target_speed[k] > @courses.final_speed[k])
  if is_slowing { @courses.slowing[k] } else { 0 }
}

inline fn Lanes.sideways_move(self, k: Lane16) -> i32 {
  speed = if @tick[k] >= @courses.shift_start[k] { @courses.side_speed[k] } else { 0 }
  min(@courses.final_offset[k] -% @now.offset[k], speed)
}

inline fn Lanes.move(edit self) {
  claim every k in 0..width {
    if @histories.get(k) is some(history)
        and (old self).can_move(k, history.scene)
        and -max_gap <= (old @now).gap[k] <= max_gap {
      State { ..@state(k), tick: @tick[k] + 1 }
          == history.scene.next((old self).state(k), @braking[k])
        and @gap_before[k] == (old @now).gap[k]
        and @car_speed_before[k] == (old @now).car_speed[k]
    }
  }

  for k in 0..width {
    car_speed = max(@now.car_speed[k] -% @braking[k], 0)
    target_speed = max(@now.target_speed[k] -% @target_loss(k), @courses.final_speed[k])
    closed = (@closing_speed(k) >> 1) +% ((car_speed -% target_speed +% 1) >> 1)
    drift = @sideways_move(k)
    @gap_before[k] = @now.gap[k]
    @car_speed_before[k] = @now.car_speed[k]
    @closing_speed_before[k] = @closing_speed(k)
    @now.gap[k] = @now.gap[k] -% closed
    @now.offset[k] = @now.offset[k] +% drift
    @now.car_speed[k] = car_speed
    @now.target_speed[k] = target_speed
    @now.drift[k] = drift
  }
}

inline fn Lanes.score(edit self, edit findings: Findings, plan: Plan) {
  claim every k in 0..width {
    @tick[k] == (old @tick)[k] +% 1
      and @peak_loss[k] == max((old @peak_loss)[k], @car_speed_before[k] -% @now.car_speed[k])
      and (findings.may_end[k] != 0 or not (@may_touch(k) or @is_out_of_bounds(k, plan)))
      and (not 0 <= (old @tick)[k] < plan.time_limit
        or not @is_clear(k)
        or @is_harmless(k, plan.margin))
  }

  for k in 0..width {
    @peak_loss[k] = max(@peak_loss[k], @car_speed_before[k] -% @now.car_speed[k])
    @least_gap[k] = min(@least_gap[k], @gap_in_path(k))
    is_calm = @is_calm(k, plan)
    @note_activity(k, @tick[k], is_calm, @is_commanding(k, plan), plan)
    @tick[k] = @tick[k] +% 1
    findings.is_calm[k] = bit(is_calm)
    findings.may_end[k] =
      bit(@may_touch(k) | @is_stopped(k) | @is_clear(k) | @is_out_of_bounds(k, plan))
  }
}

// Whether the brakes are off, and the target is harmless even to the rule.
inline fn Lanes.is_calm(self, k: Lane16, plan: Plan) -> Bool {
  (@braking[k] == 0) & @is_harmless(k, plan.margin)
}

// Whether the rule has a command that the run will last long enough to see. If the run would be
// clear before that arrives, it has been quiet for longer than the brakes' lag, so it stays quiet.
inline fn Lanes.is_commanding(self, k: Lane16, plan: Plan) -> Bool {
  (@level[k] != 0) & (@tick[k] +% plan.delay <= @clear_in[k])
}

// Starts the wait for a clear outcome again, unless `tick` is quiet.
inline fn Lanes.note_activity(
  edit self,
  k: Lane16,
  tick: i32,
  is_calm: Bool,
  is_commanding: Bool,
  plan: Plan,
) {
  active_in = if is_commanding { tick +% plan.delay } else if is_calm { -1 } else { tick }
  @clear_in[k] = max(@clear_in[k], active_in +% (plan.settling_ticks +% 1))
}

inline fn Lanes.gap_in_path(self, k: Lane16) -> i32 {
  is_in_path = (@now.gap[k] >= 0) & (magnitude(@now.offset[k]) <= @courses.reach[k])
  if is_in_path { @now.gap[k] } else { unset }
}

inline fn Lanes.is_harmless(self, k: Lane16, margin: i32) -> Bool {
  stays_ahead = (@now.gap[k] > skin) & (@now.car_speed[k] <= @courses.final_speed[k])
  stays_behind = (@now.gap[k] < -skin -% @courses.length[k]) & (@closing_speed(k) >= 0)
  reach = @courses.reach[k] +% margin
  stays_left = @now.offset[k] > reach
  stays_right =
    (@now.offset[k] < 0 -% reach) & (@now.offset[k] -% @now.drift[k] == @courses.final_offset[k])
  stays_ahead | stays_behind | stays_left | stays_right
}

// Whether the box around the last tick's whole move meets the zone. That's true of every contact,
// and of few other ticks, so the exact test is left to scalar code.
inline fn Lanes.may_touch(self, k: Lane16) -> Bool {
  (min(@gap_before[k], @now.gap[k]) <= skin)
    & (max(@gap_before[k], @now.gap[k]) >= -skin -% @courses.length[k])
    & (@now.offset[k] -% @now.drift[k] <= @courses.reach[k])
    & (@now.offset[k] >= 0 -% @courses.reach[k])
}

inline fn Lanes.is_stopped(self, k: Lane16) -> Bool {
  (@now.car_speed[k] == 0) & @is_harmless(k, 0)
}

inline fn Lanes.is_clear(self, k: Lane16) -> Bool { @tick[k] > @clear_in[k] }

inline fn Lanes.is_out_of_bounds(self, k: Lane16, plan: Plan) -> Bool {
  (@tick[k] >= plan.time_limit) | (magnitude(@now.gap[k]) > max_gap)
}
