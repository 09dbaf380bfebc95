// A Setup, worked out once into the numbers and tables that the vector code reads in every step.

import ./dropouts { sorted_spans }
import ./encounter { Body }
import ./rule { Rule }
import ./sensor { Schedule }
import ./setup { Setup }
import ./units { Span, loss_per_tick, micrometers, ticks }

// One number stands for a whole command, so that `max` combines stages and 0 is idle. A warning is
// 1, and braking is twice its loss of speed per tick.
pub const warning_level = 1

pub data Trigger { time_to_contact: i32, level: i32 }

// Times are in ticks, and lengths in micrometers.
pub data Plan {
  car: Body,
  schedule: Schedule,
  period: i32,
  first_reading: i32,
  readings_per_tick: F32,
  // For each tick, when the next dropout starts, or minus when the one that it's in ends. The last
  // entry also stands for all later ticks. It's empty if there are no dropouts.
  dropout_edges: List<i32>,
  // Whether a lane may have a timing of its own.
  varies_timing: Bool,
  delay: i32 where 0 <= it <= 500,
  range: i32 where 0 <= it <= 500_000_000,
  // From the highest level down, without those that a higher one would always start before.
  triggers: List<Trigger>,
  // The longest time to contact that starts a warning, or -1.
  warning_time: i32,
  margin: i32 where 0 <= it <= 50_000_000,
  confirmations: i32,
  memory: i32,
  hold: i32,
  extrapolates: Bool,
  // How many ticks the rule carries a reading forward as it arrives, and just before the next does.
  first_age: i32,
  last_age: i32,
  lag: i32,
  jerk: i32 where 1 <= it <= 2000,
  settling_ticks: i32 where 1 <= it <= 1501,
  time_limit: i32 where 1 <= it <= 360_000,
}

// If lanes differ in their phase, a reading may be due in any tick.
const any_phase = Schedule { period: 1, phase: 0 }

pub fn Plan.new(setup: Setup, varies_timing: Bool = false) -> Plan {
  claim result.car == setup.car and result.varies_timing == varies_timing
  claim if setup.rule.stages.is_empty() { result.triggers.is_empty() }

  var triggers = List<Trigger>(), warning_time: i32 = -1
  for stage in setup.rule.stages {
    time_to_contact = i32(ticks(stage.time_to_contact))
    level = match stage.action {
      :warn => warning_level
      :brake(deceleration) => 2 * loss_per_tick(deceleration)
    }

    triggers.push(Trigger { time_to_contact, level: i32(level) })
    if stage.action is :warn { warning_time = max(warning_time, time_to_contact) }
  }

  schedule = setup.sensor.schedule()
  period = i32(schedule.period)
  delay = i32(ticks(setup.sensor.delay))
  Plan {
    car: setup.car,
    schedule,
    period,
    first_reading: i32(schedule.next_due(0)),
    readings_per_tick: 1.0 / F32(period),
    dropout_edges: dropout_edges(setup, if varies_timing { any_phase } else { schedule }),
    varies_timing,
    delay,
    range: i32(micrometers(setup.sensor.range)),
    triggers: without_outranked(triggers),
    warning_time,
    margin: i32(micrometers(setup.rule.margin)),
    confirmations: i32(setup.rule.confirmations),
    memory: i32(ticks(setup.rule.memory)),
    hold: i32(ticks(setup.rule.hold)),
    extrapolates: setup.rule.extrapolates,
    first_age: if setup.rule.extrapolates { delay } else { 0 },
    last_age: if setup.rule.extrapolates { delay + period - 1 } else { 0 },
    lag: i32(ticks(setup.brakes.lag)),
    jerk: i32(setup.brakes.jerk),
    settling_ticks: i32(setup.settling_ticks()),
    time_limit: i32(ticks(setup.time_limit)),
  }
}

// The plan for a run with the rule switched off, which no timing of the sensor can change.
pub fn Plan.unbraked(setup: Setup) -> Plan {
  claim result.car == setup.car and result.triggers.is_empty()

  // The system's margin and delays are left out, since waiting for them could use up the time
  // limit.
  bare = Setup {
    rule: Rule { stages: [], memory: 0 },
    car: setup.car,
    time_limit: setup.time_limit,
  }

  Plan.new(bare)
}

fn without_outranked(triggers: [Trigger]) -> List<Trigger> {
  var kept = List<Trigger>()
  for trigger in triggers.sorted_by(trigger => (-trigger.level, -trigger.time_to_contact)) {
    is_outranked = kept.last() is some(higher) and higher.time_to_contact >= trigger.time_to_contact
    if not is_outranked { kept.push(trigger) }
  }

  kept
}

fn dropout_edges(setup: Setup, schedule: Schedule) -> List<i32> {
  if setup.sensor.dropouts.is_empty() { return [] }
  limit = ticks(setup.time_limit)
  var edges = List<i32>()
  for dropout in lost_spans(setup, schedule) {
    edges.grow_to(min(dropout.start, limit), i32(dropout.start))
    edges.grow_to(min(dropout.end, limit), i32(-dropout.end))
  }

  if edges.size < limit { edges.push(i32(limit)) }
  edges
}

// The spans in which every reading is lost, in order. Each starts and ends as a reading is due, and
// is as long as it can be, since a lane has to stop at both of its ends.
fn lost_spans(setup: Setup, schedule: Schedule) -> List<Span> {
  var spans = List<Span>()
  for dropout in sorted_spans(setup.sensor.dropouts, setup.time_limit) {
    span = Span { start: schedule.next_due(dropout.start), end: schedule.next_due(dropout.end) }

    if edit spans.last() is some(last) and span.start <= last.end {
      last.end = max(last.end, span.end)
    } else if span.start < span.end {
      spans.push(span)
    }
  }

  spans
}
