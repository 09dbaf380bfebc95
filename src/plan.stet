// A Setup, worked out once into the numbers and tables that the vector code reads in every tick.

import ./encounter { Body }
import ./setup { Setup }
import ./units { loss_per_tick, micrometers, ticks }

// One number stands for a whole command, so that `max` combines stages and 0 is idle. A warning is
// 1, and braking is twice its loss of speed per tick.
pub const warning_level = 1

pub data Trigger { time_to_contact: i32, level: i32 }

// Times are in ticks, and lengths in micrometers.
pub data Plan {
  car: Body,
  // For each tick up to the time limit, whether the sensor takes a reading that isn't dropped.
  takes_reading: List<Bool>,
  delay: Int,
  range: i32,
  triggers: List<Trigger>,
  // The longest time to contact that starts a warning, or -1.
  warning_time: i32,
  margin: i32,
  confirmations: i32,
  memory: i32,
  hold: i32,
  extrapolates: Bool,
  lag: Int,
  jerk: i32,
  settling_ticks: i32,
}

pub fn Plan.new(setup: Setup) -> Plan {
  var triggers = List<Trigger>(), warning_time: i32 = -1
  for stage in setup.rule.stages {
    time_to_contact = i32(ticks(stage.time_to_contact))
    level = match stage.action {
      :warn => warning_level
      :brake(deceleration) => 2 * loss_per_tick(deceleration)
    }

    triggers.push(Trigger { time_to_contact, level: i32(level) })
    if stage.action is :warn { warning_time = max(warning_time, time_to_contact) }
  }

  Plan {
    car: setup.car,
    takes_reading: schedule(setup),
    delay: ticks(setup.sensor.delay),
    range: i32(micrometers(setup.sensor.range)),
    triggers,
    warning_time,
    margin: i32(micrometers(setup.rule.margin)),
    confirmations: i32(setup.rule.confirmations),
    memory: i32(ticks(setup.rule.memory)),
    hold: i32(ticks(setup.rule.hold)),
    extrapolates: setup.rule.extrapolates,
    lag: ticks(setup.brakes.lag),
    jerk: i32(setup.brakes.jerk),
    settling_ticks: i32(setup.settling_ticks()),
  }
}

pub fn Plan.time_limit(self) -> Int { @takes_reading.size }

fn schedule(setup: Setup) -> List<Bool> {
  limit = ticks(setup.time_limit)
  period = ticks(setup.sensor.period)
  var takes_reading = List.filled_by(limit, tick => tick % period == 0)
  for dropout in setup.sensor.dropouts {
    start = ticks(dropout.start)
    takes_reading[min(start, limit)..min(start + ticks(dropout.duration), limit)].fill(false)
  }

  takes_reading
}
