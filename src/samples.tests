// Random setups and encounters for tests. Most values are like real traffic, so that the rule has
// something to do, and the rest are anywhere in their type's range or at its ends.

import random { Rng }

import ./encounter { Body, Encounter, Shift, Slowing }
import ./rule { Action, Rule, Stage }
import ./sensor { Sensor }
import ./setup { Brakes, Setup }
import ./timing { Timing }
import ./units { Amount, Window }

fn between(edit rng: Rng, low: Amount, high: Amount) -> Amount {
  Amount.units(low.units + rng.below(high.units - low.units + 1))
}

// Usually up to `usual`, and sometimes up to `limit`.
fn amount(edit rng: Rng, usual: Amount, limit: Amount) -> Amount {
  match rng.below(24) {
    0 | 1 => 0
    2 => limit
    3 => between(edit rng, 0, limit)
    4..=9 => between(edit rng, 0, usual).round(0, :down) else panic("it only gets smaller")
    else => between(edit rng, 0, usual)
  }
}

fn signed(edit rng: Rng, size: Amount, negative_chance: F64) -> Amount {
  if rng.chance(negative_chance) { -size } else { size }
}

fn any_window(edit rng: Rng) -> Window {
  Window { start: amount(edit rng, 4, 3600), duration: amount(edit rng, 1, 3600) }
}

fn any_body(edit rng: Rng) -> Body {
  Body { length: amount(edit rng, 5, 50), width: amount(edit rng, 2.5, 50) }
}

pub fn any_setup(edit rng: Rng) -> Setup {
  var stages = List<Stage>(), dropouts = List<Window>()
  for _ in 0..1 + rng.below(4) {
    time_to_contact = amount(edit rng, 3, 10)
    deceleration = amount(edit rng, 12, 20)
    stages.push(Stage {
      time_to_contact,
      action: if rng.chance(0.3) { :warn } else { :brake(deceleration) },
    })
  }

  for _ in 0..rng.below(3) { dropouts.push(any_window(edit rng)) }

  Setup {
    rule: Rule {
      stages,
      margin: amount(edit rng, 0.5, 50),
      confirmations: u16(1 + rng.below(3)),
      memory: amount(edit rng, 0.5, 5),
      hold: amount(edit rng, 0.5, 5),
      extrapolates: rng.chance(0.5),
    },
    sensor: Sensor {
      period: max(amount(edit rng, 0.08, 5), 0.01),
      phase: amount(edit rng, 0.1, 5),
      delay: amount(edit rng, 0.3, 5),
      range: 500 - amount(edit rng, 490, 500),
      dropouts,
    },
    brakes: Brakes {
      lag: amount(edit rng, 0.2, 5),
      jerk: if rng.chance(0.2) { 2000 } else { 1 + rng.below(80) },
    },
    car: any_body(edit rng),
    time_limit: max(25 - amount(edit rng, 18, 25), 0.01),
  }
}

pub fn any_encounter(edit rng: Rng) -> Encounter {
  gap = amount(edit rng, 50, 500)
  offset = amount(edit rng, 4, 500)
  to = amount(edit rng, 4, 500)
  Encounter {
    car_speed: amount(edit rng, 35, 100),
    gap: signed(edit rng, gap, 0.1),
    offset: signed(edit rng, offset, 0.5),
    target: any_body(edit rng),
    target_speed: amount(edit rng, 15, 100),
    slowing: Slowing {
      start: amount(edit rng, 3, 3600),
      deceleration: if rng.chance(0.5) { 0 } else { amount(edit rng, 9, 20) },
      final_speed: amount(edit rng, 5, 100),
    },
    shift: Shift {
      start: amount(edit rng, 2, 3600),
      speed: amount(edit rng, 5, 50),
      to: signed(edit rng, to, 0.5),
    },
    hidden: any_window(edit rng),
    grip: 20 - amount(edit rng, 17, 20),
  }
}

// An encounter in which the target would just about meet the car, often at an edge of its path.
pub fn any_close_call(edit rng: Rng) -> Encounter {
  base = any_encounter(edit rng)
  seconds = 1 + rng.below(if rng.chance(0.8) { 5 } else { 15 })
  closing_speed = amount(edit rng, 30, 30)
  side_speed = amount(edit rng, if rng.chance(0.3) { 0.3 } else { 6 }, 30)
  aim = between(edit rng, -4, 4)
  to = if rng.chance(0.5) { 500 } else { aim + between(edit rng, -2, 4) }
  side = if rng.chance(0.5) { 1 } else { -1 }
  Encounter {
    ..base,
    car_speed: min(base.target_speed + closing_speed, 100),
    gap: closing_speed * seconds + between(edit rng, -1, 1),
    offset: (aim - side_speed * seconds) * side,
    shift: Shift {
      start: if rng.chance(0.7) { 0 } else { base.shift.start },
      speed: side_speed,
      to: to * side,
    },
  }
}

// An encounter in which the target is no slower than the car, and may enter its path long after
// the run is clear. It may be slowing by then, or 2 km away.
pub fn any_late_cut_in(edit rng: Rng) -> Encounter {
  base = any_encounter(edit rng)
  side_gap = amount(edit rng, 8, 500)
  final_speed = min(base.car_speed + amount(edit rng, 3, 100), 100)
  Encounter {
    ..base,
    target_speed: if rng.chance(0.3) { 100 } else { between(edit rng, final_speed, 100) },
    slowing: Slowing { ..base.slowing, start: amount(edit rng, 25, 3600), final_speed },
    offset: signed(edit rng, side_gap, 0.5),
    shift: Shift {
      start: amount(edit rng, 25, 3600),
      speed: amount(edit rng, 5, 50),
      to: between(edit rng, -3, 3),
    },
  }
}

// A setup whose rule often changes its mind, with many changes on their way to the brakes.
pub fn any_restless_setup(edit rng: Rng) -> Setup {
  var setup = any_setup(edit rng)
  for _ in 0..rng.below(12) {
    action = Action.brake(amount(edit rng, 6, 20))
    setup.rule.stages.push(Stage { time_to_contact: amount(edit rng, 5, 10), action })
  }

  for _ in 0..rng.below(20) {
    start = between(edit rng, 0, 8)
    setup.sensor.dropouts.push(Window { start, duration: between(edit rng, 0, 0.15) })
  }

  setup.rule.confirmations = u16(1 + rng.below(if rng.chance(0.8) { 2 } else { 50 }))
  setup.rule.memory = between(edit rng, 0, 0.1)
  setup.rule.hold = between(edit rng, 0, 0.05)
  setup
}

pub fn any_timing(edit rng: Rng) -> Timing {
  Timing {
    phase: amount(edit rng, 0.1, 5),
    extra_dropout: if rng.chance(0.2) { none } else { any_window(edit rng) },
  }
}

// The next three give a world of a few centimeters and ticks. Its speeds are whole centimeters per
// tick, so things often land exactly on an edge, or happen in the same tick.

fn few(edit rng: Rng, most: Int) -> Amount { Amount.units(rng.below(most + 1)) }

fn tiny_window(edit rng: Rng) -> Window {
  Window { start: few(edit rng, 30), duration: few(edit rng, 6) }
}

fn tiny_body(edit rng: Rng) -> Body {
  Body { length: few(edit rng, 4), width: few(edit rng, 3) * 2 }
}

fn tiny_deceleration(edit rng: Rng) -> Amount {
  if rng.chance(0.5) { few(edit rng, 4) * 500 } else { few(edit rng, 2000) }
}

pub fn any_tiny_setup(edit rng: Rng) -> Setup {
  stages = List.filled_by(1 + rng.below(3), _ => Stage {
    time_to_contact: few(edit rng, if rng.chance(0.8) { 15 } else { 60 }),
    action: if rng.chance(0.3) { :warn } else { :brake(tiny_deceleration(edit rng)) },
  })

  Setup {
    rule: Rule {
      stages,
      margin: few(edit rng, 4),
      confirmations: u16(1 + rng.below(if rng.chance(0.7) { 1 } else { 4 })),
      memory: few(edit rng, 4),
      hold: few(edit rng, if rng.chance(0.7) { 2 } else { 30 }),
      extrapolates: rng.chance(0.5),
    },
    sensor: Sensor {
      period: 0.01 + few(edit rng, if rng.chance(0.5) { 1 } else { 5 }),
      phase: few(edit rng, 7),
      delay: few(edit rng, 6),
      range: if rng.chance(0.5) { 500 } else { few(edit rng, 40) },
      dropouts: List.filled_by(rng.below(3), _ => tiny_window(edit rng)),
    },
    brakes: Brakes {
      lag: few(edit rng, 3),
      jerk: if rng.chance(0.5) { 2000 } else { 1 + rng.below(1000) },
    },
    car: tiny_body(edit rng),
    time_limit: 1.5,
  }
}

pub fn any_tiny_encounter(edit rng: Rng) -> Encounter {
  Encounter {
    car_speed: few(edit rng, 4) * 100,
    gap: few(edit rng, 60) - 0.1,
    offset: few(edit rng, 40) - 0.2,
    target: tiny_body(edit rng),
    target_speed: few(edit rng, 3) * 100,
    slowing: Slowing {
      start: few(edit rng, 30),
      deceleration: if rng.chance(0.5) { 0 } else { tiny_deceleration(edit rng) },
      final_speed: few(edit rng, 1) * 100,
    },
    shift: Shift {
      start: few(edit rng, 10),
      speed: few(edit rng, 4) * 50,
      to: few(edit rng, 60) - 0.3,
    },
    hidden: tiny_window(edit rng),
    grip: if rng.chance(0.8) { 20 } else { 0 },
  }
}

pub fn any_tiny_timing(edit rng: Rng) -> Timing {
  Timing {
    phase: few(edit rng, 7),
    extra_dropout: if rng.chance(0.2) { none } else { tiny_window(edit rng) },
  }
}
