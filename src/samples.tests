// Random setups and encounters for tests. Most values are like real traffic, so that the rule has
// something to do, and the rest are anywhere in their type's range or at its ends.

import random { Rng }

import ./encounter { Body, Encounter, Shift, Slowing }
import ./rule { Rule, Stage }
import ./sensor { Sensor }
import ./setup { Brakes, Setup }
import ./units { Amount, Window }

fn between(edit rng: Rng, low: Amount, high: Amount) -> Amount {
  Amount.units(low.units + rng.below(high.units - low.units + 1))
}

// Usually up to `usual`, and sometimes up to `limit`.
fn amount(edit rng: Rng, usual: Amount, limit: Amount) -> Amount {
  match rng.below(24) {
    0 | 1 => 0
    2 => limit
    3 => between(edit rng, 0, limit)
    4..=9 => between(edit rng, 0, usual).round(0, :down) else panic("it only gets smaller")
    else => between(edit rng, 0, usual)
  }
}

fn signed(edit rng: Rng, size: Amount, negative_chance: F64) -> Amount {
  if rng.chance(negative_chance) { -size } else { size }
}

fn any_window(edit rng: Rng) -> Window {
  Window { start: amount(edit rng, 4, 3600), duration: amount(edit rng, 1, 3600) }
}

fn any_body(edit rng: Rng) -> Body {
  Body { length: amount(edit rng, 5, 50), width: amount(edit rng, 2.5, 50) }
}

pub fn any_setup(edit rng: Rng) -> Setup {
  var stages = List<Stage>(), dropouts = List<Window>()
  for _ in 0..1 + rng.below(4) {
    time_to_contact = amount(edit rng, 3, 10)
    deceleration = amount(edit rng, 12, 20)
    stages.push(Stage {
      time_to_contact,
      action: if rng.chance(0.3) { :warn } else { :brake(deceleration) },
    })
  }

  for _ in 0..rng.below(3) { dropouts.push(any_window(edit rng)) }

  Setup {
    rule: Rule {
      stages,
      margin: amount(edit rng, 0.5, 50),
      confirmations: u16(1 + rng.below(3)),
      memory: amount(edit rng, 0.5, 5),
      hold: amount(edit rng, 0.5, 5),
      extrapolates: rng.chance(0.5),
    },
    sensor: Sensor {
      period: max(amount(edit rng, 0.08, 5), 0.01),
      delay: amount(edit rng, 0.3, 5),
      range: 500 - amount(edit rng, 490, 500),
      dropouts,
    },
    brakes: Brakes {
      lag: amount(edit rng, 0.2, 5),
      jerk: if rng.chance(0.2) { 2000 } else { 1 + rng.below(80) },
    },
    car: any_body(edit rng),
    time_limit: max(25 - amount(edit rng, 18, 25), 0.01),
  }
}

pub fn any_encounter(edit rng: Rng) -> Encounter {
  gap = amount(edit rng, 50, 500)
  offset = amount(edit rng, 4, 500)
  to = amount(edit rng, 4, 500)
  Encounter {
    car_speed: amount(edit rng, 35, 100),
    gap: signed(edit rng, gap, 0.1),
    offset: signed(edit rng, offset, 0.5),
    target: any_body(edit rng),
    target_speed: amount(edit rng, 15, 100),
    slowing: Slowing {
      start: amount(edit rng, 3, 3600),
      deceleration: if rng.chance(0.5) { 0 } else { amount(edit rng, 9, 20) },
      final_speed: amount(edit rng, 5, 100),
    },
    shift: Shift {
      start: amount(edit rng, 2, 3600),
      speed: amount(edit rng, 5, 50),
      to: signed(edit rng, to, 0.5),
    },
    hidden: any_window(edit rng),
    grip: 20 - amount(edit rng, 17, 20),
  }
}
