// Compares the vector and plain versions on runs of up to an hour, whose leaps are long enough for
// their sums to wrap. The plain version takes too long over these unless it's optimized.
//
// With a number as its argument, it tries that many setups.

import random { Rng }

import braking { Amount, Body, Brakes, Encounter, Rule, Sensor, Setup, Shift, Slowing, Stage }
import braking { Window }

// Up to `limit`, and about as likely to have any number of digits.
fn amount(edit rng: Rng, limit: Amount) -> Amount {
  var most = limit.units
  while most > 1 and rng.chance(0.75) { most /= 2 }
  Amount.units(rng.below(most + 1))
}

fn signed(edit rng: Rng, limit: Amount) -> Amount {
  size = amount(edit rng, limit)
  if rng.chance(0.5) { -size } else { size }
}

// Slow enough to go on for many minutes.
fn gentle(edit rng: Rng) -> Amount { Amount.units(1 + rng.below(3)) }

fn any_window(edit rng: Rng) -> Window {
  Window { start: amount(edit rng, 3600), duration: amount(edit rng, 3600) }
}

fn any_setup(edit rng: Rng) -> Setup {
  var stages = List<Stage>(), dropouts = List<Window>()
  for _ in 0..rng.below(4) {
    deceleration = if rng.chance(0.4) { gentle(edit rng) } else { amount(edit rng, 20) }
    stages.push(Stage {
      time_to_contact: amount(edit rng, 10),
      action: if rng.chance(0.2) { :warn } else { :brake(deceleration) },
    })
  }

  for _ in 0..rng.below(3) { dropouts.push(any_window(edit rng)) }

  Setup {
    rule: Rule {
      stages,
      margin: amount(edit rng, 5),
      confirmations: u16(1 + rng.below(if rng.chance(0.9) { 3 } else { 65_535 })),
      memory: amount(edit rng, 5),
      hold: amount(edit rng, 5),
      extrapolates: rng.chance(0.5),
    },
    sensor: Sensor {
      period: max(amount(edit rng, 1), 0.01),
      phase: amount(edit rng, 5),
      delay: amount(edit rng, 5),
      range: amount(edit rng, 500),
      dropouts,
    },
    brakes: Brakes { lag: amount(edit rng, 5), jerk: max(amount(edit rng, 20).units, 1) },
    time_limit: 3600,
  }
}

// The two have nearly the same speed, and the target changes it and its lane slowly or late.
fn any_encounter(edit rng: Rng) -> Encounter {
  car_speed = amount(edit rng, 100)
  Encounter {
    car_speed,
    gap: if rng.chance(0.8) { amount(edit rng, 500) } else { -amount(edit rng, 500) },
    offset: signed(edit rng, 20),
    target: Body { length: amount(edit rng, 50), width: amount(edit rng, 50) },
    target_speed: (car_speed + signed(edit rng, 12)).clamp(0, 100),
    slowing: Slowing {
      start: if rng.chance(0.5) { 0 } else { amount(edit rng, 3600) },
      deceleration: if rng.chance(0.8) { gentle(edit rng) } else { amount(edit rng, 20) },
      final_speed: amount(edit rng, 10),
    },
    shift: Shift {
      start: amount(edit rng, 3600),
      speed: if rng.chance(0.5) { gentle(edit rng) } else { 0 },
      to: signed(edit rng, 20),
    },
    hidden: any_window(edit rng),
    grip: if rng.chance(0.1) { gentle(edit rng) } else { 20 },
  }
}

fn main() {
  setup_count = Env.args().first()?.to_int() else 500
  var long_count = 0
  for seed in 0..setup_count {
    var rng = random.new(u64(seed))
    setup = any_setup(edit rng)
    encounters = List.filled_by(40, _ => any_encounter(edit rng))
    for at, run in braking.simulate_all(setup, encounters) {
      plain_run = braking.simulate(setup, encounters[at])
      if run != plain_run {
        panic("seed {seed} has {run} in place of {plain_run}, for {encounters[at]} and {setup}")
      }

      if run.duration > 600 { long_count += 1 }
    }
  }

  Console.print("{long_count} runs lasted over ten minutes")
  if long_count < setup_count { panic("too few runs are long") }
}
