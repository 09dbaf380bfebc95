import random

import ./encounter { Body, Shift, Slowing }
import ./model
import ./rule { Rule, Stage }
import ./samples { any_close_call, any_encounter, any_restless_setup, any_setup }
import ./samples { any_late_cut_in, any_tiny_encounter, any_tiny_setup }
import ./sensor { Sensor }
import ./setup { Brakes }
import ./smooth { Motion }
import ./units { Window }

const warning = Stage { time_to_contact: 2.5, action: :warn }
const full_braking = Stage { time_to_contact: 1.5, action: :brake(8) }
const ideal = Setup { rule: Rule { stages: [warning, full_braking] } }
const unbraked = Setup { rule: Rule { stages: [] } }

// The rule brakes at 30 m, and the car needs 25 m.
const parked = Encounter { car_speed: 20, gap: 60 }

test "a stop matches the textbook distance" {
  expect simulate(ideal, parked) == Run {
    outcome: :stopped,
    duration: 4,
    warned_at: 0.5,
    braked_at: 1.5,
    peak_deceleration: 8,
    least_gap: 5,
  }
}

test "sensor delay, brake lag and a dropout each cost the distance that's driven meanwhile" {
  setup = each(
    Setup { ..ideal, sensor: Sensor { delay: 0.2 } },
    Setup { ..ideal, brakes: Brakes { lag: 0.2 } },
    Setup { ..ideal, sensor: Sensor { dropouts: [Window { start: 1, duration: 0.7 }] } },
  )

  expect simulate(setup, parked).least_gap == 1
}

test "brakes that build up slowly cost about half their rise time" {
  gap = simulate(Setup { ..ideal, brakes: Brakes { jerk: 40 } }, parked).least_gap else 0
  expect 3.1 <= gap <= 3.12
}

test "on a slippery road the impact speed is within a tick of the textbook's" {
  run = simulate(ideal, Encounter { ..parked, grip: 5 })
  expect run.peak_deceleration == 5
  expect run.impact() == Impact { car_speed: 10.05, closing_speed: 10.05, side_speed: 0 }
}

test "a target that's crossed within one tick is hit" {
  point = Body { length: 0, width: 0 }
  encounter = Encounter { car_speed: 100, gap: 10.5, target: point }
  expect simulate(Setup { ..unbraked, car: point }, encounter).impact()?.car_speed == 100
}

test "bodies that overlap at the start are in contact" {
  expect simulate(ideal, Encounter { car_speed: 0, gap: -1 }).outcome is :contact(_)
}

test "a faster target isn't clear while it has yet to brake" {
  faster = Encounter { car_speed: 20, gap: 10, target_speed: 25 }
  slowing = Slowing { start: 5, deceleration: 6 }
  expect simulate(unbraked, faster).outcome == :clear
  expect simulate(unbraked, Encounter { ..faster, slowing }).outcome is :contact(_)
}

test "a stopped car can still be hit from the side" {
  shift = Shift { start: 1, speed: 2, to: -10 }
  run = simulate(ideal, Encounter { car_speed: 0, gap: -3, offset: 5, shift })
  expect run.impact() == Impact { car_speed: 0, closing_speed: 0, side_speed: -2 }
}

test "running out of time or room isn't a pass" {
  slowing = Slowing { start: 50, deceleration: 6 }
  encounter = each(
    Encounter { car_speed: 0.01, gap: 100 },
    Encounter { car_speed: 1, gap: 100, target_speed: 100, slowing },
  )

  run = simulate(ideal, encounter)
  expect run.outcome == :undecided and not run.is_pass()
}

test "a run waits for a late reading of a target that has already left" {
  shift = Shift { start: 0.01, speed: 50, to: 10 }
  late = Setup { ..ideal, sensor: Sensor { delay: 1 } }
  run = simulate(late, Encounter { car_speed: 20, gap: 20, shift })
  expect run.outcome == :clear and run.braked_at == 1 and run.peak_deceleration == 8
}

test "the rule can't react to a maneuver until a reading of it has arrived" (seed: u32) {
  var rng = random.new(seed)
  for _ in 0..10 {
    setup = any_setup(edit rng)
    start = Time.units(1 + rng.below(200))
    steady = Encounter { ..any_encounter(edit rng), slowing: Slowing {}, shift: Shift {} }
    sudden = Encounter {
      ..steady,
      slowing: Slowing { start, deceleration: 20 },
      shift: Shift { start, speed: 50, to: 0 },
    }

    steady_frames = timeline(setup, steady).frames
    for tick, frame in timeline(setup, sudden).frames {
      if frame.time <= start + setup.sensor.delay and steady_frames.get(tick) is some(other) {
        expect frame.command == other.command
      }
    }
  }
}

test "after a pass, driving on brings no contact and no more braking" (seed: u32) {
  var rng = random.new(seed)
  for _ in 0..10 {
    setup = any_setup(edit rng)

    // The run goes on past its time limit, and so do its dropouts.
    dropouts = Dropouts.new(setup.sensor.dropouts, time_limit: 3600)
    var simulation = Simulation.new(setup, dropouts, any_encounter(edit rng))
    var ending: Outcome? = none
    while ending is none {
      _ = simulation.sense(setup)
      simulation.obey()
      ending = simulation.advance()
    }

    if ending != :stopped and ending != :clear { continue }
    speed = simulation.world.car_speed
    for _ in 0..1500 {
      if simulation.world.place.gap.abs() > max_gap { break }
      _ = simulation.sense(setup)
      simulation.obey()
      expect simulation.advance() is not some(:contact(_))
      expect simulation.world.car_speed == speed
      expect ending == :stopped or simulation.command.is_idle()
    }
  }
}

test "the gap is never further from the textbook's than the skin covers" (seed: u32) {
  var rng = random.new(seed)
  for _ in 0..10 {
    setup = if rng.chance(0.5) { any_setup(edit rng) } else { any_restless_setup(edit rng) }
    encounter = if rng.chance(0.5) { any_encounter(edit rng) } else { any_close_call(edit rng) }
    frames = timeline(setup, encounter).frames
    motion = Motion.new(encounter, frames)
    for tick in 1..frames.size {
      (from, to, part) = (frames[tick - 1], frames[tick], rng.float())
      gap = F64(from.gap) + F64(to.gap - from.gap) * part
      expect (gap - motion.gap_at(F64(from.time) + 0.01 * part)).abs() <= F64(skin) / 1e6
    }
  }
}

// The skin and the error that it covers may add up, so a miss of a millimeter may count as contact.
test "every real touch is contact, and only a very near miss is too" (seed: u32) {
  var rng = random.new(seed)
  for round in 0..100 {
    (setup, encounter) = if round < 3 {
      (any_setup(edit rng), any_close_call(edit rng))
    } else {
      (any_tiny_setup(edit rng), any_tiny_encounter(edit rng))
    }

    Timeline { run, frames } = timeline(setup, encounter)
    miss = Motion.new(encounter, frames).nearest_miss(setup.car) else F64.infinity()
    if run.impact() is some(impact) {
      expect miss < 0.0011
      expect impact.side_speed == 0 or F64(impact.side_speed.abs()) == F64(encounter.shift.speed)
    } else {
      expect miss > 0.0
    }
  }
}

test "every run and every frame is the direct model's" (seed: u32) {
  var rng = random.new(seed)
  for _ in 0..10 {
    setup = if rng.chance(0.5) { any_setup(edit rng) } else { any_restless_setup(edit rng) }
    encounter = if rng.chance(0.5) { any_encounter(edit rng) } else { any_close_call(edit rng) }
    expect simulate(setup, encounter) == model.simulate(setup, encounter)
    expect timeline(setup, encounter) == model.timeline(setup, encounter)
  }
}

test "runs that land exactly on edges are the direct model's too" (seed: u32) {
  var rng = random.new(seed)
  for _ in 0..100 {
    (setup, encounter) = (any_tiny_setup(edit rng), any_tiny_encounter(edit rng))
    expect simulate(setup, encounter) == model.simulate(setup, encounter)
    expect timeline(setup, encounter) == model.timeline(setup, encounter)
  }
}

test "a pass's least gap is the direct model's, however late the target cuts in" (seed: u32) {
  var rng = random.new(seed)
  for _ in 0..20 {
    setup = Setup { ..any_setup(edit rng), time_limit: Time.units(1 + rng.below(5000)) }
    encounter = any_late_cut_in(edit rng)
    expect simulate(setup, encounter) == model.simulate(setup, encounter)
  }
}

// With no stages, the rule's memory and margin only put off the tick in which a run is clear.
test "a pass's least gap doesn't depend on how soon it's called a pass" (seed: u32) {
  var rng = random.new(seed)
  for _ in 0..20 {
    encounter = if rng.chance(0.5) { any_late_cut_in(edit rng) } else { any_close_call(edit rng) }
    hasty = simulate(Setup { rule: Rule { stages: [], memory: 0 } }, encounter)
    patient = simulate(Setup { rule: Rule { ..any_setup(edit rng).rule, stages: [] } }, encounter)
    if hasty.is_pass() and patient.is_pass() { expect hasty.least_gap == patient.least_gap }
  }
}

test "dropouts in any order, before or after the time limit, act as in the direct model" (
  seed: u32,
) {
  var rng = random.new(seed)
  for _ in 0..100 {
    var setup = Setup { ..any_tiny_setup(edit rng), time_limit: Time.units(1 + rng.below(30)) }
    for _ in 0..rng.below(4) {
      setup.sensor.dropouts.append(any_tiny_setup(edit rng).sensor.dropouts)
    }

    encounter = any_tiny_encounter(edit rng)
    expect simulate(setup, encounter) == model.simulate(setup, encounter)
    expect timeline(setup, encounter) == model.timeline(setup, encounter)
  }
}
