import braking { Amount, Encounter, MeasuredLength, Rule, Setup, Shift, Slowing }
import braking { Timing, Timings, Window, crossing, cut_in, lead_car }

import ./fixtures { one_point, setup }
import ./helpers { agreed_run }

fn expect_clear(system: Setup, encounter: Encounter, duration: Amount, least_gap: MeasuredLength?) {
  run = agreed_run(system, encounter)
  expect run.outcome == :clear and run.duration == duration
  expect run.least_gap == least_gap
}

test "a car that cuts in after the run is clear has a least gap, if that's within the time limit" {
  near_miss = cut_in(20, 0.01, 20)
  expect_clear(setup, near_miss, 0.32, 0.01)
  expect_clear(Setup { ..setup, time_limit: 1.14 }, near_miss, 0.32, 0.01)
  expect_clear(Setup { ..setup, time_limit: 1.13 }, near_miss, 0.32, none)
  expect braking.timeline(setup, near_miss).frames.size == 33
}

test "the rule's memory changes how soon a run is clear, and not its least gap" {
  faster = cut_in(20, 1, 22)
  expect_clear(setup, faster, 0.32, 3.28)
  expect_clear(Setup { ..setup, rule: Rule { ..setup.rule, memory: 2 } }, faster, 2.02, 3.28)
}

test "the least gap follows a target that slows after the run is clear" {
  slowing = Slowing { start: 0.5, deceleration: 5, final_speed: 22 }
  expect_clear(setup, Encounter { ..cut_in(20, 1, 24), slowing }, 0.32, 4.68)
}

test "a target that's never ahead and in the path has no least gap" {
  beside = Encounter { ..cut_in(20, 1, 22), shift: Shift { speed: 1.5, to: 1.81 } }
  expect_clear(setup, each(beside, cut_in(20, -10, 20)), 0.32, none)
}

test "a car that cuts in from the right has a least gap only if it reaches the path" {
  from_right = cut_in(20, 1, 22, offset: -3.5)
  expect_clear(setup, Encounter { ..from_right, shift: Shift { speed: 1.5, to: -1.8 } }, 0.32, 3.28)
  expect_clear(
    setup,
    Encounter { ..from_right, shift: Shift { speed: 1.5, to: -1.81 } },
    0.32,
    none,
  )
}

test "a contact's least gap is the last one before the bodies overlap" {
  run = agreed_run(setup, lead_car(20, 30))
  expect run.braked_at == 0.5 and run.duration == 1.89 and run.impact()?.closing_speed == 8.96
  expect run.least_gap == 0.0176
}

test "a target that moves further in a tick than the path is wide only counts if it stops there" {
  sliver = braking.Body { length: 4.5, width: 0.1 }
  narrow = Setup { ..setup, car: sliver }
  darting = Encounter { car_speed: 20, gap: 1, offset: 0.25, target: sliver, target_speed: 21 }
  shift = Shift { start: 1, speed: 50, to: 0 }
  expect_clear(narrow, Encounter { ..darting, shift }, 0.32, 2.01)
  expect_clear(narrow, Encounter { ..darting, shift: Shift { ..shift, to: -1 } }, 0.32, none)
}

test "the least gap is measured up to the tick that takes the two over 2 km apart" {
  // The gap is 2 km at 20 s. The target is in the path 1.14 s after it starts to move over.
  away = cut_in(1, 20, 100)
  in_time = Encounter { ..away, shift: Shift { ..away.shift, start: 18.87 } }
  too_late = Encounter { ..away, shift: Shift { ..away.shift, start: 18.88 } }
  expect_clear(setup, in_time, 0.32, 2000.99)
  expect_clear(setup, too_late, 0.32, none)
}

test "the worst timing of a crossing is the one that stops nearest to the cyclist" {
  cyclist = crossing(4, 4, aim: -1.5)
  run = agreed_run(setup, cyclist)
  expect run.outcome == :stopped and run.duration == 4.5 and run.least_gap == 3

  timings = Timings { every_phase: true, extra_dropout: 0.3 }
  case = braking.find_worst_boundaries(setup, [one_point], _ => cyclist, timings).cases[0]
  expect case.timing == Timing { phase: 0.09, extra_dropout: Window { start: 4, duration: 0.3 } }
  expect case.run.outcome == :stopped and case.run.duration == 4.89 and case.run.least_gap == 1.44
}
