import braking { Rule, Setup, crossing, cut_in, lead_car, simulate }

import ./fixtures { one_stage }

const setup = Setup { rule: one_stage(1.5) }
const unbraked = Setup { rule: Rule { stages: [] } }

test "the car slows behind a slower lead, and stops behind one that brakes" {
  expect simulate(setup, lead_car(20, 40, lead_speed: 10)).outcome == :clear
  expect simulate(setup, lead_car(14, 30, 14, deceleration: 6, brakes_at: 1)).outcome == :stopped
}

test "a car that cuts in is passed, hit or avoided, depending on its gap" {
  expect simulate(setup, cut_in(25, -5, 15)).is_pass()
  expect simulate(setup, cut_in(25, 5, 15)).impact()?.side_speed == -1.5
  expect simulate(setup, cut_in(25, 30, 15)).least_gap == 8.75
}

test "without braking, a crossing cyclist is hit where it's aimed" {
  timeline = braking.timeline(unbraked, crossing(10, 4, aim: 0.5))
  expect timeline.run.duration == 5 and timeline.frames[500].offset == 0.5
  expect simulate(unbraked, crossing(10, 4, aim: 1.85)).outcome is :contact(_)
  expect simulate(unbraked, crossing(10, 4, aim: 1.86)).is_pass()
}

test "a pedestrian who steps out late is hit" {
  expect simulate(setup, crossing(14, 1, visible_for: 1.5, body: braking.pedestrian)).is_pass()
  run = simulate(setup, crossing(14, 1, visible_for: 0.5, body: braking.pedestrian))
  expect run.braked_at == 4.5 and run.outcome is :contact(_)
}
