import braking { Encounter, Run, Setup, Timings }

import ./fixtures { one_point }

// Expects every call to give the same run, and returns it.
pub fn agreed_run(setup: Setup, encounter: Encounter) -> Run {
  run = braking.simulate(setup, encounter)
  expect braking.simulate_all(setup, [encounter]) == [run]
  expect braking.timeline(setup, encounter).run == run
  expect braking.find_boundaries(setup, [one_point], _ => encounter).cases[0].run == run
  timed = braking.find_worst_boundaries(setup, [one_point], _ => encounter, Timings {})
  expect timed.cases[0].run == run
  run
}
