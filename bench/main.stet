// Times the vector and plain versions on 100,000 encounters of each family, and checks that they
// agree.

import braking { Amount, Axis, Brakes, Encounter, Rule, Sensor, Setup, Stage }

const stages: List<Stage> = [
  Stage { time_to_contact: 2.6, action: :warn },
  Stage { time_to_contact: 1.6, action: :brake(4) },
  Stage { time_to_contact: 0.9, action: :brake(9) },
]

// Returns whether the two versions gave the same runs.
fn compare(name: Str, setup: Setup, family: pure fn([Amount; 2]) -> Encounter) -> Bool {
  axes = [Axis { from: 5, to: 35, step: 0.1 }, Axis { from: 0, to: 3.32, step: 0.01 }]
  search_start = Clock.monotonic()
  report = braking.find_boundaries(setup, axes, point => family(point))
  search_time = Clock.monotonic() - search_start

  encounters = report.cases.map(case => case.encounter)
  vector_start = Clock.monotonic()
  runs = braking.simulate_all(setup, encounters)
  vector_time = Clock.monotonic() - vector_start

  plain_start = Clock.monotonic()
  plain_runs = encounters.map(encounter => braking.simulate(setup, encounter))
  plain_time = Clock.monotonic() - plain_start

  ticks = runs.sum(run => run.duration.units)
  Console.print(
    "{name}: {runs.size} cases, {ticks} ticks, {report.boundaries.size} boundaries, {report.undecided().size} undecided"
  )
  Console.print(
    "  whole search {search_time.ms()} ms, vector {vector_time.ms()} ms, plain {plain_time.ms()} ms"
  )
  runs == plain_runs
}

fn main() -> u8 {
  var agrees = true
  for extrapolates in [false, true] {
    Console.print("extrapolates: {extrapolates}")
    setup = Setup {
      rule: Rule { stages: copy stages, margin: 0.3, confirmations: 2, extrapolates },
      sensor: Sensor { period: 0.05, delay: 0.12, range: 150 },
      brakes: Brakes { lag: 0.1, jerk: 40 },
    }

    agrees &= compare(
      "lead car",
      setup,
      ([speed, x]) => braking.lead_car(speed, x * 20, speed, deceleration: 6),
    )
    agrees &= compare("cut-in", setup, ([speed, x]) => braking.cut_in(speed + 12, x * 20, 15))
    agrees &= compare("crossing", setup, ([speed, x]) => braking.crossing(speed, 4, x * 3 - 6))
  }

  if agrees { return 0 }
  Log.line("the vector and plain versions disagree")
  1
}
