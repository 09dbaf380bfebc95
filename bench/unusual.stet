// Times inputs that are unlike the study's, so that tuning for one doesn't slow the others.

import braking { Amount, Axis, Brakes, Rule, Sensor, Setup, Stage, Window }

const usual = Setup {
  rule: Rule { stages: [Stage { time_to_contact: 1.5, action: :brake(8) }] },
  sensor: Sensor { period: 0.05, delay: 0.1 },
}

fn main() {
  start = Clock.monotonic()
  var case_count = 0
  for k in 0..1000 {
    gap = Amount.units(2000 + k)
    axis = Axis { from: 10, to: 30, step: 10 }
    report = braking.find_boundaries(usual, [axis], ([speed]) => braking.lead_car(speed, gap))
    case_count += report.cases.size
  }

  print_time("1,000 searches of three points", case_count, start)

  stages = List.filled_by(40, k => Stage {
    time_to_contact: Amount.units(300 - 5 * k),
    action: :brake(Amount.units(25 * (k + 1))),
  })

  dropouts = List.filled_by(2000, k => Window { start: Amount.units(3 * k), duration: 0.01 })
  search("40 stages", Setup { ..usual, rule: Rule { stages } })
  search("2,000 dropouts", Setup { ..usual, sensor: Sensor { dropouts } })
  search("no memory or hold", Setup { ..usual, rule: Rule { ..usual.rule, memory: 0, hold: 0 } })
  search("the slowest sensor and brakes", Setup {
    rule: Rule { stages: [Stage { time_to_contact: 10, action: :brake(20) }], extrapolates: true },
    sensor: Sensor { delay: 5 },
    brakes: Brakes { lag: 5, jerk: 1 },
  })
}

fn search(name: Str, setup: Setup) {
  start = Clock.monotonic()
  axes = [Axis { from: 5, to: 35, step: 0.1 }, Axis { from: 0, to: 400, step: 1 }]
  report = braking.find_boundaries(setup, axes, ([speed, gap]) => braking.cut_in(speed, gap, 2))
  print_time(name, report.cases.size, start)
}

fn print_time(name: Str, case_count: Int, start: MonotonicTime) {
  Console.print("{name}: {case_count} cases in {(Clock.monotonic() - start).ms()} ms")
}
