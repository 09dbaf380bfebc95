// Times searches of a thousand points against the worst timing, with runs of 8 to 10 s.

import braking { Amount, Axis, Encounter, Rule, Sensor, Setup, Stage, Timings, lead_car }

const setup = Setup {
  rule: Rule { stages: [Stage { time_to_contact: 1.4, action: :brake(8) }] },
  sensor: Sensor { period: 0.1 },
}

const speeds = Axis { from: 5, to: 29.5, step: 0.5 }
const times = Axis { from: 7, to: 8.9, step: 0.1 }

// A parked car that's `time` seconds away.
fn parked_car(point: [Amount; 2]) -> Encounter {
  [speed, time] = point
  lead_car(speed, Amount.units(speed.units * time.units / 100))
}

fn main() {
  search("every phase", setup, Timings { every_phase: true })
  search("an extra dropout of 0.3 s", setup, Timings { extra_dropout: 0.3 })
  search("both", setup, Timings { every_phase: true, extra_dropout: 0.3 })

  // This one loses two readings or three, so it has twice the starts to try.
  uneven = Timings { every_phase: true, extra_dropout: 0.25 }
  search("both, with 0.25 s", setup, uneven)
  search("the same, with a time limit of an hour", Setup { ..setup, time_limit: 3600 }, uneven)
}

fn search(name: Str, system: Setup, timings: Timings) {
  start = Clock.monotonic()
  report = braking.find_worst_boundaries(system, [speeds, times], parked_car, timings)
  time = Clock.monotonic() - start
  Console.print(
    "{name}: {report.cases.size} cases, {report.boundaries.size} boundaries in {time.ms()} ms"
  )
}
