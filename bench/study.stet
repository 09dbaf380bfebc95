// Times a sensor study: eight setups, each searched on three families of about 100,000 encounters.
//
// With the argument `digest`, it also prints a hash of everything in each report, so that two
// builds can be compared.

import braking { Amount, Axis, Brakes, Encounter, Report, Rule, Sensor, Setup, Stage, Window, kmh }

const stages: List<Stage> = [
  Stage { time_to_contact: 2.6, action: :warn },
  Stage { time_to_contact: 1.6, action: :brake(4) },
  Stage { time_to_contact: 0.9, action: :brake(9) },
]

const two_dropouts: List<Window> = [
  Window { start: 1.5, duration: 0.2 },
  Window { start: 3.5, duration: 0.2 },
]

const car_speeds = Axis { from: 10, to: 130, step: 2 }
const gaps = Axis { from: 2, to: 80, step: 1 }
const decelerations = Axis { from: 1, to: 9, step: 0.4 }
const target_speeds = Axis { from: 0, to: 100, step: 5 }
const cyclist_speeds = Axis { from: 5, to: 25, step: 1 }
const aims = Axis { from: -4, to: 4, step: 0.1 }

const timeline_count = 20

fn main() {
  wants_digest = Env.args().any(arg => arg == "digest")
  start = Clock.monotonic()
  for period in [Amount(0.02), Amount(0.05)] {
    for dropouts in [List<Window>(), copy two_dropouts] {
      for extrapolates in [false, true] {
        Console.print("every {period} s, {dropouts.size} dropouts, extrapolates: {extrapolates}")
        setup = Setup {
          rule: Rule { stages: copy stages, margin: 0.3, confirmations: 2, extrapolates },
          sensor: Sensor { period, delay: 0.12, range: 150, dropouts: copy dropouts },
          brakes: Brakes { lag: 0.1, jerk: 40 },
        }

        study(setup, wants_digest)
      }
    }
  }

  Log.line("the study took {(Clock.monotonic() - start).ms()} ms")
}

fn study(setup: Setup, wants_digest: Bool) {
  search(
    "lead car",
    setup,
    [car_speeds, gaps, decelerations],
    wants_digest,
    ([speed, gap, deceleration]) => {
      braking.lead_car(kmh(speed), gap, kmh(speed), deceleration, brakes_at: 1)
    },
  )

  search(
    "cut-in",
    setup,
    [car_speeds, gaps, target_speeds],
    wants_digest,
    ([speed, gap, target_speed]) => { braking.cut_in(kmh(speed), gap, kmh(target_speed)) },
  )

  search(
    "crossing",
    setup,
    [car_speeds, cyclist_speeds, aims],
    wants_digest,
    ([speed, cyclist_speed, aim]) => {
      braking.crossing(kmh(speed), kmh(cyclist_speed), aim, visible_for: 2)
    },
  )
}

fn search(
  name: Str,
  setup: Setup,
  axes: [Axis; 3],
  wants_digest: Bool,
  family: pure fn([Amount; 3]) -> Encounter,
) {
  report = braking.find_boundaries(setup, axes, point => family(point))
  boundaries = report.boundaries
  fastest_pass = boundaries.map(boundary => boundary.passing.point[0]).max() else 0
  Console.print("  {name}: {boundaries.size} boundaries, up to {fastest_pass} km/h")

  impact_speeds = report.contacts().filter_map(case => case.run.impact()?.closing_speed)
  Console.print("    {impact_speeds.size} contacts, at up to {impact_speeds.max() else 0} m/s")

  needless_count = report.needless_stops().size
  Console.print("    {needless_count} needless stops, {report.undecided().size} undecided")

  var frame_count = 0
  for k in 0..min(timeline_count, boundaries.size) {
    failing = boundaries[k * boundaries.size / timeline_count].failing
    frame_count += braking.timeline(setup, failing.encounter).frames.size
  }

  Console.print("    {frame_count} frames in the timelines")
  if wants_digest {
    Console.print("    {report.cases.size} cases, digest {digest(report)}")
  }
}

// The FNV-1a hash of the report as text.
fn digest(report: Report<3>) -> u64 {
  var hash: u64 = 0xcbf2_9ce4_8422_2325
  for case in report.cases { hash = mix(hash, "{case}") }
  for boundary in report.boundaries { hash = mix(hash, "{boundary}") }
  hash
}

fn mix(start: u64, text: Str) -> u64 {
  var hash = start
  for byte in text.bytes { hash = (hash ^ u64(byte)) *% 0x100_0000_01b3 }
  hash
}
