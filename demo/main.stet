// Finds the limits of a three-stage braking rule in two families of encounters.

import braking { Amount, Axis, Brakes, Case, Report, Rule, Sensor, Setup, Stage, Window, kmh }

const setup = Setup {
  rule: Rule {
    stages: [
      Stage { time_to_contact: 2.6, action: :warn },
      Stage { time_to_contact: 1.6, action: :brake(4) },
      Stage { time_to_contact: 0.9, action: :brake(9) },
    ],
    margin: 0.3,
    confirmations: 2,
  },
  sensor: Sensor { period: 0.05, delay: 0.12, dropouts: [Window { start: 0.4, duration: 0.2 }] },
  brakes: Brakes { lag: 0.1, jerk: 40 },
}

fn main() {
  // A tolerance as large as the step leaves an axis unrefined, so there's one row for each speed.
  speeds = Axis { from: 60, to: 90, step: 5, tolerance: 5 }
  gaps = Axis { from: 0, to: 60, step: 0.25 }
  cut_ins = braking.find_boundaries(setup, [speeds, gaps], ([speed, gap]) => {
    braking.cut_in(kmh(speed), gap, target_speed: kmh(40))
  })

  print_summary("A car at 40 km/h cuts in", cut_ins)
  for boundary in cut_ins.boundaries.filter(boundary => boundary.axis == 1) {
    [speed, gap] = boundary.passing.point
    Console.print(
      "  at {speed} km/h, a gap of {gap} m passes, and {describe_contact(boundary.failing)}"
    )
  }

  aims = Axis { from: -5, to: 4, step: 0.05 }
  crossings = braking.find_boundaries(
    setup,
    [Axis { ..speeds, from: 20, to: 70 }, aims],
    ([speed, aim]) => { braking.crossing(kmh(speed), kmh(15), aim, visible_for: 1.2) },
  )

  print_summary("A cyclist rides out from behind a van", crossings)
  too_late = crossings.contacts().filter(case => case.run.braked_at is not none)
  if too_late.max_by(case => case.run.impact()?.closing_speed else 0) is some(worst) {
    speed = worst.point[0]
    Console.print(
      "  the worst despite braking is at {speed} km/h, where an aim of {describe_contact(worst)}:"
    )
    print_timeline(worst)
  }
}

fn print_summary(title: Str, report: Report<2>) {
  Console.print("{title}: {report.cases.size} cases, {report.boundaries.size} boundaries")
  Console.print(
    "  {report.contacts().size} contacts, {report.needless_stops().size} needless hard stops, {report.undecided().size} undecided"
  )
}

fn describe_contact(case: Case<2>) -> Text {
  impact = case.run.impact() else panic("the case ended in contact")
  "{case.point[1]} m hits at {(F64(impact.closing_speed) * 3.6).to_fixed(1)} km/h"
}

// Prints the ticks in which the command changes, and the last one.
fn print_timeline(case: Case<2>) {
  frames = braking.timeline(setup, case.encounter).frames
  for tick, frame in frames {
    if 0 < tick < frames.size - 1 and frame.command == frames[tick - 1].command { continue }
    state = "gap {F64(frame.gap).to_fixed(2)} m, speed {F64(frame.car_speed).to_fixed(2)} m/s"
    warning = if frame.command.is_warning { "warning, " } else { "" }
    Console.print(
      "    {frame.time} s: {state}, {warning}asking for {frame.command.deceleration} m/s^2"
    )
  }
}
