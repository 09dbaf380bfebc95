// Finds where an automatic braking rule stops being good enough.
//
// Describe the system as a Setup. Every quantity is in meters and seconds, with two decimal places,
// and time advances in ticks of 0.01 s.

pub module

import ./src/boundary { is_boundary }
import ./src/encounter as encounters
import ./src/grid
import ./src/lanes
import ./src/limits
import ./src/ordinary_search
import ./src/outcome
import ./src/plain
import ./src/plan { Plan }
import ./src/report
import ./src/rule
import ./src/scene { Scene }
import ./src/sensor
import ./src/setup as setups
import ./src/timed_report
import ./src/timed_search
import ./src/timing
import ./src/units

pub type Amount = units.Amount
pub type Position = units.Position
pub type Distance = units.Distance
pub type Dimension = units.Dimension
pub type Speed = units.Speed
pub type SideSpeed = units.SideSpeed
pub type Deceleration = units.Deceleration
pub type Time = units.Time
pub type Delay = units.Delay
pub type Period = units.Period
pub type Horizon = units.Horizon
pub type MeasuredLength = units.MeasuredLength
pub type MeasuredSpeed = units.MeasuredSpeed
pub type Window = units.Window

pub type Setup = setups.Setup
pub type Brakes = setups.Brakes
pub type Sensor = sensor.Sensor
pub type Rule = rule.Rule
pub type Stage = rule.Stage
pub type Action = rule.Action
pub type Command = rule.Command

pub type Encounter = encounters.Encounter
pub type Body = encounters.Body
pub type Slowing = encounters.Slowing
pub type Shift = encounters.Shift

pub type Run = outcome.Run
pub type Outcome = outcome.Outcome
pub type Impact = outcome.Impact
pub type Timeline = plain.Timeline
pub type Frame = plain.Frame

pub type Axis = grid.Axis
pub type GridError = grid.GridError
pub type Report<n> = report.Report<n>
pub type Boundary<n> = report.Boundary<n>
pub type Case<n> = report.Case<n>

pub type Row<n> = limits.Row<Case<n>, n>
pub type TimedRow<n> = limits.Row<TimedCase<n>, n>
pub type End = limits.End
pub type NoSuchAxis = limits.NoSuchAxis

pub type Timing = timing.Timing
pub type Timings = timing.Timings
pub type TimedReport<n> = timed_report.TimedReport<n>
pub type TimedBoundary<n> = timed_report.TimedBoundary<n>
pub type TimedCase<n> = timed_report.TimedCase<n>

const default_max_cases = 10_000_000

// Runs the encounter that `family` gives for each point of a grid, and narrows down each change
// from a pass to contact between neighbors. A point has one value for each axis, in order. A patch
// of contact that lies wholly between grid points isn't found.
//
// It fails with `too_large` if the report would hold more than `max_cases` cases, counting those
// that narrow it down. If the grid alone has more, `family` is never called.
pub fn find_boundaries<n, E>(
  setup: Setup,
  axes: [Axis; n],
  family: pure fn([Amount; n]) -> Encounter fails E,
  max_cases: Int = default_max_cases,
) -> Report<n> fails GridError | E {
  require n > 0
  claim if succeeds { result.cases.size <= max_cases }
  claim if succeeds {
    every boundary in result.boundaries {
      is_boundary(setup, axes, family, boundary.axis, boundary.passing, boundary.failing)
    }
  }

  claim if succeeds {
    every case in result.cases {
      ordinary_search.is_judged_fairly(setup.car, setup.hard_braking, case)
    }
  }

  ordinary_search.search(setup, axes, family, max_cases)
}

// Searches as `find_boundaries` does, but judges each point by its worst run over the sensor's
// `timings`. That's the contact with the highest closing speed of either sign, or else an undecided
// run, or else the pass with the smallest least gap. `setup.with_timing(case.timing)` replays it.
//
// `max_cases` counts points, however many timings each has.
pub fn find_worst_boundaries<n, E>(
  setup: Setup,
  axes: [Axis; n],
  family: pure fn([Amount; n]) -> Encounter fails E,
  timings: Timings,
  max_cases: Int = default_max_cases,
) -> TimedReport<n> fails GridError | E {
  require n > 0
  claim if succeeds { result.cases.size <= max_cases }
  claim if succeeds {
    every boundary in result.boundaries {
      is_boundary(setup, axes, family, boundary.axis, boundary.passing, boundary.failing)
    }
  }

  claim if succeeds {
    every case in result.cases { timed_search.is_judged_fairly(setup.car, case) }
  }

  timed_search.search(setup, axes, family, timings, max_cases)
}

// Runs many encounters in SIMD lanes, on all cores.
pub fn simulate_all(setup: Setup, encounters: [Encounter]) -> List<Run> {
  claim result.size == encounters.size
  claim every at, run in result { Scene.of(encounters[at], setup.car).bears_out(run) }

  lanes.simulate_all(Plan.new(setup), encounters)
}

// Converts kilometers per hour to the nearest 0.01 m/s.
pub fn kmh(speed: Amount) -> Amount { units.kmh(speed) }

// Runs one encounter in the plain version.
pub fn simulate(setup: Setup, encounter: Encounter) -> Run {
  claim Scene.of(encounter, setup.car).bears_out(result)

  plain.simulate(setup, encounter)
}

// Runs one encounter in the plain version, and records every tick.
pub fn timeline(setup: Setup, encounter: Encounter) -> Timeline {
  claim Scene.of(encounter, setup.car).bears_out(result.run)

  plain.timeline(setup, encounter)
}

// The usual families of encounters follow. Each function gives one member of its family.

pub const passenger_car: Body = encounters.passenger_car
pub const pedestrian: Body = Body { length: 0.5, width: 0.5 }

// Seen from the road, a crossing bicycle is short and wide.
pub const crossing_cyclist: Body = Body { length: 0.5, width: 1.9 }

// A car ahead in the same lane. It may be parked, slower, or braking to a stop.
pub fn lead_car(
  car_speed: Speed,
  gap: Distance,
  lead_speed: Speed = 0,
  deceleration: Deceleration = 0,
  brakes_at: Time = 0,
) -> Encounter {
  slowing = Slowing { start: brakes_at, deceleration }
  Encounter { car_speed, gap, target_speed: lead_speed, slowing }
}

// A car that starts to move into the car's lane from `offset`, when it's `gap` ahead.
pub fn cut_in(
  car_speed: Speed,
  gap: Position,
  target_speed: Speed,
  side_speed: SideSpeed = 1.5,
  offset: Position = 3.5,
) -> Encounter {
  Encounter { car_speed, gap, offset, target_speed, shift: Shift { speed: side_speed, to: 0 } }
}

// A crossing starts this many seconds before the car would get there.
const approach = 5

pub type Aim = Amount where -250 <= it <= 250
pub type Visibility = Amount where 0 <= it <= approach

// A cyclist, or any other `body`, that crosses from the right. If the car never braked, the body's
// center would be `aim` to the left of the car's as the car got there. It comes into view
// `visible_for` seconds before that.
pub fn crossing(
  car_speed: Speed,
  speed: SideSpeed,
  aim: Aim = 0,
  visible_for: Visibility = approach,
  body: Body = crossing_cyclist,
) -> Encounter {
  Encounter {
    car_speed,
    gap: car_speed * approach,
    offset: aim - speed * approach,
    target: body,
    shift: Shift { speed, to: 500 },
    hidden: Window { duration: approach - visible_for },
  }
}
