// Finds where an automatic braking rule stops being good enough.
//
// Describe the system as a Setup. Every quantity is in meters and seconds, with two decimal places,
// and time advances in ticks of 0.01 s.

pub module

import ./src/encounter as encounters
import ./src/outcome
import ./src/plain
import ./src/rule
import ./src/sensor
import ./src/setup as setups
import ./src/units

pub type Amount = units.Amount
pub type Position = units.Position
pub type Distance = units.Distance
pub type Dimension = units.Dimension
pub type Speed = units.Speed
pub type SideSpeed = units.SideSpeed
pub type Deceleration = units.Deceleration
pub type Time = units.Time
pub type Delay = units.Delay
pub type Period = units.Period
pub type Horizon = units.Horizon
pub type MeasuredLength = units.MeasuredLength
pub type MeasuredSpeed = units.MeasuredSpeed
pub type Window = units.Window

pub type Setup = setups.Setup
pub type Brakes = setups.Brakes
pub type Sensor = sensor.Sensor
pub type Rule = rule.Rule
pub type Stage = rule.Stage
pub type Action = rule.Action
pub type Command = rule.Command

pub type Encounter = encounters.Encounter
pub type Body = encounters.Body
pub type Slowing = encounters.Slowing
pub type Shift = encounters.Shift

pub type Run = outcome.Run
pub type Outcome = outcome.Outcome
pub type Impact = outcome.Impact
pub type Timeline = plain.Timeline
pub type Frame = plain.Frame

// Converts kilometers per hour to the nearest 0.01 m/s.
pub fn kmh(speed: Amount) -> Amount { units.kmh(speed) }

// Runs one encounter in the plain version.
pub fn simulate(setup: Setup, encounter: Encounter) -> Run { plain.simulate(setup, encounter) }

// Runs one encounter in the plain version, and records every tick.
pub fn timeline(setup: Setup, encounter: Encounter) -> Timeline { plain.timeline(setup, encounter) }
