// Values that many tests use. It isn't a .tests file, so that the scripts in test/ can import it.

import braking { Axis, Horizon, Rule, Sensor, Setup, Stage }

// Brakes at 8 m/s^2 from this time to contact.
pub fn one_stage(time_to_contact: Horizon) -> Rule {
  Rule { stages: [Stage { time_to_contact, action: :brake(8) }] }
}

// The setup of most tests that expect exact figures.
pub const setup = Setup { rule: one_stage(1), sensor: Sensor { period: 0.1 } }

// For a search of a single encounter.
pub const one_point = Axis { from: 0, to: 0, step: 1 }
