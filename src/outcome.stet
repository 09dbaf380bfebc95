// How a run ends, and what it measured.

import ./units { Deceleration, MeasuredLength, MeasuredSpeed, Time }

// The speeds as the tick of contact begins. `closing_speed` is along the road, and is negative if
// the target is the faster. `side_speed` is the target's, to the left.
pub data Impact {
  car_speed: MeasuredSpeed,
  closing_speed: MeasuredSpeed,
  side_speed: MeasuredSpeed,
}

// `stopped`: the car is at rest, and the target can't reach it.
// `clear`: the car is moving, the two can no longer touch, and the rule will do nothing more.
// `undecided`: the time limit came first, or the two drew more than `max_gap` apart.
pub type Outcome = contact(Impact) | stopped | clear | undecided

// In micrometers. A 32-bit lane holds little more than these 2 km.
pub const max_gap = 2_000_000_000

pub data Run {
  outcome: Outcome,
  duration: Time,
  // When the rule first warned, and first asked for braking.
  warned_at: Time?,
  braked_at: Time?,
  // The hardest that the car really slowed.
  peak_deceleration: Deceleration,
  // The least gap at the start or end of a tick, while the target was ahead and in the car's path.
  // A pass counts the ticks after its end too, with the car at its last speed, until the time limit
  // or until the two are more than `max_gap` apart.
  least_gap: MeasuredLength?,
}

// Fills a list's places until their runs are known. Its bytes are all zero, so a long list of it
// costs nothing until it's written, which the cores can then share.
//
// It's a contact, and mustn't become a pass. The claims that every pass in a list is a true one
// rely on that for the places that are still blank.
pub const blank_run = Run {
  outcome: :contact(Impact { car_speed: 0, closing_speed: 0, side_speed: 0 }),
  duration: 0,
  warned_at: none,
  braked_at: none,
  peak_deceleration: 0,
  least_gap: none,
}

pub fn Run.is_pass(self) -> Bool { @outcome is :stopped | :clear }

pub fn Run.impact(self) -> Impact? {
  if @outcome is :contact(impact) { impact } else { none }
}
