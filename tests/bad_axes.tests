import braking { Axis, GridError, Timings, find_boundaries, find_worst_boundaries, lead_car }

import ./fixtures { setup }

const parked = lead_car(10, 1)

// Both searches have to refuse these axes.
fn expect_refusal<n>(axes: [Axis; n], error: GridError, limit: Int = 10_000_000) {
  expect find_boundaries(setup, axes, _ => parked, limit) fails error
  for timings in [Timings {}, Timings { every_phase: true, extra_dropout: 0.3 }] {
    expect find_worst_boundaries(setup, axes, _ => parked, timings, limit) fails error
  }
}

const good = Axis { from: 0, to: 1, step: 0.01 }
const flat = Axis { ..good, step: 0 }
const backward = Axis { ..good, from: 1, to: 0 }
const exact = Axis { ..good, tolerance: 0 }

test "a bad axis is refused for its own reason, whatever the limit" {
  limit = each(-1, 0, 10, 10_000_000, Int.max_value())
  expect_refusal([flat], :step_not_positive(0), limit)

  // The good axis is over the smaller limits by itself.
  expect_refusal([backward, good], :reversed(0), limit)
  expect_refusal([good, exact], :tolerance_not_positive(1), limit)
}

// Eleven axes. Ten good ones have more points than can be counted.
fn many_axes(first: Axis, last: Axis) -> [Axis; 11] {
  var axes = [good; 11]
  (axes[0], axes[10]) = (first, last)
  axes
}

test "a bad axis is refused for its own reason, however large the others are" {
  expect_refusal(many_axes(flat, good), :step_not_positive(0))
  expect_refusal(many_axes(backward, good), :reversed(0))
  expect_refusal(many_axes(exact, good), :tolerance_not_positive(0))
  expect_refusal(many_axes(good, good), :too_large)
  expect_refusal(many_axes(backward, flat), :step_not_positive(10))
}
