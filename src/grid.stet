// The first pass of a search tries every combination of some values from each axis.

import ./units { Amount }

// The values `from`, `from + step` and so on, and always `to`. A boundary between two of them is
// narrowed until its cases are at most `tolerance` apart.
pub data Axis { from: Amount, to: Amount, step: Amount, tolerance: Amount = 0.01 }

// The first three hold the bad axis's position in the list of axes. A search is `too_large` if it
// has more cases than its limit, or than can be counted.
pub type GridError =
  | reversed(Int)
  | step_not_positive(Int)
  | tolerance_not_positive(Int)
  | too_large

pub GridError is Shown {
  fn text(self) -> Text {
    match self {
      :reversed(axis) => "axis {axis} ends before it begins"
      :step_not_positive(axis) => "the step of axis {axis} has to be more than 0"
      :tolerance_not_positive(axis) => "the tolerance of axis {axis} has to be more than 0"
      :too_large =>
        "the search has too many cases, so take larger steps or raise the limit, max_cases"
    }
  }
}

// Points are numbered so that the last axis changes fastest.
pub type Grid<n> { axes: [Axis; n], counts: [Int; n], strides: [Int; n], pub readonly size: Size }

spec fn is_good(axis: Axis) -> Bool {
  axis.from <= axis.to and axis.step > 0 and axis.tolerance > 0
}

pub fn Grid.new(axes: [Axis; n]) -> Grid<n> fails GridError {
  // The last bad axis is refused for its own reason, whatever the others are.
  claim every at, axis in axes {
    if every later in at + 1..n { is_good(axes[later]) } {
      (fails :reversed(at)) == (axis.to < axis.from)
        and (fails :step_not_positive(at)) == (axis.from <= axis.to and axis.step <= 0)
        and (fails :tolerance_not_positive(at))
          == (axis.from <= axis.to and axis.step > 0 and axis.tolerance <= 0)
    }
  }

  for at, axis in reverse axes {
    if axis.to < axis.from { fail :reversed(at) }
    if axis.step <= 0 { fail :step_not_positive(at) }
    if axis.tolerance <= 0 { fail :tolerance_not_positive(at) }
  }

  var counts = [0; n], strides = [0; n], size: Size = 1
  for at, axis in reverse axes {
    span = axis.to.units.checked_sub(axis.from.units) else fail :too_large
    counts[at] = span.ceil_div(axis.step.units).checked_add(1) else fail :too_large
    strides[at] = size
    product = counts[at].checked_mul(size) else fail :too_large
    size = Size.of(product) else fail :too_large
  }

  Grid { axes, counts, strides, size }
}

pub fn Grid.point(self, index: Int) -> [Amount; n] {
  var point = [Amount(0); n]
  for at, axis in @axes {
    steps = @steps_along(at, index)
    point[at] = if steps == @counts[at] - 1 { axis.to } else { axis.from + axis.step * steps }
  }

  point
}

// Moves a point on to the one with the next index, without the divisions that `point` takes.
pub inline fn Grid.advance(self, edit point: [Amount; n]) {
  for at, axis in reverse @axes {
    if point[at] < axis.to {
      point[at] += min(axis.step, axis.to - point[at])
      return
    }

    point[at] = axis.from
  }
}

// Calls `visit` with the indexes of each point and the next one along an axis, in order.
pub inline fn Grid.each_pair(self, axis: Int, visit: fn(Int, Int)) {
  stride = @strides[axis]
  for first in 0..@size by stride * @counts[axis] {
    for low in first..first + stride * (@counts[axis] - 1) { visit(low, low + stride) }
  }
}

fn Grid.steps_along(self, axis: Int, index: Int) -> Int { index / @strides[axis] % @counts[axis] }
