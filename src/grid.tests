const unit = Axis { from: 0, to: 1, step: 1 }

fn Grid.pairs(self, axis: Int) -> List<(Int, Int)> {
  var pairs = List<(Int, Int)>()
  @each_pair(axis, (low, high) => pairs.push((low, high)))
  pairs
}

test "a grid has every combination, and both ends of each axis" {
  grid = Grid<2>.new([unit, Axis { from: -1, to: 0.5, step: 1 }])
  points = List.filled_by(grid.size, index => grid.point(index))
  expect points == [[0, -1], [0, 0], [0, 0.5], [1, -1], [1, 0], [1, 0.5]]
  expect grid.pairs(0) == [(0, 3), (1, 4), (2, 5)]
  expect grid.pairs(1) == [(0, 1), (1, 2), (3, 4), (4, 5)]

  var point = copy points[0]
  for next in points[1..] {
    grid.advance(edit point)
    expect point == next
  }
}

test "an axis may have a single value" {
  grid = Grid<1>.new([Axis { from: 3, to: 3, step: 1 }])
  expect grid.size == 1 and grid.point(0) == [3] and grid.pairs(0).is_empty()
}

test "a bad axis is refused by its position" {
  expect Grid<2>.new([unit, Axis { ..unit, to: -1 }]) fails :reversed(1)
  expect Grid<2>.new([Axis { ..unit, step: 0 }, unit]) fails :step_not_positive(0)
  expect Grid<2>.new([unit, Axis { ..unit, tolerance: 0 }]) fails :tolerance_not_positive(1)
  expect "{GridError.reversed(1)}" == "axis 1 ends before it begins"

  long = Axis { from: 0, to: 1_000_000_000, step: 0.01 }
  expect Grid<2>.new([long, long]) fails :too_large
}

test "any axis is refused, or runs upward from end to end" (axis: Axis) {
  grid = Grid<1>.new([axis]) catch _ { return }
  expect grid.point(0) == [axis.from] and grid.point(grid.size - 1) == [axis.to]
  expect grid.size == 1 or grid.point(grid.size - 2)[0] < axis.to
}
