import random { Rng }

import ../braking { Axis, Case, Encounter, Setup, Timings, lead_car }
import ../tests/fixtures { one_stage }
import ./narrowing

const brief = Setup { rule: one_stage(2), time_limit: 1 }

// It may have a single value, end partway through a step, and go unrefined.
fn any_axis(edit rng: Rng) -> Axis {
  from = Amount.units(rng.below(20) - 10)
  Axis {
    from,
    to: from + Amount.units(rng.below(4) * rng.below(5)),
    step: Amount.units(3 + rng.below(6)),
    tolerance: Amount.units(1 + rng.below(3)),
  }
}

// A point's ending has nothing to do with its neighbors'.
fn any_ending(seed: u32, point: [Amount; 3]) -> Encounter {
  var rng =
    random.new(seed + 100 * (100 * (100 + point[0].units) + point[1].units) + point[2].units)
  match rng.below(6) {
    0 => lead_car(10, 1)
    1 => lead_car(1, 100)
    else => lead_car(1, 1)
  }
}

fn grid_values(axis: Axis) -> List<Amount> {
  var values = List<Amount>()
  for units in axis.from.units..axis.to.units by axis.step.units {
    values.push(Amount.units(units))
  }

  values + [axis.to]
}

// Takes the lines from the axes, and walks along each in order.
fn walk_lines(cases: [Case<3>], axes: [Axis; 3], axis: Int, from: End) -> List<braking.Row<3>> {
  [outer, inner] = [0, 1, 2].filter(other => other != axis) else panic("there are two others")
  var table = List<braking.Row<3>>()
  for a in grid_values(axes[outer]) {
    for b in grid_values(axes[inner]) {
      var line = cases.filter(case => case.point[outer] == a and case.point[inner] == b)
      line.sort_by(case => case.point[axis])
      if from == :high { line.reverse() }

      pass_count = line.find_where(case => not case.run.is_pass()) else line.size
      stop = line.get(pass_count)
      table.push(Row {
        others: [a, b],
        safe_limit: line[..pass_count].last(),
        first_contact: line.first_where(case => case.run.impact() is not none),
        undecided: if stop?.run.outcome == :undecided { stop } else { none },
      })
    }
  }

  table
}

test "the random family has every kind of ending" {
  runs = List.filled_by(50, seed => braking.simulate(brief, any_ending(u32(seed), [0, 0, 0])))
  expect Verdict.all.all(wanted => runs.any(run => narrowing.verdict(run) == wanted))
}

test "either kind of report gives the table that walking its lines does" (seed: u32) {
  var rng = random.new(seed)
  axes = [any_axis(edit rng), any_axis(edit rng), any_axis(edit rng)]
  report = braking.find_boundaries(brief, axes, point => any_ending(seed, point))
  timed = braking.find_worst_boundaries(brief, axes, point => any_ending(seed, point), Timings {})
  for axis in 0..3 {
    for from in End.all {
      expected = walk_lines(report.cases, axes, axis, from)
      expect report.safe_limits(axis, from) == expected
      expect timed.safe_limits(axis, from).map(row => {
        (row.others, row.safe_limit?.point, row.first_contact?.point, row.undecided?.point)
      })
        == expected.map(
          row => (row.others, row.safe_limit?.point, row.first_contact?.point, row.undecided?.point)
        )
    }
  }
}

test "a line may run to the ends of an Amount's range" {
  (least, most) = (Amount.units(Int.min_value()), Amount.units(Int.max_value()))
  (axis, from) = each(
    (Axis { from: least, to: least + 1, step: 1 }, End.high),
    (Axis { from: most - 1, to: most, step: 1 }, End.low),
  )

  [row] = braking.find_boundaries(brief, [axis], _ => lead_car(1, 1)).safe_limits(0, from)
    else panic("there's one row")
  expect row.safe_limit?.point == [if from == :high { least } else { most }]
}
