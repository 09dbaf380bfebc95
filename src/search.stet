// What the two searches share. Each runs a grid in the vector version, bisects between neighbors
// that end differently, and has the plain version confirm each boundary.
//
// ordinary_search.stet and timed_search.stet have what differs, which is how points become cases,
// and how a boundary's cases are replayed.

import parallel

import ./any_case { AnyCase }
import ./boundary { check_straddles, is_boundary }
import ./encounter { Encounter }
import ./grid { Axis, Grid, GridError }
import ./narrowing { Narrowing, Pair, Verdict }
import ./replayer { Replayer }
import ./setup { Setup }
import ./units { Amount }

// There's a verdict for each case so far, and any cases beyond those are spare room. The verdicts
// are kept apart since they're far quicker to look through.
pub data Results<C> { cases: List<C>, verdicts: List<Verdict> }

// A report whose boundaries have their cases by index.
pub data Findings<C> { cases: List<C>, grid_size: Size, pairs: List<Pair> }

// Runs the grid and narrows it down, within the limit on cases. `run_grid` and `run_points` each
// give every point a case and a verdict, in order.
pub inline fn explore<C: Plain, n, E>(
  axes: [Axis; n],
  max_cases: Int,
  run_grid: fn(Grid<n>) -> Results<C> fails E,
  run_points: fn(edit Results<C>, [[Amount; n]]) fails E,
) -> Findings<C> fails GridError | E {
  grid = Grid<n>.new(axes)
  if grid.size > max_cases { fail GridError.too_large }
  var results = run_grid(grid)
  var narrowing = Narrowing<n>.new(grid, axes, results.verdicts)
  while narrowing.next_round(results.verdicts, max_cases) is some(middles) {
    run_points(edit results, middles)
  }

  pairs = narrowing.finish(results.verdicts)
  results.cases.truncate(results.verdicts.size)
  Findings { cases: take results.cases, grid_size: grid.size, pairs }
}

spec fn is_confirmed<C: AnyCase<n>, n, E>(
  setup: Setup,
  axes: [Axis; n],
  family: pure fn([Amount; n]) -> Encounter fails E,
  cases: [C],
  pair: Pair,
) -> Bool {
  opaque
  cases.get(pair.passing) is some(passing)
    and cases.get(pair.failing) is some(failing)
    and is_boundary(setup, axes, family, pair.axis, passing, failing)
}

// Panics unless each pair is a true boundary. `confirm` is given its passing and its failing case,
// and has to panic unless the plain version agrees with both.
pub fn confirm_all<C: AnyCase<n>, n, E>(
  setup: Setup,
  axes: [Axis; n],
  family: pure fn([Amount; n]) -> Encounter fails E,
  findings: Findings<C>,
  confirm: pure fn(Replayer, C, C),
) fails E {
  claim if succeeds {
    every pair in findings.pairs { is_confirmed(setup, axes, family, findings.cases, pair) }
  }

  Findings { cases, pairs, .. } = findings
  replayer = Replayer.new(setup)
  parallel.each_index(pairs.size, k => {
    (passing, failing) = (cases[pairs[k].passing], cases[pairs[k].failing])
    check_straddles(axes, family, pairs[k].axis, passing, failing)
    confirm(replayer, passing, failing)
    prove is_confirmed(setup, axes, family, cases, pairs[k])
  })
}
