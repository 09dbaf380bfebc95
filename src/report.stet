// What a search finds.

import parallel

import ./any_case { AnyCase }
import ./case_lists { blank_cases, map_pages }
import ./encounter { Encounter }
import ./limits { End, NoSuchAxis, Row }
import ./line { is_true_table }
import ./outcome { Run }
import ./plain
import ./setup { Setup }
import ./units { Amount }

// The encounter that the family gave for a point, which has a value for each axis, and its run.
pub data Case<n> {
  point: [Amount; n],
  encounter: Encounter,
  run: Run,
  // The car braked hard, though it would have passed without braking at all.
  is_needless_stop: Bool,
}

pub Case<n> is AnyCase<n> {
  fn point(self) -> [Amount; n] { @point }
  fn encounter(self) -> Encounter { @encounter }
  fn run(self) -> Run { @run }

  spec fn is_replayed(self, setup: Setup) -> Bool { @run == plain.simulate(setup, @encounter) }
}

// Two cases that differ only along `axis`, by at most its tolerance. One passes and the other ends
// in contact. Either may have the lower value.
pub data Boundary<n> { axis: Int, passing: Case<n>, failing: Case<n> }

pub data Report<n> {
  // Every case that was run. The first `grid_size` are the grid's, and the rest narrowed it down.
  cases: List<Case<n>>,
  grid_size: Size,
  // By axis, and then in the grid's order.
  boundaries: List<Boundary<n>>,
}

// The cases that ended in contact. Each one's `run.impact()` has its speeds.
pub fn Report.contacts(self) -> List<Case<n>> {
  select(@cases, case => case.run.outcome is :contact(_))
}

pub fn Report.needless_stops(self) -> List<Case<n>> {
  select(@cases, case => case.is_needless_stop)
}

// The cases that neither passed nor ended in contact. A boundary may be hidden among them.
pub fn Report.undecided(self) -> List<Case<n>> {
  select(@cases, case => case.run.outcome is :undecided)
}

// The safe limit and the first contact of each line along `axis`, going `from` one of its ends, and
// any undecided case that cut the limit short. A line is the cases that share a grid value on each
// other axis, and the rows are in the grid's order. It runs nothing, so it's only as fine as the
// search was.
pub fn Report.safe_limits(self, axis: Int, from: End = :low) -> List<Row<Case<n>, n>>
    fails NoSuchAxis {
  require n > 0
  claim succeeds == (0 <= axis < n)
  claim if succeeds { is_true_table(result, @cases, axis, from) }

  limits.rows(@cases, @grid_size, axis, from)
}

// A core looks through this many cases at a time.
const part_size = 2048

// What `cases.filter(keep)` gives. Cases are large, so all cores look and copy, into a list of just
// the right size.
inline fn select<n>(cases: [Case<n>], keep: pure fn(Case<n>) -> Bool) -> List<Case<n>> {
  picks = parallel.filled_by(cases.size.ceil_div(part_size), k => {
    var picked = List<u16>()
    for at, case in cases.chunk_up_to(k, part_size) {
      if keep(case) { picked.push(u16(at)) }
    }

    picked
  })

  var bounds: List<Int> = [0], count = 0
  for picked in picks {
    count += picked.size
    bounds.push(count)
  }

  var kept = blank_cases<n>(count)
  map_pages(edit kept)
  parallel.parts(edit kept, bounds, (k, edit part) => {
    for to, at in picks[k] { part[to] = cases[k * part_size + at] }
  })

  kept
}
