// Reads the safe limit of each line from a report's cases. It knows a case only by its point and
// its run, so it serves both kinds of report.

import ./narrowing { Verdict, verdict }
import ./outcome { Run }
import ./units { Amount }

// The end of an axis that a table starts from.
pub type End = low | high

// One line of a report. `others` has its values on the other axes, in their order.
pub data Row<C, n> {
  others: [Amount; n - 1],
  // Going from the chosen end, the last case before any that ends in contact or is undecided.
  safe_limit: C?,
  first_contact: C?,
  // The first case that doesn't pass, if it's undecided. That's what ended the safe stretch.
  undecided: C? = none,
}

// A table was asked for along `axis`, which isn't a position in the report's list of axes.
pub data NoSuchAxis { axis: Int }

pub NoSuchAxis is Shown {
  fn text(self) -> Text { "the report has no axis {@axis}" }
}

// How far a value lies in the direction that a table goes.
spec fn progress(value: Amount, from: End) -> Int {
  if from == :low { value.units } else { -value.units }
}

// Whether the row's safe limit is a case on its line, and the line passes all the way to it. Any
// case beyond it, or any at all if there's no limit, is at or beyond one that doesn't pass.
pub spec fn has_safe_limit<C: Plain, n>(
  row: Row<C, n>,
  cases: [C],
  axis: Int,
  from: End,
  point_of: pure fn(C) -> [Amount; n],
  run_of: pure fn(C) -> Run,
) -> Bool {
  require 0 <= axis < n

  (row.safe_limit is not some(limit)
      or (without<n>(point_of(limit), axis) == row.others
        and any case in cases { identical(case, limit) }))
    and every case in cases {
      if without<n>(point_of(case), axis) == row.others {
        here = progress(point_of(case)[axis], from)
        if row.safe_limit is some(limit) and here <= progress(point_of(limit)[axis], from) {
          run_of(case).outcome is :stopped | :clear
        } else {
          any other in cases {
            without<n>(point_of(other), axis) == row.others
              and progress(point_of(other)[axis], from) <= here
              and run_of(other).outcome is :contact(_) | :undecided
          }
        }
      }
    }
}

// Whether the row's first contact is a contact on its line, and no other comes before it. It's
// only missing if the line has none.
pub spec fn has_first_contact<C: Plain, n>(
  row: Row<C, n>,
  cases: [C],
  axis: Int,
  from: End,
  point_of: pure fn(C) -> [Amount; n],
  run_of: pure fn(C) -> Run,
) -> Bool {
  require 0 <= axis < n

  (row.first_contact is not some(contact)
      or (without<n>(point_of(contact), axis) == row.others
        and run_of(contact).outcome is :contact(_)
        and any case in cases { identical(case, contact) }))
    and every case in cases {
      if without<n>(point_of(case), axis) == row.others and run_of(case).outcome is :contact(_) {
        row.first_contact is some(contact)
          and progress(point_of(contact)[axis], from) <= progress(point_of(case)[axis], from)
      }
    }
}

// Whether the row's undecided case is one on its line, and the line passes all the way to it. If
// there's none, any undecided case on the line is at or beyond the first contact.
pub spec fn has_undecided<C: Plain, n>(
  row: Row<C, n>,
  cases: [C],
  axis: Int,
  from: End,
  point_of: pure fn(C) -> [Amount; n],
  run_of: pure fn(C) -> Run,
) -> Bool {
  require 0 <= axis < n

  (row.undecided is not some(stop)
      or (without<n>(point_of(stop), axis) == row.others
        and run_of(stop).outcome is :undecided
        and any case in cases { identical(case, stop) }))
    and every case in cases {
      if without<n>(point_of(case), axis) == row.others {
        here = progress(point_of(case)[axis], from)
        if row.undecided is some(stop) {
          run_of(case).outcome is :stopped | :clear or progress(point_of(stop)[axis], from) <= here
        } else if run_of(case).outcome is :undecided {
          row.first_contact is some(contact) and progress(point_of(contact)[axis], from) <= here
        } else {
          true
        }
      }
    }
}

// Whether the row's whole line passes, and its safe limit is at the far end.
pub spec fn is_safe_to_far_end<C: Plain, n>(
  row: Row<C, n>,
  cases: [C],
  axis: Int,
  from: End,
  point_of: pure fn(C) -> [Amount; n],
  run_of: pure fn(C) -> Run,
) -> Bool {
  require 0 <= axis < n

  every case in cases {
    if without<n>(point_of(case), axis) == row.others {
      run_of(case).outcome is :stopped | :clear
        and row.safe_limit is some(limit)
        and progress(point_of(case)[axis], from) <= progress(point_of(limit)[axis], from)
    }
  }
}

// Whether a user who quotes `limit` would take it that `point` is safe.
pub spec fn is_covered<n>(point: [Amount; n], limit: [Amount; n], axis: Int, from: End) -> Bool {
  every at in 0..n {
    point[at] == limit[at] or (at == axis and (point[at] < limit[at]) == (from == :low))
  }
}

// A row for each line along `axis`, in the grid's order. The grid has the first `grid_size` cases.
pub fn rows<C: Plain, n>(
  cases: [C],
  grid_size: Size,
  axis: Int,
  from: End,
  point_of: pure fn(C) -> [Amount; n],
  run_of: pure fn(C) -> Run,
) -> List<Row<C, n>> fails NoSuchAxis {
  require n > 0
  claim succeeds == (0 <= axis < n)
  claim if succeeds {
    every row in result {
      has_safe_limit(row, cases, axis, from, point_of, run_of)
        and has_first_contact(row, cases, axis, from, point_of, run_of)
        and has_undecided(row, cases, axis, from, point_of, run_of)
    }
  }

  claim if succeeds {
    every at, case in cases {
      at >= grid_size or any row in result { row.others == without<n>(point_of(case), axis) }
    }
  }

  if not 0 <= axis < n { fail NoSuchAxis { axis } }
  lines = lines_along(cases, grid_size, axis, point_of)
  lines.map((others, line) => row_for(others, line, cases, axis, from, point_of, run_of))
}

// Whether `line` has the indexes of just the cases whose other values are `others`.
spec fn is_line<C: Plain, n>(
  line: [Int],
  others: [Amount; n - 1],
  cases: [C],
  axis: Int,
  point_of: pure fn(C) -> [Amount; n],
) -> Bool {
  require 0 <= axis < n

  every at in line {
    0 <= at < cases.size and without<n>(point_of(cases[at]), axis) == others
  } and every at, case in cases { without<n>(point_of(case), axis) != others or line.has(at) }
}

// The indexes of each line's cases, by its values on the other axes.
fn lines_along<C: Plain, n>(
  cases: [C],
  grid_size: Size,
  axis: Int,
  point_of: pure fn(C) -> [Amount; n],
) -> Map<[Amount; n - 1], List<Int>> {
  require 0 <= axis < n
  claim every others, line in result { is_line(line, others, cases, axis, point_of) }
  claim every at, case in cases {
    at >= grid_size or result.has(without<n>(point_of(case), axis))
  }

  var lines = Map<[Amount; n - 1], List<Int>>()
  for at, case in cases {
    invariant every others, line in lines { is_line(line, others, cases[..at], axis, point_of) }
    invariant every k in 0..min(at, grid_size) { lines.has(without<n>(point_of(cases[k]), axis)) }

    // Only the grid starts a line. A case that narrowed another axis down lies between two.
    others = without<n>(point_of(case), axis)
    if at < grid_size or lines.has(others) { lines.get_or_insert(others, []).push(at) }
  }

  lines
}

// The point's values on every axis but one.
fn without<n>(point: [Amount; n], axis: Int) -> [Amount; n - 1] {
  claim every at, value in result {
    value == if at < axis { point[at] } else { point[at + 1] }
  }

  var others = [Amount(0); n - 1]
  for at, edit value in others {
    value = point[if at < axis { at } else { at + 1 }]
  }

  others
}

fn row_for<C: Plain, n>(
  others: [Amount; n - 1],
  line: [Int],
  cases: [C],
  axis: Int,
  from: End,
  point_of: pure fn(C) -> [Amount; n],
  run_of: pure fn(C) -> Run,
) -> Row<C, n> {
  require 0 <= axis < n

  // This isn't a `proved require`, since an importer's release can't prove one in `rows`'s closure.
  claim if is_line(line, others, cases, axis, point_of) {
    has_safe_limit(result, cases, axis, from, point_of, run_of)
      and has_first_contact(result, cases, axis, from, point_of, run_of)
      and has_undecided(result, cases, axis, from, point_of, run_of)
  }

  marks = line.map(at => Mark {
    at,
    value: point_of(cases[at])[axis],
    verdict: verdict(run_of(cases[at])),
  })

  // An undecided case ends the safe stretch too, since with more time it might have ended in
  // contact.
  stop = first(marks, from, mark => mark.verdict != :pass)
  Row {
    others,
    safe_limit: last_before(marks, from, stop).map(mark => cases[mark.at]),
    first_contact: first(marks, from, mark => mark.verdict == :contact).map(mark => cases[mark.at]),
    undecided: if stop is some(mark) and mark.verdict == :undecided {
      cases[mark.at]
    } else {
      none
    },
  }
}

// A case on a line: its index in the report, its value on the table's axis, and how it ended.
data Mark { at: Int, value: Amount, verdict: Verdict }

// The last mark before `stop`, or the far end if there's no stop.
fn last_before(line: [Mark], from: End, stop: Mark?) -> Mark? {
  first(
    line,
    from.opposite(),
    mark => stop is not some(end) or from.is_before(mark.value, end.value),
  )
}

// The first mark that's wanted, going from one end. A line's marks are in no order.
fn first(line: [Mark], from: End, is_wanted: pure fn(Mark) -> Bool) -> Mark? {
  claim if result is some(found) { line.has(found) and is_wanted(found) }
  claim every mark in line {
    if is_wanted(mark) {
      result is some(found) and progress(found.value, from) <= progress(mark.value, from)
    }
  }

  var nearest: Mark? = none
  for mark in line {
    if not is_wanted(mark) { continue }
    if nearest is not some(best) or from.is_before(mark.value, best.value) { nearest = mark }
  }

  nearest
}

fn End.is_before(self, a: Amount, b: Amount) -> Bool {
  match self {
    :low => a < b
    :high => a > b
  }
}

fn End.opposite(self) -> End {
  match self {
    :low => :high
    :high => :low
  }
}
