// Reads the safe limit of each line from a report's cases. It serves both kinds of report.
// line.stet says what a row should hold.

import ./any_case { AnyCase }
import ./line { Line, is_true_table, progress }
import ./narrowing { Verdict, verdict }
import ./units { Amount }

// The end of an axis that a table starts from.
pub type End = low | high

// One line of a report. `others` has its values on the other axes, in their order.
pub data Row<C, n> {
  others: [Amount; n - 1],
  // Going from the chosen end, the last case before any that ends in contact or is undecided.
  safe_limit: C?,
  first_contact: C?,
  // The first case that doesn't pass, if it's undecided. That's what ended the safe stretch.
  undecided: C? = none,
}

// A table was asked for along `axis`, which isn't a position in the report's list of axes.
pub data NoSuchAxis { axis: Int }

pub NoSuchAxis is Shown {
  fn text(self) -> Text { "the report has no axis {@axis}" }
}

// A row for each line along `axis`, in the grid's order. The grid has the first `grid_size` cases.
pub fn rows<C: AnyCase<n>, n>(cases: [C], grid_size: Size, axis: Int, from: End) -> List<Row<C, n>>
    fails NoSuchAxis {
  require n > 0
  claim succeeds == (0 <= axis < n)
  claim if succeeds { is_true_table(result, cases, axis, from) }
  claim if succeeds {
    every at, case in cases {
      at >= grid_size or any row in result { row.others == without<n>(case.point(), axis) }
    }
  }

  if not 0 <= axis < n { fail NoSuchAxis { axis } }
  lines = lines_along<C, n>(cases, grid_size, axis)
  lines.map((others, line) => row_for(others, line, cases, axis, from))
}

// Whether `line` has the indexes of just the cases whose other values are `others`.
spec fn is_line<C: AnyCase<n>, n>(
  line: [Int],
  others: [Amount; n - 1],
  cases: [C],
  axis: Int,
) -> Bool {
  require 0 <= axis < n

  every at in line {
    0 <= at < cases.size and without<n>(cases[at].point(), axis) == others
  } and every at, case in cases { without<n>(case.point(), axis) != others or line.has(at) }
}

// The indexes of each line's cases, by its values on the other axes.
fn lines_along<C: AnyCase<n>, n>(
  cases: [C],
  grid_size: Size,
  axis: Int,
) -> Map<[Amount; n - 1], List<Int>> {
  require 0 <= axis < n
  claim every others, line in result { is_line(line, others, cases, axis) }
  claim every at, case in cases {
    at >= grid_size or result.has(without<n>(case.point(), axis))
  }

  var lines = Map<[Amount; n - 1], List<Int>>()
  for at, case in cases {
    invariant every others, line in lines { is_line(line, others, cases[..at], axis) }
    invariant every k in 0..min(at, grid_size) { lines.has(without<n>(cases[k].point(), axis)) }

    // Only the grid starts a line. A case that narrowed another axis down lies between two.
    others = without<n>(case.point(), axis)
    if at < grid_size or lines.has(others) { lines.get_or_insert(others, []).push(at) }
  }

  lines
}

// The point's values on every axis but one.
fn without<n>(point: [Amount; n], axis: Int) -> [Amount; n - 1] {
  claim every at, value in result {
    value == if at < axis { point[at] } else { point[at + 1] }
  }

  var others = [Amount(0); n - 1]
  for at, edit value in others {
    value = point[if at < axis { at } else { at + 1 }]
  }

  others
}

fn row_for<C: AnyCase<n>, n>(
  others: [Amount; n - 1],
  line: [Int],
  cases: [C],
  axis: Int,
  from: End,
) -> Row<C, n> {
  require 0 <= axis < n

  // This isn't a `proved require`, since an importer's release can't prove one in `rows`'s closure.
  claim if is_line(line, others, cases, axis) {
    Line<C, n> { cases, axis, from, others }.is_described_by(result)
  }

  marks =
    line.map(at => Mark { at, value: cases[at].point()[axis], verdict: verdict(cases[at].run()) })

  // An undecided case ends the safe stretch too, since with more time it might have ended in
  // contact.
  stop = first(marks, from, mark => mark.verdict != :pass)
  Row {
    others,
    safe_limit: last_before(marks, from, stop).map(mark => cases[mark.at]),
    first_contact: first(marks, from, mark => mark.verdict == :contact).map(mark => cases[mark.at]),
    undecided: if stop is some(mark) and mark.verdict == :undecided {
      cases[mark.at]
    } else {
      none
    },
  }
}

// A case on a line: its index in the report, its value on the table's axis, and how it ended.
data Mark { at: Int, value: Amount, verdict: Verdict }

// The last mark before `stop`, or the far end if there's no stop.
fn last_before(line: [Mark], from: End, stop: Mark?) -> Mark? {
  first(
    line,
    from.opposite(),
    mark => stop is not some(end) or from.is_before(mark.value, end.value),
  )
}

// The first mark that's wanted, going from one end. A line's marks are in no order.
fn first(line: [Mark], from: End, is_wanted: pure fn(Mark) -> Bool) -> Mark? {
  claim if result is some(found) { line.has(found) and is_wanted(found) }
  claim every mark in line {
    if is_wanted(mark) {
      result is some(found) and progress(found.value, from) <= progress(mark.value, from)
    }
  }

  var nearest: Mark? = none
  for mark in line {
    if not is_wanted(mark) { continue }
    if nearest is not some(best) or from.is_before(mark.value, best.value) { nearest = mark }
  }

  nearest
}

fn End.is_before(self, a: Amount, b: Amount) -> Bool {
  match self {
    :low => a < b
    :high => a > b
  }
}

fn End.opposite(self) -> End {
  match self {
    :low => :high
    :high => :low
  }
}
