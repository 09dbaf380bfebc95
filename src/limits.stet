// Reads the safe limit of each line from a report's cases. It knows a case only by its point and
// its verdict, so it serves both kinds of report.

import ./narrowing { Verdict }
import ./units { Amount }

// The end of an axis that a table starts from.
pub type End = low | high

// One line of a report. `others` has its values on the other axes, in their order.
pub data Row<C, n> {
  others: [Amount; n - 1],
  // Going from the chosen end, the last case before any that ends in contact or is undecided.
  safe_limit: C?,
  first_contact: C?,
}

// A table was asked for along `axis`, which isn't a position in the report's list of axes.
pub data NoSuchAxis { axis: Int }

pub NoSuchAxis is Shown {
  fn text(self) -> Text { "the report has no axis {@axis}" }
}

// A row for each line along `axis`, in the grid's order. The first `grid_size` cases are the
// grid's.
pub fn rows<C: Plain, n>(
  cases: [C],
  grid_size: Size,
  axis: Int,
  from: End,
  point_of: pure fn(C) -> [Amount; n],
  verdict_of: pure fn(C) -> Verdict,
) -> List<Row<C, n>> fails NoSuchAxis {
  require n > 0

  if not 0 <= axis < n { fail NoSuchAxis { axis } }

  var lines = Map<[Amount; n - 1], List<Mark>>()
  for at, case in cases {
    point = point_of(case)
    others = without<n>(point, axis)
    mark = Mark { at, value: point[axis], verdict: verdict_of(case) }

    // Only the grid starts a line. A case that narrowed another axis down lies between two.
    if at < grid_size or lines.has(others) { lines.get_or_insert(others, []).push(mark) }
  }

  lines.map((others, line) => Row {
    others,
    safe_limit: safe_limit(line, from).map(mark => cases[mark.at]),
    first_contact: first(line, from, mark => mark.verdict == :contact).map(mark => cases[mark.at]),
  })
}

fn without<n>(point: [Amount; n], axis: Int) -> [Amount; n - 1] {
  var others = [Amount(0); n - 1]
  for at, edit value in others {
    value = point[if at < axis { at } else { at + 1 }]
  }

  others
}

// A case on a line: its index in the report, its value on the table's axis, and how it ended.
data Mark { at: Int, value: Amount, verdict: Verdict }

// An undecided case ends the safe stretch too, since with more time it might have ended in contact.
fn safe_limit(line: [Mark], from: End) -> Mark? {
  stop = first(line, from, mark => mark.verdict != :pass)
  first(
    line,
    from.opposite(),
    mark => stop is not some(end) or from.is_before(mark.value, end.value),
  )
}

// The first mark that's wanted, going from one end. A line's marks are in no order.
fn first(line: [Mark], from: End, is_wanted: pure fn(Mark) -> Bool) -> Mark? {
  var nearest: Mark? = none
  for mark in line {
    if not is_wanted(mark) { continue }
    if nearest is not some(best) or from.is_before(mark.value, best.value) { nearest = mark }
  }

  nearest
}

fn End.is_before(self, a: Amount, b: Amount) -> Bool {
  match self {
    :low => a < b
    :high => a > b
  }
}

fn End.opposite(self) -> End {
  match self {
    :low => :high
    :high => :low
  }
}
