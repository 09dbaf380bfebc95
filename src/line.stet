// What a row of a table should say about its line, for claims to speak of. None of this is ever
// run, and it calls none of the code that it judges.

import ./any_case { AnyCase }
import ./limits { End, Row }
import ./units { Amount }

// Of a report's `cases`, those that have the values `others` on every axis but `axis`, taken `from`
// one end of that.
pub spec data Line<C: AnyCase<n>, n> {
  cases: List<C>,
  axis: Int,
  from: End,
  others: [Amount; n - 1],
} where 0 <= axis < n

// Whether a case's point is on the line.
spec fn Line.meets(self, case: C) -> Bool {
  every at, value in @others {
    value == case.point()[if at < @axis { at } else { at + 1 }]
  }
}

// Whether it's also one of the report's cases.
spec fn Line.has(self, case: C) -> Bool {
  @meets(case) and any other in @cases { identical(other, case) }
}

// How far along the line a case is.
spec fn Line.place(self, case: C) -> Int { progress(case.point()[@axis], @from) }

pub spec fn progress(value: Amount, from: End) -> Int {
  if from == :low { value.units } else { -value.units }
}

spec fn passes<C: AnyCase<n>, n>(case: C) -> Bool { case.run().outcome is :stopped | :clear }

// Whether each of a row's three cases is the right one.
pub spec fn Line.is_described_by(self, row: Row<C, n>) -> Bool {
  @has_safe_limit(row) and @has_first_contact(row) and @has_undecided(row)
}

// The safe limit is a case on the line, and the line passes all the way to it. Any case beyond it,
// or any at all if there's no limit, is at or beyond one that doesn't pass.
spec fn Line.has_safe_limit(self, row: Row<C, n>) -> Bool {
  (row.safe_limit is not some(limit) or @has(limit)) and every case in @cases {
    if @meets(case) {
      if row.safe_limit is some(limit) and @place(case) <= @place(limit) {
        passes<C, n>(case)
      } else {
        any other in @cases {
          @meets(other) and @place(other) <= @place(case) and not passes<C, n>(other)
        }
      }
    }
  }
}

// The first contact is a contact on the line, and no other comes before it. It's only missing if
// the line has none.
spec fn Line.has_first_contact(self, row: Row<C, n>) -> Bool {
  (row.first_contact is not some(contact)
      or (@has(contact) and contact.run().outcome is :contact(_)))
    and every case in @cases {
      if @meets(case) and case.run().outcome is :contact(_) {
        row.first_contact is some(contact) and @place(contact) <= @place(case)
      }
    }
}

// The undecided case is one on the line, and the line passes all the way to it. If there's none,
// any undecided case on the line is at or beyond the first contact.
spec fn Line.has_undecided(self, row: Row<C, n>) -> Bool {
  (row.undecided is not some(stop) or (@has(stop) and stop.run().outcome is :undecided))
    and every case in @cases {
      if @meets(case) {
        if row.undecided is some(stop) {
          passes<C, n>(case) or @place(stop) <= @place(case)
        } else {
          case.run().outcome is not :undecided
            or (row.first_contact is some(contact) and @place(contact) <= @place(case))
        }
      }
    }
}

// Whether a user can quote the row without being misled. It follows from the above.
spec fn Line.is_safe_to_quote(self, row: Row<C, n>) -> Bool {
  shows_nothing_wrong = row.first_contact is none and row.undecided is none
  (row.safe_limit is not some(limit) or @is_safe_up_to(limit))
    and (not shows_nothing_wrong or @is_safe_to_far_end(row))
}

pub proof fn right_row_is_safe_to_quote<C: AnyCase<n>, n>(line: Line<C, n>, row: Row<C, n>) {
  require line.is_described_by(row)
  claim line.is_safe_to_quote(row)
}

// Nothing that a user would take `limit` to vouch for ended in contact, or ran out of time.
spec fn Line.is_safe_up_to(self, limit: C) -> Bool {
  every case in @cases {
    is_vouched_for = every at in 0..n {
      (value, last) = (case.point()[at], limit.point()[at])
      value == last or (at == @axis and (value < last) == (@from == :low))
    }

    if is_vouched_for { passes<C, n>(case) }
  }
}

// The whole line passes, and the safe limit is at its far end.
spec fn Line.is_safe_to_far_end(self, row: Row<C, n>) -> Bool {
  every case in @cases {
    if @meets(case) {
      passes<C, n>(case) and row.safe_limit is some(limit) and @place(case) <= @place(limit)
    }
  }
}

// What both kinds of report claim of a table. Its second part follows from its first, and is
// only here because an importer's proofs can't call the lemma that says so.
pub spec fn is_true_table<C: AnyCase<n>, n>(
  rows: [Row<C, n>],
  cases: [C],
  axis: Int,
  from: End,
) -> Bool {
  require 0 <= axis < n

  every row in rows {
    line = Line<C, n> { cases, axis, from, others: row.others }
    line.is_described_by(row) and line.is_safe_to_quote(row)
  }
}
