// What a search against the worst timing finds. It has its own types, so that the cases of any
// other search, which are nearly all of its memory, have no timings to hold.

import ./any_case { AnyCase }
import ./encounter { Encounter }
import ./limits { End, NoSuchAxis, Row }
import ./line { is_true_table }
import ./outcome { Run }
import ./plain
import ./setup { Setup }
import ./timing { Timing }
import ./units { Amount }

// The encounter that the family gave for a point, its worst run, and that run's timing.
pub data TimedCase<n> {
  point: [Amount; n],
  encounter: Encounter,
  run: Run,
  timing: Timing,
  // If the car would have passed without braking at all, the first timing at which it braked hard.
  // That needn't be the worst.
  needless_stop: Timing?,
}

pub TimedCase<n> is AnyCase<n> {
  fn point(self) -> [Amount; n] { @point }
  fn encounter(self) -> Encounter { @encounter }
  fn run(self) -> Run { @run }

  spec fn is_replayed(self, setup: Setup) -> Bool {
    @run == plain.simulate(setup.with_timing(@timing), @encounter)
  }
}

// Two cases that differ only along `axis`, by at most its tolerance. One passes at every timing,
// and the other ends in contact at its own.
pub data TimedBoundary<n> { axis: Int, passing: TimedCase<n>, failing: TimedCase<n> }

pub data TimedReport<n> {
  // A case for each point. The first `grid_size` are the grid's, and the rest narrowed it down.
  cases: List<TimedCase<n>>,
  grid_size: Size,
  // By axis, and then in the grid's order.
  boundaries: List<TimedBoundary<n>>,
}

// The cases that end in contact at some timing.
pub fn TimedReport.contacts(self) -> List<TimedCase<n>> {
  @cases.filter(case => case.run.outcome is :contact(_))
}

// The cases that are a needless stop at some timing.
pub fn TimedReport.needless_stops(self) -> List<TimedCase<n>> {
  @cases.filter(case => case.needless_stop is not none)
}

// The cases that end in contact at no timing, and are undecided at some.
pub fn TimedReport.undecided(self) -> List<TimedCase<n>> {
  @cases.filter(case => case.run.outcome is :undecided)
}

// The table that `Report.safe_limits` gives, with each case judged by its worst run.
pub fn TimedReport.safe_limits(self, axis: Int, from: End = :low) -> List<Row<TimedCase<n>, n>>
    fails NoSuchAxis {
  require n > 0
  claim succeeds == (0 <= axis < n)
  claim if succeeds { is_true_table(result, @cases, axis, from) }

  limits.rows(@cases, @grid_size, axis, from)
}
