// Bisects between grid neighbors that end differently. It knows a case only by its index and its
// verdict. The grid's cases come first, and then those of each round.

import ./grid { Axis, Grid, GridError }
import ./outcome { Run }
import ./units { Amount }

pub type Verdict = pass | contact | undecided

pub fn verdict(run: Run) -> Verdict {
  match run.outcome {
    :stopped | :clear => :pass
    :contact(_) => :contact
    :undecided => :undecided
  }
}

// Two cases, by index, that have different verdicts. `low` is at `point`, and `high` is `span`
// further along `axis`.
data Bracket<n> { axis: Int, low: Int, high: Int, point: [Amount; n], span: Amount }

pub type Narrowing<n> {
  axes: [Axis; n],
  brackets: List<Bracket<n>>,
  // Where the cases of the last round start, once there's been one.
  first_middle: Int? = none,
}

pub fn Narrowing.new(grid: Grid<n>, axes: [Axis; n], verdicts: [Verdict]) -> Narrowing<n> {
  Narrowing { axes, brackets: first_brackets(grid, axes, verdicts) }
}

// The points to run next, given the verdicts of all those so far, or none if there are no more.
// Each round halves every bracket at once, so that the lanes stay full.
pub fn Narrowing.next_round(edit self, verdicts: [Verdict], max_cases: Int) -> List<[Amount; n]>?
    fails GridError {
  claim if succeeds and result is some(middles) { verdicts.size + middles.size <= max_cases }

  if @first_middle.take() is some(first) { @brackets = halves(@brackets, @axes, first, verdicts) }
  middles = @brackets.filter_map(bracket => bracket.middle(@axes))
  if middles.is_empty() { return none }
  if verdicts.size + middles.size > max_cases { fail GridError.too_large }
  @first_middle = verdicts.size
  middles
}

// A boundary, with its cases by index.
pub data Pair { axis: Int, passing: Int, failing: Int }

// The boundaries that are left after the last round.
pub fn Narrowing.finish(take self, verdicts: [Verdict]) -> List<Pair> {
  @brackets.filter_map(bracket => bracket.pair(verdicts))
}

fn first_brackets<n>(grid: Grid<n>, axes: [Axis; n], verdicts: [Verdict]) -> List<Bracket<n>> {
  var brackets = List<Bracket<n>>()
  for axis in 0..n {
    grid.each_pair(axis, (low, high) => {
      if verdicts[low] == verdicts[high] { return }
      point = grid.point(low)
      span = min(axes[axis].step, axes[axis].to - point[axis])
      brackets.push(Bracket { axis, low, high, point, span })
    })
  }

  brackets
}

// The point halfway between the two cases, unless they're already within the axis's tolerance.
inline fn Bracket.middle(self, axes: [Axis; n]) -> [Amount; n]? {
  if @span <= axes[@axis].tolerance { return none }
  var point = @point
  point[@axis] += @span.div(2, :down)
  point
}

// Cuts each bracket that has a middle in two. The cases at their middles start at `first_middle`.
fn halves<n>(
  brackets: [Bracket<n>],
  axes: [Axis; n],
  first_middle: Int,
  verdicts: [Verdict],
) -> List<Bracket<n>> {
  var kept = List<Bracket<n>>(), middle = first_middle
  kept.reserve(brackets.size)
  for bracket in brackets {
    point = bracket.middle(axes) else {
      kept.push(bracket)
      continue
    }

    // Both halves are kept if the middle has the third verdict.
    span = bracket.span.div(2, :down)
    if verdicts[bracket.low] != verdicts[middle] {
      kept.push(Bracket { ..bracket, high: middle, span })
    }

    if verdicts[middle] != verdicts[bracket.high] {
      kept.push(Bracket { ..bracket, low: middle, point, span: bracket.span - span })
    }

    middle += 1
  }

  kept
}

fn Bracket.pair(self, verdicts: [Verdict]) -> Pair? {
  match (verdicts[@low], verdicts[@high]) {
    (:pass, :contact) => Pair { axis: @axis, passing: @low, failing: @high }
    (:contact, :pass) => Pair { axis: @axis, passing: @high, failing: @low }
    else => none
  }
}
