// Runs one encounter at the timings that a search asks for, and finds its worst run.

import ./outcome { Run }
import ./sensor { Sensor }
import ./timing { Timing, Timings }
import ./units { Deceleration }

// A run for each timing that was tried, in the timings' order. One that's left out would give the
// same run as an earlier one.
pub data Trials { timings: List<Timing>, runs: List<Run> }
  where runs.size == timings.size and runs.size > 0

// `simulate` gives the encounter's run at each timing of a list.
pub inline fn Trials.new(
  sensor: Sensor,
  asked: Timings,
  simulate: pure fn([Timing]) -> List<Run>,
) -> Trials {
  var timings = asked.without_dropout(sensor), dropouts = List<Timing>()
  var runs = simulate(timings)
  if asked.extra_dropout > 0 {
    for at, timing in timings {
      dropouts.append(asked.with_dropout(sensor, timing.phase, runs[at].duration))
    }

    runs.append(simulate(dropouts))
    timings.append(dropouts)
  }

  Trials { timings, runs }
}

// The first of the worst runs, and its timing.
pub fn Trials.worst(self) -> (Run, Timing) {
  claim any at, run in @runs { run == result.0 and @timings[at] == result.1 }

  // No pass hides a run that isn't one, and no contact is hidden by anything but a faster contact.
  claim if result.0.is_pass() {
    every run in @runs { run.is_pass() }
  }

  claim every run in @runs {
    if run.outcome is :contact(impact) {
      result.0.outcome is :contact(worst)
        and worst.closing_speed.units.abs() >= impact.closing_speed.units.abs()
    }
  }

  at = @runs.find_max_by(run => severity(run)) else panic("there's always a run")
  (@runs[at], @timings[at])
}

// The first timing at which the car slowed by this much or more.
pub fn Trials.first_hard_stop(self, hard_braking: Deceleration) -> Timing? {
  @timings[try @runs.find_where(run => run.peak_deceleration >= hard_braking)]
}

// A worse run has a higher pair.
fn severity(run: Run) -> (Int, Int) {
  match run.outcome {
    :contact(impact) => (3, impact.closing_speed.units.abs())
    :undecided => (2, 0)
    :stopped | :clear => if run.least_gap is some(gap) { (1, -gap.units) } else { (0, 0) }
  }
}
