import ./outcome { Impact, Outcome, blank_run }
import ./units { Delay, MeasuredLength, MeasuredSpeed }

fn hit(closing_speed: MeasuredSpeed) -> Run {
  Run { ..blank_run, outcome: :contact(Impact { car_speed: 5, closing_speed, side_speed: 0 }) }
}

fn ending(outcome: Outcome, least_gap: MeasuredLength?) -> Run {
  Run { ..blank_run, outcome, least_gap }
}

// The position of the worst run.
fn worst_of(runs: List<Run>) -> Int {
  timings = List.filled_by(runs.size, at => Timing { phase: Delay.units(at) })
  (run, timing) = Trials { timings, runs: copy runs }.worst()
  expect run == runs[timing.phase.units]
  timing.phase.units
}

test "contact is worse than no outcome, which is worse than the narrowest pass" {
  worsening = [
    ending(:clear, none),
    ending(:stopped, 2000),
    ending(:clear, 3),
    ending(:stopped, 0),
    ending(:undecided, none),
    hit(0),
    hit(1),
    hit(-2),
    hit(3),
  ]

  worse = each(1..worsening.size)
  better = each(0..worse)
  expect worst_of([worsening[better], worsening[worse]]) == 1
  expect worst_of([worsening[worse], worsening[better]]) == 0
}

test "a tie goes to the first timing" {
  expect worst_of([hit(1), hit(-2), hit(2)]) == 1
  expect worst_of([ending(:clear, 1), ending(:undecided, 9), ending(:undecided, 1)]) == 1
  expect worst_of([ending(:clear, 1), ending(:stopped, 1)]) == 0
  expect worst_of([ending(:stopped, none), ending(:clear, none)]) == 0
}

test "timings are tried in order, and no dropout starts after its phase's run has ended" {
  asked = Timings { every_phase: true, extra_dropout: 0.02 }
  trials = Trials.new(Sensor { period: 0.02 }, asked, timings => {
    timings.map(timing => Run {
      ..blank_run,
      duration: if timing.phase == 0 { 0.04 } else { 0.07 },
    })
  })

  expect trials.timings.map(timing => (timing.phase.units, timing.extra_dropout?.start.units))
    == [(0, none), (1, none), (0, 0), (0, 1), (0, 3), (1, 0), (1, 2), (1, 4), (1, 6)]
}

test "the first hard stop is the first that reaches the threshold" {
  timings = List.filled_by(3, at => Timing { phase: Delay.units(at) })
  runs = [Deceleration(3.99), 4, 9].map(peak_deceleration => Run { ..blank_run, peak_deceleration })
  trials = Trials { timings, runs }
  expect trials.first_hard_stop(4) == Timing { phase: 0.01 }
  expect trials.first_hard_stop(9.01) is none
}
