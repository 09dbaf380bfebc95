// Runs the plain version many times under one setup, as a search does to confirm its boundaries.
// The dropouts are sorted once, so a run only pays for those that it reaches.

import ./encounter { Encounter }
import ./outcome { Run }
import ./plain
import ./setup { Setup, SortedSetup }
import ./timing { Timing }

// `for_extra` has every dropout in its log, since a timing's extra one will be the last.
pub type Replayer { pub readonly setup: read Setup, sorted: SortedSetup, for_extra: SortedSetup }
  claim @sorted == @setup.sorted() and @for_extra == @setup.with_log_of(@setup.sensor.dropouts.size)

pub fn Replayer.new(setup: Setup) -> Replayer {
  claim result.setup == setup

  for_extra = setup.with_log_of(setup.sensor.dropouts.size)
  Replayer { setup, sorted: setup.sorted(), for_extra }
}

pub fn Replayer.simulate(self, encounter: Encounter) -> Run {
  claim result == plain.simulate(@setup, encounter)

  plain.simulate_with_log(@sorted.rest, @sorted.log, encounter)
}

pub fn Replayer.simulate_at(self, timing: Timing, encounter: Encounter) -> Run {
  claim if @setup.with_timing(timing) returns timed { result == plain.simulate(timed, encounter) }

  sorted = if timing.extra_dropout is none { @sorted } else { @for_extra }
  rest = sorted.rest.with_timing(timing)

  // A replay would leave the same setup beside its log.
  prove if @setup.with_timing(timing) returns timed and timed.sorted() returns s { s.rest == rest }
  plain.simulate_with_log(rest, sorted.log, encounter)
}
