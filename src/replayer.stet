// Runs the plain version many times under one setup, as a search does to confirm its boundaries.
// The dropouts aren't sorted again for each run, and yet each is proved to be `plain.simulate`'s.

import ./dropouts { Dropouts, sorted_spans }
import ./encounter { Encounter }
import ./outcome { Run }
import ./plain
import ./setup { Setup }
import ./timing { Timing }
import ./units { Span }

const max_list_size = 1 << 48

pub type Replayer {
  pub readonly setup: read Setup,
  dropouts: Dropouts,
  // The sorted list for a run with an extra dropout. That one is then last, so this has all of the
  // setup's own.
  before_extra: Frozen<List<Span>>,
}
  claim @dropouts == Dropouts.new(@setup.sensor.dropouts, @setup.time_limit)
  claim @before_extra == Frozen.of(sorted_spans(@setup.sensor.dropouts, @setup.time_limit))
  claim @setup.sensor.dropouts.size < max_list_size

pub fn Replayer.new(setup: Setup) -> Replayer {
  // Only a list of petabytes has no room for one more. Ruling that out shows that `with_timing`
  // returns, though a search never calls it.
  require setup.sensor.dropouts.size < max_list_size
  claim result.setup == setup

  Replayer {
    setup,
    dropouts: Dropouts.new(setup.sensor.dropouts, setup.time_limit),
    before_extra: Frozen.of(sorted_spans(setup.sensor.dropouts, setup.time_limit)),
  }
}

pub fn Replayer.simulate(self, encounter: Encounter) -> Run {
  claim result == plain.simulate(@setup, encounter)

  plain.simulate_with(@setup.without_dropouts(), @dropouts, encounter)
}

pub fn Replayer.simulate_at(self, timing: Timing, encounter: Encounter) -> Run {
  claim result == plain.simulate(@setup.with_timing(timing), encounter)

  var bare = @setup.without_dropouts()
  bare.sensor.phase = timing.phase
  dropouts = if timing.extra_dropout is some(extra) {
    Dropouts { sorted: @before_extra, last: extra.span() }
  } else {
    @dropouts
  }

  spec replay = @setup.with_timing(timing)

  // A replay would give the plain version the same setup.
  prove bare == replay.without_dropouts()

  // It would give it the same dropouts too.
  prove dropouts == Dropouts.new(replay.sensor.dropouts, replay.time_limit)
  plain.simulate_with(bare, dropouts, encounter)
}
