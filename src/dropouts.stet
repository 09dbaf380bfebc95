// A sensor's dropouts, put in order so that a run only reads those that it reaches.

import ./units { Span, Time, Window }

// The dropouts that start by the time limit, from the first to start to the last.
pub fn sorted_spans(dropouts: [Window], time_limit: Time) -> List<Span> {
  var spans = dropouts.filter(dropout => dropout.start <= time_limit).map(dropout => dropout.span())
  spans.sort_by_int(span => span.start)
  spans
}

// The dropouts as the plain version reads them. Many runs can share one sorted list.
//
// The one that the sensor lists last is kept out of that list, since `Setup.with_timing` puts a
// timing's extra dropout last. So a search can try each start of it without sorting again, and
// still give its run the very value that a caller's replay would. That's what proves that the two
// runs are the same.
pub data Dropouts { sorted: Frozen<List<Span>>, last: Span }

pub fn Dropouts.new(dropouts: [Window], time_limit: Time) -> Dropouts {
  Dropouts {
    sorted: Frozen.of(sorted_spans(dropouts[..max(dropouts.size - 1, 0)], time_limit)),
    last: dropouts.last()?.span() else Span { start: 0, end: 0 },
  }
}
