// The timings of the sensor, which nobody gets to choose on the road.

import ./units { Delay, Window }

// A phase for the sensor, and a dropout beside its own, if there's one.
pub data Timing { phase: Delay, extra_dropout: Window? = none }
