# Notes

## Rules that must always hold
1. The braking rule sees only readings that have already arrived, counted in whole ticks.
2. An encounter only passes once its outcome is clear. Contact between two steps is never scored as a
   pass, and neither is running out of time.
3. An encounter gets the same result in any SIMD lane, beside any others, as in the plain version.
4. Each reported boundary has a passing and a failing case, both confirmed by the plain version. In a
   search of timings, it confirms the failing case at its timing, and the passing one at every timing.
5. A boundary is found even beside an undecided grid point.
6. A case passes only if it passes at every timing that was asked for.
7. Every needless stop is found, within the setup's own time limit, at any timing that was asked for.
   A hard stop is never called needless if the car would have hit the target without it.
8. A report never holds more cases than its limit, counting those that narrow the grid down. A search
   that fits its limit, even exactly, gives the same report whatever that limit is.
9. Every case on a line passes, from the chosen end up to and including the safe limit. If the row has
   no first contact and no undecided case, that limit is the far end.
10. A table of safe limits comes from the report alone, and runs nothing.
11. A pass's least gap doesn't depend on how soon the run was called a pass.
12. Dropouts that start long after a search's runs have ended add next to nothing to its time, in any
    order and at any time limit.

## Other rules that a user would notice

### The sensor
- It sees a target at any offset, but only while it's wholly ahead of the car and in range.
- From time 0 on, a reading is due at each tick that's a whole number of periods before or after the
  sensor's phase. So phases a period apart act alike.
- A dropout loses the readings that would be taken during it. Those already on their way arrive, and
  later ones aren't shifted.
- A reading's side speed is the target's mean over the tick before it.

### The rule and the car
- A stage starts when the car is closing on a target that will be in its path at the time to contact.
  It stays on while the car is closing and the target is or will be in the path, and then for `hold`.
- A rule whose `memory` is shorter than the pause between readings forgets the target each time, so
  it never gets a second confirmation.
- No driver reacts to a warning. It's recorded, and changes nothing.
- Each step of the brakes' rise acts from the start of its tick.
- The car never speeds up again after braking.

### How a run is scored
- Every touch is a contact, even a graze, and even if the target runs into the car's side or rear.
- A `crossing` whose car is at rest has a gap of 0, so the target grazes the car as it goes by.
- Impact speeds are those at the start of the tick of contact, so they're off by up to one tick's braking.
- A run passes as `stopped` or `clear`. It's only clear once the target is out of reach for good, and
  the rule and brakes have been idle for the sensor's delay, the rule's memory and the brakes' lag.
- A pass's least gap counts the tick that takes the two over 2 km apart. The least gap of a run that
  doesn't pass ends with the run.
- A stop is hard at 4 m/s² by default, measured by how much the car really slows, so none is hard on a
  road with less grip than that. The car needn't come to rest.
- A hard stop is needless if the encounter passes with the rule switched off, however near the miss. It
  isn't if that run is undecided.

### Searches
- Each axis includes both of its ends. An axis whose tolerance is as large as its step isn't refined,
  but still gives boundaries between its grid points.
- If a grid alone is over the limit, the search fails at once, and the family is never called. So a
  limit under 1 refuses every search.
- A bad axis is refused for its own reason, whatever the limit and however large any other axis is. Of
  several bad axes, the last is named.
- A search of timings tries every phase from 0 to one tick short of the period, or else keeps the
  sensor's own phase, and reports it as it was given.
- The extra dropout may start at any tick from 0 on, or not happen. It may overlap the setup's dropouts
  and the encounter's hidden time. A length of 0 means none.
- Timings are ordered: those without the extra dropout first, then by lower phase, then by earlier
  start. Of equally bad runs, a case holds the first.

### Tables
- A case that narrowed a search down along one axis is on no line along another.
- An undecided case doesn't hide a first contact that's further on.
