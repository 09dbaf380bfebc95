# Notes

## Rules that must always hold
1. The braking rule sees only readings that have already arrived, counted in whole ticks.
2. Contact between two steps is never scored as a pass.
3. Each reported boundary has a passing and a failing case, both confirmed by the plain version. In a
   search of timings, it confirms the failing case at its timing, and the passing one at every timing.
4. An encounter only passes once its outcome is clear. Running out of time isn't a pass.
5. An encounter gets the same result in any SIMD lane, beside any others, as in the plain version.
6. A hard stop is never called needless if the car would have hit the target without it.
7. A report never holds more cases than its limit, counting those that narrow the grid down.
8. A search that fits its limit, even exactly, gives the same report whatever that limit is.
9. A boundary is found even beside an undecided grid point.
10. Every needless stop is found, within the setup's own time limit, at any timing that was asked for.
11. A case passes only if it passes at every timing that was asked for.
12. Only `find_worst_boundaries` pays for timings. The other calls take no more time or memory for them.
13. No case on a line ends in contact between the chosen end and the safe limit. By rule 4, none is
    undecided either, and the limit itself passes.
14. A table of safe limits comes from the report alone, and runs nothing. No other call takes more time
    or memory for it.
15. A pass's least gap doesn't depend on how soon the run was called a pass.
16. A row with no first contact and no undecided case is safe to its far end.
17. Dropouts that start long after a search's runs have ended add next to nothing to its time, in any
    order and at any time limit.

## Other rules that a user would notice
- A tick is always 0.01 s. A slower sensor reports every few ticks.
- No driver reacts to a warning. It's recorded, and changes nothing.
- Every touch is a contact, even if the target runs into the car's side or rear.
- A hard stop is needless if the encounter passes with the rule switched off, however near the miss.
- Brakes rise in steps, and each step acts from the start of its tick.
- A setup, a case and a boundary have no printed form.
- Bodies that only graze are in contact, and so are those within 0.5 mm along the road. That covers
  what braking does within a tick.
- A run passes as `stopped` or `clear`. It's only clear once the target is out of reach for good, and
  the rule and brakes have been idle for the sensor's delay, the rule's memory and the brakes' lag.
- A run is undecided at the time limit, 60 s by default, or once the two are over 2 km apart.
- A pass's least gap is the one that it would have if the run went on, with the car at its last speed,
  to the time limit or through the tick that takes the two over 2 km apart. Any other run's ends with it.
- The sensor sees a target at any offset, but only while it's wholly ahead of the car and in range.
- A reading's side speed is the target's mean over the tick before it.
- From time 0 on, a reading is due at each tick that's a whole number of periods before or after the
  sensor's phase. So phases a period apart act alike.
- A dropout loses the readings that would be taken during it. Those already on their way arrive, and
  later ones aren't shifted.
- A stage starts when the car is closing on a target that will be in its path at the time to contact.
  It stays on while the car is closing and the target is or will be in the path, and then for `hold`.
- A rule whose `memory` is shorter than the pause between readings forgets the target each time, so
  it never gets a second confirmation.
- The car never speeds up again after braking.
- Impact speeds are those at the start of the tick of contact, so they're off by up to one tick's braking.
- A stop is hard at 4 m/s² by default, measured by how much the car really slows. It needn't come to
  rest. It isn't called needless if the run without braking is undecided.
- Each axis includes both of its ends. An axis whose tolerance is as large as its step isn't refined,
  but still gives boundaries between its grid points.
- If a grid alone is over the limit, the search fails at once, and the family is never called. So a
  limit under 1 refuses every search.
- A bad axis is refused for its own reason, whatever the limit and however large any other axis is. Of
  several bad axes, the last is named.
- A search of timings tries every phase from 0 to one tick short of the period, or else keeps the
  sensor's own phase, and reports it as it was given.
- The extra dropout may start at any tick from 0 on, or not happen. It adds to the setup's dropouts
  and the encounter's hidden time, and may overlap them. A length of 0 means none.
- Timings are ordered: those without the extra dropout first, then by lower phase, then by earlier
  start. Of equally bad runs, a case holds the first.
- A needless stop gives the first timing at which it's one, which needn't be that of its worst run.
- The limit on cases counts points, however many timings each has.
- A case that narrowed a search down along one axis is on no line along another.
- An undecided case is never a first contact, and doesn't hide one that's further on.
- A row's undecided case is the first from the chosen end that doesn't pass, if that one is undecided.
  So it's never one beyond the first contact.
- An axis that a report doesn't have is refused with an error of its own, which isn't a `GridError`.
