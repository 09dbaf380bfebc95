# Notes

## Open questions about the spec
- **What is a needless hard stop?** Here it's hard braking in an encounter that has no contact when
  the rule is switched off. Braking for a miss of one centimeter is therefore needless. The owner may
  want near misses excused.
- **Does a driver react to a warning?** Here nobody does. A warning is recorded, and changes nothing.
- **Does every touch count?** Here it does, even if the target runs into the car's side or rear.
- **How long is a tick?** Here it's always 0.01 s. A slower sensor reports every few ticks.

## Rules that must always hold
1. The braking rule sees only readings that have already arrived, counted in whole ticks.
2. Contact between two steps is never scored as a pass.
3. Each reported boundary has a passing and a failing case, both confirmed by the plain version.
4. An encounter only passes once its outcome is clear. Running out of time isn't a pass.
5. An encounter gets the same result in any SIMD lane, beside any others, as in the plain version.
6. A hard stop is never called needless if the car would have hit the target without it.
