# Reviews

## 2027-01-08, at 70b7339

I found one slow search and one wrong error, and no wrong run or boundary.

Unless it says otherwise, each setup below has one stage, which brakes at 8 m/s² from 1 s, and a sensor
with a period of 0.1 s. Speeds are in m/s, and times are from `stet build` on four cores.

### Bugs

**1. Dropouts that no run reaches make a search of timings take minutes.**
- Input: a sensor with an hour's list of dropouts, in no order, which src/sensor.stet allows. The time
  limit is the default 60 s.
  ```stet
  dropouts = List.filled_by(18000, k => Window { start: Amount.units(k * 7919 % 18000 * 20), duration: 0.01 })
  setup = Setup {
    rule: Rule { stages: [Stage { time_to_contact: 1, action: :brake(8) }] },
    sensor: Sensor { period: 0.1, dropouts },
  }
  axes = [Axis { from: 5, to: 25, step: 1 }, Axis { from: 10, to: 40, step: 0.01 }]
  timings = Timings { every_phase: true, extra_dropout: 0.25 }
  report = find_worst_boundaries(setup, axes, ([speed, gap]) => lead_car(speed, gap), timings)
  ```
- Right answer: about 7 s. That's what it takes with only the 300 dropouts that start before the time
  limit, and the report is equal: 90,872 cases, 4,249 boundaries, and no run in it over 8.13 s.
  README.md says that the cost "goes by how long the runs last", and is about 3 ms for such a boundary.
- What it did: it took **304 s**, or 36 s with the same list sorted. Smaller inputs show it too. With
  gaps in steps of 0.1, 3,600 shuffled dropouts that all start after the time limit turn 0.12 s into 3.3 s.

**2. A bad axis is reported as `too_large` if the axes after it are too large to count (minor).**
- Input: `find_boundaries` on ten of `Axis { from: 0, to: 1, step: 0.01 }`, with axis 0's step set to 0.
- Right answer: `step_not_positive(0)`. NOTES.md says "A bad axis is refused for its own reason,
  whatever the limit."
- What it did: it failed with `too_large`, which says to take larger steps or raise the limit. The same
  axis in last place gets its own error. A reversed axis is hidden in the same way.

### For the owner to decide

These follow from what README.md or NOTES.md says, but could mislead someone who quotes a result.

1. **A slow approach cuts the safe limit short, on ordinary lines.** This is NOTES.md's open question,
   and it isn't only about lines that start undecided. A car that's just faster than its target runs
   out of time, so a fine axis that crosses the target's speed has undecided cases there. The row
   doesn't say that one of those ended it.

   | Family | Speeds | Safe limit | First contact | The ticket's wording gives |
   |-|-|-|-|-|
   | `lead_car(speed, 30)` | 0 to 20 by 0.1 | 0.00 | 14.81 | 14.80 |
   | `lead_car(speed, 40, 10)` | 5 to 30 by 0.1 | 10.00 | 24.71 | 24.70 |
   | `lead_car(speed, 12, speed, 2, 1)` | 5 to 30 by 0.01 | 9.60 | none | 30.00 |

   A time limit of an hour gives 24.70 and 30.00 for the last two. But in steps of 0.01 the second
   stays at 10.00 even then, and no longer limit is allowed.
2. **A coarse grid quotes a limit above a speed that hits.** In steps of 1, the first two lines above
   give 15.32 and 25.55, though 14.81 and 24.71 end in contact. README.md's advice is a finer grid,
   which leads into item 1.
3. **Brakes that rise in steps err toward a pass.** With a jerk of 40, a period of 0.01 s and a parked
   car at 30 m, the limit is 14.34, with 2.5 cm to spare. Half a tick at that speed is 7 cm. With
   README.md's extra tick of `lag`, the limit is 14.20.
4. **A pass at the worst timing doesn't cover two dropouts.** `lead_car(10, 30)` has 1.75 m to spare with
   the worst extra dropout of 0.2 s, and hits at 2.08 m/s with a second.
5. **A line of crossings whose speed starts at 0 has no safe limit.** `crossing(0, 4)` has a gap of 0, so
   the cyclist grazes the standing car. From 0.01 in steps of 1, the limit is 18.49.
6. **A slow sensor can switch the rule off without a word.** With two confirmations and the default
   memory, `lead_car(5, 30)` stops 2 m short at a period of 0.31 s, and never brakes at 0.32 s.

### What held

- 30 million random encounters under 60,000 setups, from a new generator that covers each quantity's
  whole range, with time limits of up to an hour. The vector and plain versions agreed on all of
  them, and so did 600,000 timelines. Nothing panicked.
- 60,000 searches of one point's timings, against the plain version at every start of the dropout.
  The worst run, its timing and the first needless stop all matched, ties included.
- Tables on five axes, one of them a single value, along each axis from both ends. All 1,832 rows
  matched a walk along the line. Tables of 490,000 rows took 0.1 to 0.3 s, with tiny or huge steps.
- A limit of exactly the report's size gave the same report, and one less was refused. A family that
  fails at many points gave the first one's failure each time.

### What's called proved

In a scratch copy, `stet prove` still passed with three slips together: both `safe_limits` calls gave
an empty table, a search of timings kept each point's first run in place of its worst, and the plain
version ignored the brakes' lag. The committed code has none of them. README.md now says which part
of each of those rules is only tested.

## 2027-01-08, a second look, at 89f15f7

I found no new bug. The code hasn't changed since the review above, so its two bugs and six points
stand. The setup is the same as there, unless it says otherwise.

### For the owner to decide

These also follow from what README.md or NOTES.md says.

1. **A near miss can have no least gap, and then the worst timing isn't the closest one.** A run ends
   once it's sure to pass, which can be before the target enters the car's path.
   - `cut_in(20, 0.01, 20)` cuts in 1 cm ahead. It's `clear` at 0.32 s, and its `least_gap` is none.
     With a `memory` of 2 s the motion is the same, and its `least_gap` is 0.01.
   - For `crossing(4, 4, -1.5)`, with every phase and an extra dropout of 0.3 s, the worst timing is
     given as phase 0 with no dropout. That stops 3.00 m short of the cyclist's path. Phase 0.09 with a
     dropout at 4.00 s stops 1.44 m short, but neither run has a least gap, so the first wins.
2. **A slippery road hides needless stops.** With a `margin` of 0.5, search
   `Encounter { car_speed: speed, gap: 30, offset: 2.1, grip }` from 5 to 25 by 1. The rule asks for
   8 m/s² each time, for a parked car that it would have missed. With a grip of 4, all 21 cases are
   needless stops, and with 3.99 none is. So a study that varies the grip shows no false braking on
   snow, unless `hard_braking` is lowered too.
3. **A longer time limit can make a search of timings take minutes, if dropouts go on through it.**
   README.md advises a longer limit for undecided cases, and only says of boundaries that the cost
   grows with the square. Here it does for any point. Take a dropout of 0.01 s every 0.2 s for an hour,
   in order, and `lead_car(speed, 40, 10)` from 5 to 30 by 0.01, with every phase and an extra dropout
   of 0.25 s. That takes 1.4 s at the default limit, and **178 s** at an hour, mostly on one core, for
   the same safe limit and first contact. The point 10.01 alone takes 7 s at 900 s, 29 s at 1,800 s
   and 110 s at an hour, with no boundary to confirm. Without the dropouts, the search takes 0.2 s.

### What held

- **Whole reports.** In 8,000 random searches on three axes, all 1,040,869 cases were the family's,
  matched the plain version and appeared once. The 88,247 boundaries were just the neighboring passes
  and contacts on each line, and the 43,941 needless stops matched a run with the rule off. A search
  with `Timings {}` gave the same cases.
- **Changes that shouldn't matter,** on 4 million random encounters: mirroring the road, shuffling
  stages and dropouts, splitting and repeating dropouts, and a longer limit for a decided run. Removing
  the warnings changed no contact or braking, but can let a run be clear a little sooner.
- **Other builds.** 955,000 runs were identical with AVX-512, with AVX2, on one core, with `--dev` or
  `--min`, and in Wasm, and so were 48,000 in JavaScript. I couldn't build for ARM here.
- **Importers.** A program with searches on 1, 5, 8, 17 and 40 axes was released, and slow/importer.sh
  passed. An importer's proofs could use the claims on the case limit, boundaries, needless stops and
  safe limits. Wrapped for Python, it gave the same answers on eight threads, and after a panic.
- **Odd calls.** Up to 1,000 axes, axes at both ends of `Amount`, searches inside a family or a parallel
  loop, a timeline and an extra dropout of an hour, and `crossing` at the ends of its ranges.
- **A shorter dropout.** Of a million points in the usual families, none passed at the worst dropout of
  0.5 s and hit at one of 0.2 s.
- **Time and memory.** Of 5,000 searches of timings under random setups with no dropouts of their own,
  the slowest took 0.3 s, or 9 s with a limit of an hour. A report of 9.4 million cases on three axes
  took 2.2 GB, or 2.7 GB with timings.
