// What a search finds.

import hint
import parallel

import ./encounter { Body, Encounter }
import ./outcome { Run, blank_run }
import ./units { Amount }

// The encounter that the family gave for a point, which has a value for each axis, and its run.
pub data Case<n> {
  point: [Amount; n],
  encounter: Encounter,
  run: Run,
  // The car braked hard, though it would have passed without braking at all.
  is_needless_stop: Bool,
}

// Returns a list for the cores to fill. Every byte of it is zero, so the runtime can leave a long
// one untouched, and each core pays only for the pages that it writes.
pub fn blank_cases<n>(count: Size) -> List<Case<n>> {
  // A Case ends in padding, which would hold whatever was there before. So it's built over zeros.
  var slot = Slot<n>.zeros([Amount(0); n], [0; 32])
  slot.write_blank()
  :blank(case) = slot else panic("it was just written")
  List.filled(count, case)
}

// About how many cases fill a huge page, which is 2 MB.
const cases_per_page = 9000

// Has the system map the pages of some blank cases, a page on each core. Cores that came to a page
// together would each clear one, and all but the first would be wasted.
pub fn map_pages<n>(edit cases: [Case<n>]) {
  cases.parallel_chunks(cases_per_page, (_, edit page) => {
    page[page.size - 1].is_needless_stop = false
  })
}

type Slot<n> = zeros([Amount; n], [u64; 32]) | blank(Case<n>)

const blank_encounter = Encounter {
  car_speed: 0,
  gap: 0,
  target: Body { length: 0, width: 0 },
  grip: 0,
}

fn Slot.write_blank(edit self) {
  hint.no_inline()
  self = :blank(Case {
    point: [Amount(0); n],
    encounter: blank_encounter,
    run: blank_run,
    is_needless_stop: false,
  })
}

// Two cases that differ only along `axis`, by at most its tolerance. One passes and the other ends
// in contact. Either may have the lower value.
pub data Boundary<n> { axis: Int, passing: Case<n>, failing: Case<n> }

pub data Report<n> {
  // Every case that was run. The first `grid_size` are the grid's, and the rest narrowed it down.
  cases: List<Case<n>>,
  grid_size: Size,
  // By axis, and then in the grid's order.
  boundaries: List<Boundary<n>>,
}

// The cases that ended in contact. Each one's `run.impact()` has its speeds.
pub fn Report.contacts(self) -> List<Case<n>> {
  select(@cases, case => case.run.outcome is :contact(_))
}

pub fn Report.needless_stops(self) -> List<Case<n>> {
  select(@cases, case => case.is_needless_stop)
}

// The cases that neither passed nor ended in contact. A boundary may be hidden among them.
pub fn Report.undecided(self) -> List<Case<n>> {
  select(@cases, case => case.run.outcome is :undecided)
}

// A core looks through this many cases at a time.
const part_size = 2048

// What `cases.filter(keep)` gives. Cases are large, so all cores look and copy, into a list of just
// the right size.
inline fn select<n>(cases: [Case<n>], keep: pure fn(Case<n>) -> Bool) -> List<Case<n>> {
  picks = parallel.filled_by(cases.size.ceil_div(part_size), k => {
    var picked = List<u16>()
    for at, case in cases.chunk_up_to(k, part_size) {
      if keep(case) { picked.push(u16(at)) }
    }

    picked
  })

  var bounds: List<Int> = [0], count = 0
  for picked in picks {
    count += picked.size
    bounds.push(count)
  }

  var kept = blank_cases<n>(count)
  map_pages(edit kept)
  parallel.parts(edit kept, bounds, (k, edit part) => {
    for to, at in picks[k] { part[to] = cases[k * part_size + at] }
  })

  kept
}
