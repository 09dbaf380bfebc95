// A long list of cases takes about as long to fill on one core as to run on all of them. These
// calls let the cores share that work, and change no result.

import ./encounter { Body, Encounter }
import ./outcome { blank_run }
import ./report { Case }
import ./units { Amount }

// Returns a list for the cores to fill. Every byte of it is zero, so the runtime can leave a long
// one untouched, and each core pays only for the pages that it writes.
pub fn blank_cases<n>(count: Size) -> List<Case<n>> {
  // A Case ends in padding, which would hold whatever was there before. So it's built over zeros,
  // in a parallel call, where the compiler can't see that the zeros are never read and drop them.
  var slots = [Slot<n>.zeros([Amount(0); n], [0; 32])].list()
  slots.parallel_chunks(1, (_, edit slot) => slot[0].write_blank())
  :blank(case) = slots[0] else panic("it was just written")
  List.filled(count, case)
}

type Slot<n> = zeros([Amount; n], [u64; 32]) | blank(Case<n>)

const blank_encounter = Encounter {
  car_speed: 0,
  gap: 0,
  target: Body { length: 0, width: 0 },
  grip: 0,
}

fn Slot.write_blank(edit self) {
  self = :blank(Case {
    point: [Amount(0); n],
    encounter: blank_encounter,
    run: blank_run,
    is_needless_stop: false,
  })
}

// About how many cases fill a huge page, which is 2 MB.
const cases_per_page = 9000

// Has the system map the pages of some blank cases, a page on each core. Cores that came to a page
// together would each clear one, and all but the first would be wasted.
pub fn map_pages<n>(edit cases: [Case<n>]) {
  cases.parallel_chunks(cases_per_page, (_, edit page) => {
    page[page.size - 1].is_needless_stop = false
  })
}
