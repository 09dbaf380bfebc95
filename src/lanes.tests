import random

import ./plain
import ./samples { any_encounter, any_setup }

test "each lane gives the plain version's run" (seed: u32) {
  var rng = random.new(seed)
  setup = any_setup(edit rng)
  var encounters = List<Encounter>()
  for _ in 0..rng.below(3 * width) { encounters.push(any_encounter(edit rng)) }

  runs = simulate_all(Plan.new(setup), encounters)
  expect runs.size == encounters.size
  for at, encounter in encounters { expect runs[at] == plain.simulate(setup, encounter) }
}

test "the time to contact is exact around every whole tick" (speed: u32) {
  closing_speed = each(1, 1_000_000, 1 + Int(speed) % 1_000_000)
  for time in 0..=max_lookahead + 1 {
    for gap in closing_speed * time - 1..=closing_speed * time + 1 {
      expected = min(max(gap, 0).ceil_div(closing_speed), max_lookahead)
      expect time_to_contact(i32(gap), i32(closing_speed)) == expected
    }
  }
}
