import random

import ./plain
import ./rule { Rule }
import ./samples { any_close_call, any_encounter }
import ./setup { Setup }

test "a parked car is on a collision course only if it's within reach" {
  parked = Encounter { car_speed: 10, gap: 30, offset: 1.8 }
  expect parked.is_collision_course(passenger_car)
  expect not Encounter { ..parked, offset: 1.81 }.is_collision_course(passenger_car)
  expect not Encounter { ..parked, target_speed: 10 }.is_collision_course(passenger_car)
}

test "an encounter on a collision course never passes without braking" (seed: u32) {
  var rng = random.new(seed)
  unbraked = Setup { rule: Rule { stages: [], memory: 0 }, time_limit: 20 }
  for _ in 0..20 {
    encounter = if rng.chance(0.5) { any_encounter(edit rng) } else { any_close_call(edit rng) }
    if encounter.is_collision_course(unbraked.car) {
      expect not plain.simulate(unbraked, encounter).is_pass()
    }
  }
}
