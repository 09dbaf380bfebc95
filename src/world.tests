import ./encounter { Shift, Slowing }

fn world_at(encounter: Encounter, end: Int, braking: Int = 0) -> World {
  var world = World.new(encounter)
  for tick in 0..end { world = world.after(Course.new(encounter), tick, braking) }
  world
}

test "a car that brakes at 8 m/s^2 from 20 m/s stops in 25 m" {
  world = world_at(Encounter { car_speed: 20, gap: 30 }, 400, braking: 800)
  expect world.car_speed == 0 and world.place.gap == 5_000_000
}

test "a target slows from its start time to its final speed" {
  slowing = Slowing { start: 1, deceleration: 5, final_speed: 10 }
  encounter = Encounter { car_speed: 20, gap: 30, target_speed: 20, slowing }
  expect world_at(encounter, 100).place.gap == 30_000_000
  expect world_at(encounter, 300).place.gap == 20_000_000
  expect world_at(encounter, 400).place.gap == 10_000_000
}

test "a final speed above the target's doesn't speed it up" {
  slowing = Slowing { deceleration: 5, final_speed: 30 }
  encounter = Encounter { car_speed: 10, gap: 30, target_speed: 10, slowing }
  expect world_at(encounter, 100) == World.new(encounter)
}

test "a shift waits for its start time, and ends exactly where it should" {
  shift = Shift { start: 0.5, speed: 1.5, to: 0 }
  encounter = Encounter { car_speed: 0, gap: 30, offset: -3.5, shift }
  expect world_at(encounter, 50).place.offset == -3_500_000 and world_at(encounter, 50).drift == 0
  expect world_at(encounter, 150).place.offset == -2_000_000
  expect world_at(encounter, 400).place.offset == 0
}
