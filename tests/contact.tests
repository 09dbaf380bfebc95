import braking { Encounter, Rule, Setup, Slowing, simulate, simulate_all }

const unbraked = Setup { rule: Rule { stages: [] }, time_limit: 3600 }

// A target that's 3 m/s faster gains 450 m as it slows at 0.01 m/s^2. The cars are 9 m long in all.
test "a target that slows for minutes, and gains just enough to reach the car, is in contact" {
  slowing = Slowing { deceleration: 0.01, final_speed: 10 }
  reaching = Encounter { car_speed: 10, gap: each(-458.99, -459), target_speed: 13, slowing }
  short = Encounter { ..reaching, gap: -459.01 }

  runs = simulate_all(unbraked, [reaching, short])
  expect runs == [simulate(unbraked, reaching), simulate(unbraked, short)]
  expect runs[0].outcome is :contact(_) and runs[1].outcome == :clear
}
