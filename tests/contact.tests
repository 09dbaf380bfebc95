import braking { Amount, Axis, Encounter, MeasuredSpeed, Rule, Setup, Shift, Slowing }
import braking { find_boundaries, simulate, simulate_all }

const unbraked = Setup { rule: Rule { stages: [] }, time_limit: 3600 }

// A target that's 3 m/s faster gains 450 m as it slows at 0.01 m/s^2. The cars are 9 m long in all.
test "a target that slows for minutes, and gains just enough to reach the car, is in contact" {
  slowing = Slowing { deceleration: 0.01, final_speed: 10 }
  reaching = Encounter { car_speed: 10, gap: each(-458.99, -459), target_speed: 13, slowing }
  short = Encounter { ..reaching, gap: -459.01 }

  runs = simulate_all(unbraked, [reaching, short])
  expect runs == [simulate(unbraked, reaching), simulate(unbraked, short)]
  expect runs[0].outcome is :contact(_) and runs[1].outcome == :clear
}

// The target is level with the car's side after 1.7 m, or 0.6538 s. By then the car has gained
// 16.346 m, so its rear is already clear if the gap was 7.346 m or less.
test "a target that cuts in hits the car at the same gaps and speed, wherever it means to stop" {
  to: Amount = each(1.8, 1.79, 1.78, 0)
  side = each(1, -1)
  report = find_boundaries(unbraked, [Axis { from: 0, to: 20, step: 1 }], ([gap]) => Encounter {
    car_speed: 35,
    gap,
    offset: Amount(3.5) * side,
    target_speed: 10,
    shift: Shift { speed: 2.6, to: to * side },
  })

  [boundary] = report.boundaries else panic("there's one boundary")
  expect boundary.passing.point == [7.34] and boundary.failing.point == [7.35]
  expect boundary.failing.run.impact()?.side_speed == MeasuredSpeed(-2.6) * side
}
