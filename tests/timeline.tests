import braking { Brakes, Command, Encounter, Frame, Sensor, Setup }

import ./fixtures { one_stage }

const setup = Setup {
  rule: one_stage(1.5),
  sensor: Sensor { period: 0.05, delay: 0.1 },
  brakes: Brakes { lag: 0.05 },
}

test "a timeline shows the reading, then the command, then the braking" {
  encounter = Encounter { car_speed: 20, gap: 60 }
  timeline = braking.timeline(setup, encounter)
  frames = timeline.frames

  expect timeline.run == braking.simulate(setup, encounter)
  expect frames[159].reading_from is none and frames[159].command.is_idle()
  expect frames[160] == Frame {
    time: 1.6,
    gap: 28,
    offset: 0,
    car_speed: 20,
    target_speed: 0,
    reading_from: 1.5,
    command: Command { deceleration: 8 },
    deceleration: 0,
  }

  expect frames[164].deceleration == 0 and frames[165].deceleration == 8
  expect frames.size == 416 and frames[415].car_speed == 0 and frames[415].gap == 2
}

test "a timeline ends just after contact" {
  timeline = braking.timeline(setup, Encounter { car_speed: 20, gap: 0.5 })
  expect timeline.run.outcome is :contact(_)
  expect timeline.frames.map(frame => frame.gap) == [0.5, 0.3, 0.1, -0.1]
}
