import ./units { Window }

test "a timing replaces the sensor's phase, and adds to its dropouts" {
  (own, extra) = (Window { start: 1, duration: 0.2 }, Window { start: 1.1, duration: 0.3 })
  sensor = Sensor { period: 0.1, phase: 0.05, dropouts: [own] }
  setup = Setup { rule: Rule { stages: [] }, sensor, time_limit: 9 }

  expect setup.with_timing(Timing { phase: 0.02 })
    == Setup { ..setup, sensor: Sensor { ..sensor, phase: 0.02 } }
  expect setup.with_timing(Timing { phase: 0, extra_dropout: extra })
    == Setup { ..setup, sensor: Sensor { ..sensor, phase: 0, dropouts: [own, extra] } }
}
