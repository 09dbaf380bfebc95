import ./rule { Stage }
import ./sensor { Sensor }
import ./units { Amount, Window }

test "the dropout edges say when each of the sensor's dropouts starts and ends" {
  dropouts = [Window { start: 0.06, duration: 9 }, Window { start: 0.01, duration: 0.02 }]
  sensor = Sensor { period: 0.02, dropouts }
  plan = Plan.new(Setup { rule: Rule { stages: [] }, sensor, time_limit: 0.07 })
  expect plan.period == 2 and plan.dropout_edges == [2, 2, -4, -4, 6, 6, -906]
}

test "the dropout edges end with the last dropout, however long the time limit" {
  sensor = Sensor { dropouts: [Window { start: 0.01, duration: 0.02 }] }
  plan = Plan.new(Setup { rule: Rule { stages: [] }, sensor, time_limit: 3600 })
  expect plan.dropout_edges == [1, -3, -3, 360_000]
}

test "dropouts that lose no reading are left out, and those that lose readings in a row are joined" {
  dropouts = [Amount(0.11), 0.2, 0.25].map(start => Window { start, duration: 0.02 })
  sensor = Sensor { period: 0.05, dropouts }
  setup = Setup { rule: Rule { stages: [] }, sensor }
  expect lost_spans(setup, sensor.schedule()) == [Span { start: 20, end: 30 }]
}

test "the gentlest braking outranks a warning, and the earliest warning counts" {
  stages = [
    Stage { time_to_contact: 3, action: :warn },
    Stage { time_to_contact: 1, action: :brake(0.01) },
    Stage { time_to_contact: 2, action: :warn },
  ]

  plan = Plan.new(Setup { rule: Rule { stages } })
  expect plan.triggers.map(trigger => (trigger.level, trigger.time_to_contact))
    == [(2, 100), (1, 300)]
  expect plan.warning_time == 300
}
