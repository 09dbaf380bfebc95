import ./rule { Rule, Stage }
import ./sensor { Sensor }
import ./units { Window }

test "the schedule has the sensor's period, without its dropouts" {
  dropouts = [Window { start: 0.06, duration: 9 }, Window { start: 0.01, duration: 0.02 }]
  sensor = Sensor { period: 0.02, dropouts }
  plan = Plan.new(Setup { rule: Rule { stages: [] }, sensor, time_limit: 0.07 })
  expect plan.takes_reading == [true, false, false, false, true, false, false]
}

test "the gentlest braking outranks a warning, and the earliest warning counts" {
  stages = [
    Stage { time_to_contact: 3, action: :warn },
    Stage { time_to_contact: 4, action: :brake(0.01) },
    Stage { time_to_contact: 2, action: :warn },
  ]

  plan = Plan.new(Setup { rule: Rule { stages } })
  expect plan.triggers.map(trigger => trigger.level) == [1, 2, 1] and plan.warning_time == 300
}
