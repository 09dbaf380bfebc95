import ./encounter { Encounter }
import ./plain
import ./rule { Rule }
import ./setup { Setup }

// Returns (the tick of arrival, the tick of measurement) for each reading in the first 12 ticks.
fn arrivals(sensor: Sensor, encounter: Encounter) -> List<(Int, Int)> {
  setup = Setup { rule: Rule { stages: [] }, sensor, time_limit: 0.11 }
  frames = plain.timeline(setup, encounter).frames
  frames.filter_map(
    frame => frame.reading_from.map(taken_at => (ticks(frame.time), ticks(taken_at)))
  )
}

const ahead = Encounter { car_speed: 0.01, gap: 30 }

test "each reading arrives exactly one delay after it's taken" {
  expect arrivals(Sensor { period: 0.05 }, ahead) == [(0, 0), (5, 5), (10, 10)]
  expect arrivals(Sensor { period: 0.02, delay: 0.07 }, ahead) == [(7, 0), (9, 2), (11, 4)]
}

test "a dropout loses the readings taken in it, and not those already on their way" {
  dropouts = [Window { start: 0.05, duration: 0.02 }, Window { start: 0.02, duration: 0.04 }]
  sensor = Sensor { delay: 0.03, dropouts }
  expect arrivals(sensor, ahead) == [(3, 0), (4, 1), (10, 7), (11, 8)]
}

test "readings are due a whole number of periods before and after the phase" {
  sensor = Sensor { period: 0.05, phase: each(0.03, 0.08, 4.98) }
  expect arrivals(sensor, ahead) == [(3, 3), (8, 8)]
}

test "a dropout doesn't shift the readings after it" {
  sensor = Sensor { period: 0.04, phase: 0.01, dropouts: [Window { start: 0.02, duration: 0.05 }] }
  expect arrivals(sensor, ahead) == [(1, 1), (9, 9)]
}

test "a target that's hidden, too far or not ahead isn't seen" {
  sensor = Sensor { period: 0.05, range: 30 }
  expect arrivals(sensor, Encounter { ..ahead, hidden: Window { duration: 0.1 } }) == [(10, 10)]
  expect arrivals(sensor, Encounter { ..ahead, gap: 30.01 }).is_empty()
  expect arrivals(sensor, Encounter { ..ahead, gap: -0.01, offset: 5 }).is_empty()
}
