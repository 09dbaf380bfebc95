import ./contact { Zone }

const zone = Zone { length: 9_000_000, reach: 1_800_000 }

const staged = Rule {
  stages: [
    Stage { time_to_contact: 1, action: :brake(9) },
    Stage { time_to_contact: 3, action: :warn },
    Stage { time_to_contact: 2, action: :brake(4) },
  ],
  memory: 0.02,
  hold: 0,
}

// A reading from tick 0, of a target that's closing at 10 m/s.
fn seen(gap: Int, offset: Int = 0, drift: Int = 0) -> Reading {
  Reading { taken_at: 0, gap, closing_speed: 100_000, offset, drift, zone }
}

const near = seen(5_000_000)

// Returns the braking that the rule asks for in each tick, in whole m/s^2.
fn braking(rule: Rule, arrivals: [Reading?]) -> List<Int> {
  var controller = Controller.new(rule), demands = List<Int>()
  for tick, arrival in arrivals {
    if arrival is not none or tick == controller.review_at {
      _ = controller.decide(rule, tick, arrival)
    }

    demands.push(controller.command.deceleration.to_int(:down))
  }

  demands
}

test "a stage starts exactly at its time to contact" {
  expect braking(staged, [seen(20_000_001), seen(20_000_000), seen(10_000_000)]) == [0, 4, 9]

  var controller = Controller.new(staged)
  expect not controller.decide(staged, 0, seen(30_000_001)) and controller.command.is_idle()
  expect controller.decide(staged, 1, seen(30_000_000))
  expect controller.command == Command { is_warning: true }
}

test "a stage stays on while there's a threat, and for the hold time after" {
  matched = Reading { ..near, closing_speed: 0 }
  rule = Rule { ..staged, hold: 0.02 }
  expect braking(rule, [near, seen(400_000_000), matched, matched, matched]) == [9, 9, 9, 9, 0]
}

test "a target is a threat where it will be, and not where it is" {
  expect braking(staged, [seen(10_000_000, offset: -5_000_000, drift: 50_000)]) == [9]
  expect braking(staged, [seen(10_000_000, offset: 0, drift: 50_000)]) == [0]
}

test "a stage stays on until the target has really left the path" {
  leaving = seen(10_000_000, offset: 1_800_000, drift: 50_000)
  expect braking(staged, [near, leaving, Reading { ..leaving, offset: 1_800_001 }]) == [9, 9, 0]
}

test "the margin widens the path" {
  beside = seen(10_000_000, offset: 2_000_000)
  expect braking(Rule { ..staged, margin: 0.19 }, [beside]) == [0]
  expect braking(Rule { ..staged, margin: 0.2 }, [beside]) == [9]
}

test "a target that's forgotten has to be confirmed again" {
  rule = Rule { ..staged, confirmations: 2 }
  expect braking(rule, [near, near, none, none, none, near, near]) == [0, 9, 9, 9, 0, 0, 9]
}

test "a rule that extrapolates acts on time between readings" {
  arrivals: [Reading?; 3] = [seen(20_200_000), none, none]
  expect braking(staged, arrivals) == [0, 0, 0]
  expect braking(Rule { ..staged, extrapolates: true }, arrivals) == [0, 0, 4]
}
