const zone = Zone { length: 5_000_000, reach: 1_000_000 }

fn place(gap: Coordinate, offset: Coordinate) -> Place { Place { gap, offset } }

// For a target that moves sideways through the whole tick.
fn Zone.is_crossed(self, from: Place, to: Place) -> Bool {
  @is_touched(from, to, (to.offset - from.offset).abs())
}

test "a corner that's clipped between two ticks is touched" {
  expect zone.is_crossed(place(100_000, 980_000), place(-100_000, 1_010_000))
}

test "a corner that's narrowly missed isn't touched" {
  expect not zone.is_crossed(place(100_000, 990_000), place(-100_000, 1_020_000))
}

test "a target that jumps right over the zone touches it" {
  expect zone.is_crossed(place(1_000_000, 0), place(-9_000_000, 0))
  expect zone.is_crossed(place(-1_000_000, -2_000_000), place(-1_000_000, 2_000_000))
}

test "the zone's edges are part of it" {
  expect zone.is_crossed(place(skin, 1_000_000), place(skin, 1_000_000))
  expect not zone.is_crossed(place(skin + 1, 0), place(skin + 1, 0))
  expect not zone.is_crossed(place(0, 1_000_001), place(0, 1_000_001))
}

// No speed here is over 6, so the line can only cross an edge at a sixtieth of the tick.
test "every short move near a zone agrees with trying each instant" {
  small = Zone { length: 0, reach: 1 }
  middle = each(skin, -skin)
  spare_speed = each(0, 1, 5)
  for gap in -3..=3 {
    for offset in -3..=3 {
      for end_gap in -3..=3 {
        for end_offset in -3..=3 {
          distance = (end_offset - offset).abs()
          side_speed = min(distance + spare_speed, 6)
          var is_inside = false
          for part in 0..=60 {
            x = (middle + gap) * (60 - part) + (middle + end_gap) * part
            y = offset * 60 + (end_offset - offset).sign() * min(side_speed * part, distance * 60)
            if x.abs() <= skin * 60 and y.abs() <= 60 { is_inside = true }
          }

          from = place(middle + gap, offset)
          expect small.is_touched(from, place(middle + end_gap, end_offset), side_speed)
            == is_inside
        }
      }
    }
  }
}
