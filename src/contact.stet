// Decides whether the car and the target touch at any instant of a tick.
//
// The target is treated as a point, and the car as a zone that's grown by the target's size. Over
// one tick the point moves along a straight line. All lengths are in micrometers.

pub type Coordinate = Int where -2_100_000_000 <= it <= 2_100_000_000
pub type Extent = Int where 0 <= it <= 100_000_000

// The zone is this much longer at each end, since the real gap may be this far from the line.
// Braking bends a body's path by at most a * t^2 / 8, and a body that finishes braking partway
// through a tick falls short by at most as much. At the hardest braking that's allowed, that's 250
// micrometers for each body. The last one is for rounding.
pub const skin = 501

// `gap` runs from the car's front to the target's rear, and `offset` from center line to center
// line.
pub data Place { gap: Coordinate, offset: Coordinate }

// `length` is the sum of the two bodies' lengths, and `reach` is half the sum of their widths.
pub data Zone { length: Extent, reach: Extent }

// Whether the point is in the zone when `part / whole` of the tick has gone by.
pub spec fn is_inside_at(zone: Zone, from: Place, to: Place, part: Int, whole: Int) -> Bool {
  gap = from.gap * whole + (to.gap - from.gap) * part
  offset = from.offset * whole + (to.offset - from.offset) * part
  (-zone.length - skin) * whole <= gap <= skin * whole
    and -zone.reach * whole <= offset <= zone.reach * whole
}

// Whether an offset is level with the zone.
pub inline fn Zone.spans(self, offset: Coordinate) -> Bool { -@reach <= offset <= @reach }

// For how many ticks a drifting offset crosses neither side of the zone, nor gets over `margin`
// beyond it.
pub inline fn Zone.ticks_on_same_side(self, offset: Coordinate, drift: Int, margin: Extent) -> Int {
  require drift != 0
  claim every k: Int {
    if 0 <= k <= result {
      (offset + drift * k > @reach) == (offset > @reach)
        and (offset + drift * k < -@reach) == (offset < -@reach)
    }
  }

  onward = if drift > 0 { offset } else { -offset }
  for edge in [-@reach - 1, @reach, @reach + margin] {
    if onward <= edge { return (edge - onward) / drift.abs() }
  }

  Int.max_value()
}

// A line misses a rectangle exactly when they're apart along the road, across it, or at right
// angles to the line.
pub fn Zone.is_touched(self, from: Place, to: Place) -> Bool {
  claim every part: Int, whole: Int {
    if 0 <= part <= whole and whole > 0 and is_inside_at(self, from, to, part, whole) { result }
  } by {
    not_apart(self, from, to, part, whole)
  }

  rear = -@length - skin
  if min(from.gap, to.gap) > skin or max(from.gap, to.gap) < rear { return false }
  if min(from.offset, to.offset) > @reach or max(from.offset, to.offset) < -@reach { return false }

  along = i128(to.gap - from.gap)
  across = i128(to.offset - from.offset)
  front_term = across * (skin - from.gap)
  rear_term = across * (rear - from.gap)
  left_term = along * (@reach - from.offset)
  right_term = along * (-@reach - from.offset)
  min(front_term, rear_term) <= max(left_term, right_term)
    and min(left_term, right_term) <= max(front_term, rear_term)
}

// If the point is ever in the zone, none of the three directions separates them.
proof fn not_apart(zone: Zone, from: Place, to: Place, part: Int, whole: Int) {
  require 0 <= part <= whole, whole > 0, is_inside_at(zone, from, to, part, whole)

  spec along = to.gap - from.gap
  spec across = to.offset - from.offset
  spec front = skin - from.gap
  spec rear = -zone.length - skin - from.gap
  spec left = zone.reach - from.offset
  spec right = -zone.reach - from.offset

  claim min(0, along) <= front and rear <= max(0, along)
  claim min(0, across) <= left and right <= max(0, across)
  claim min(across * front, across * rear) <= max(along * left, along * right)
  claim min(along * left, along * right) <= max(across * front, across * rear)

  reaches(rear, front, along, part, whole)
  reaches(right, left, across, part, whole)
}

proof fn reaches(low: Int, high: Int, move: Int, part: Int, whole: Int) {
  require 0 <= part <= whole, whole > 0, low * whole <= move * part <= high * whole
  claim min(0, move) <= high and low <= max(0, move)
}
