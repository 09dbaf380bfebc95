// Decides whether the car and the target touch at any instant of a tick.
//
// The target is treated as a point, and the car as a zone that's grown by the target's size. Over
// one tick the point moves steadily along the road. It crosses the road at its full side speed
// until it's there, which may be before the tick ends. All lengths are in micrometers.

pub type Coordinate = Int where -2_100_000_000 <= it <= 2_100_000_000
pub type Extent = Int where 0 <= it <= 100_000_000

// The zone is this much longer at each end, since the real gap may be this far from the line.
// Braking bends a body's path by at most a * t^2 / 8, and a body that finishes braking partway
// through a tick falls short by at most as much. At the hardest braking that's allowed, that's 250
// micrometers for each body. The last one is for rounding.
pub const skin = 501

// `gap` runs from the car's front to the target's rear, and `offset` from center line to center
// line.
pub data Place { gap: Coordinate, offset: Coordinate }

// `length` is the sum of the two bodies' lengths, and `reach` is half the sum of their widths.
pub data Zone { length: Extent, reach: Extent }

// Whether the point is in the zone when `part / whole` of the tick has gone by.
pub spec fn is_inside_at(
  zone: Zone,
  from: Place,
  to: Place,
  side_speed: Int,
  part: Int,
  whole: Int,
) -> Bool {
  gap = from.gap * whole + (to.gap - from.gap) * part
  offset = from.offset * whole
    + max(min((to.offset - from.offset) * whole, side_speed * part), -side_speed * part)
  (-zone.length - skin) * whole <= gap <= skin * whole
    and -zone.reach * whole <= offset <= zone.reach * whole
}

// Whether an offset is level with the zone.
pub inline fn Zone.spans(self, offset: Coordinate) -> Bool { -@reach <= offset <= @reach }

// For how many ticks a drifting offset crosses neither side of the zone, nor gets over `margin`
// beyond it.
pub inline fn Zone.ticks_on_same_side(self, offset: Coordinate, drift: Int, margin: Extent) -> Int {
  require drift != 0
  claim every k: Int {
    if 0 <= k <= result {
      (offset + drift * k > @reach) == (offset > @reach)
        and (offset + drift * k < -@reach) == (offset < -@reach)
    }
  }

  onward = if drift > 0 { offset } else { -offset }
  for edge in [-@reach - 1, @reach, @reach + margin] {
    if onward <= edge { return (edge - onward) / drift.abs() }
  }

  Int.max_value()
}

// The side speed as a tick begins, if the target moves `drift` to the left in it.
pub inline fn starting_drift(drift: Int, side_speed: Extent) -> Int { drift.sign() * side_speed }

// A line misses a rectangle exactly when they're apart along the road, across it, or at right
// angles to the line.
pub fn Zone.is_touched(self, from: Place, to: Place, side_speed: Extent) -> Bool {
  claim every part: Int, whole: Int {
    if 0 <= part <= whole and whole > 0 and is_inside_at(self, from, to, side_speed, part, whole) {
      result
    }
  } by {
    not_apart(self, from, to, side_speed, part, whole)
  }

  rear = -@length - skin
  if min(from.gap, to.gap) > skin or max(from.gap, to.gap) < rear { return false }
  if min(from.offset, to.offset) > @reach or max(from.offset, to.offset) < -@reach { return false }

  // The line is the path of a target that keeps its side speed for the whole tick.
  along = to.gap - from.gap
  across = starting_drift(to.offset - from.offset, side_speed)
  (right, left) = @sides(from, to, across)
  front_term = i128(across) * (skin - from.gap)
  rear_term = i128(across) * (rear - from.gap)
  left_term = i128(along) * left
  right_term = i128(along) * right
  min(front_term, rear_term) <= max(left_term, right_term)
    and min(left_term, right_term) <= max(front_term, rear_term)
}

// The zone's right and left sides, from where the tick begins. A target that ends the tick level
// with the zone never leaves it on the far side, so that side is moved out to the end of its line.
inline fn Zone.sides(self, from: Place, to: Place, across: Int) -> (Int, Int) {
  (right, left) = (-@reach - from.offset, @reach - from.offset)
  if @spans(to.offset) { (min(right, across), max(left, across)) } else { (right, left) }
}

// If the point is ever in the zone, none of the three directions separates them.
proof fn not_apart(zone: Zone, from: Place, to: Place, side_speed: Extent, part: Int, whole: Int) {
  require 0 <= part <= whole, whole > 0, is_inside_at(zone, from, to, side_speed, part, whole)

  spec along = to.gap - from.gap
  spec across = starting_drift(to.offset - from.offset, side_speed)
  spec front = skin - from.gap
  spec rear = -zone.length - skin - from.gap
  spec right = zone.sides(from, to, across).0
  spec left = zone.sides(from, to, across).1

  claim min(0, along) <= front and rear <= max(0, along)
  claim min(from.offset, to.offset) <= zone.reach and -zone.reach <= max(from.offset, to.offset)
  claim min(across * front, across * rear) <= max(along * left, along * right)
  claim min(along * left, along * right) <= max(across * front, across * rear)

  prove right * whole <= across * part <= left * whole
  reaches(rear, front, along, part, whole)
}

proof fn reaches(low: Int, high: Int, move: Int, part: Int, whole: Int) {
  require 0 <= part <= whole, whole > 0, low * whole <= move * part <= high * whole
  claim min(0, move) <= high and low <= max(0, move)
}
