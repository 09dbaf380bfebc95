// Why the float estimate of how long a curve stays within its room never says too many ticks.
//
// The curve has used (2 * rate * t - fall * t^2) / 2 after t ticks. Each lemma turns one step of
// the quadratic formula, with its rounding, into a fact about whole numbers.

part of lanes

// The arguments of `time_within_curve` that a moving gap gives it.
spec fn is_curve(room: i32, twice_rate: Int, rate: F32, fall: i32) -> Bool {
  room >= 0
    and -2047 <= fall <= 2047
    and 0 <= twice_rate <= 2_000_001
    and (twice_rate > 0 or fall == 0)
    and is_half(rate, twice_rate)
}

spec fn is_half(rate: F32, twice_rate: Int) -> Bool {
  0.0 <= rate <= 2e6 and F64(twice_rate) * 0.4999999 <= F64(rate) <= F64(twice_rate) * 0.5000001
}

spec fn doubled(room: i32) -> F32 { 2.0 * F32(room) + 1.0 }

spec fn discriminant(room: i32, rate: F32, fall: i32) -> F32 {
  rate * rate * (1.0 + float_slack) - F32(fall) * doubled(room)
}

proof fn curve_stays_within(room: i32, twice_rate: Int, rate: F32, fall: i32, t: Int) {
  spec root = discriminant(room, rate, fall).sqrt()
  spec time = if rate + root > 0.0 {
    doubled(room) / (rate + root) * (1.0 - float_slack)
  } else {
    F32(forever)
  }

  require is_curve(room, twice_rate, rate, fall), 0 <= t <= whole_ticks(time)

  claim not time.is_nan() and (twice_rate - fall * t) * t <= 2 * room + 1

  if twice_rate > 0 and t > 0 {
    if discriminant(room, rate, fall) < 0.0 {
      turns_around_first(room, twice_rate, rate, fall)
      peak_is_within(2 * room + 1, twice_rate, fall, t)
    } else {
      // The root in millionths, rounded up.
      prove 0.0 <= root <= 4e6 and rate + root > 0.0
      spec millionths = (F64(root) * 1e6).to_int_clamped(0, 10_000_000_000_000) + 1
      prove F64(root) * 1e6 <= F64(millionths) <= F64(root) * 1e6 + 1.5
      if fall > 0 {
        root_of_falling_curve(room, twice_rate, rate, fall, root, millionths)
      } else {
        root_of_rising_curve(room, twice_rate, rate, fall, root, millionths)
      }

      time_is_short_enough(room, twice_rate, rate, root, millionths, t)
      before_first_root(
        999_990 * (2 * room + 1),
        500_000 * twice_rate,
        1_000_000 * fall,
        millionths,
        t,
      )
    }
  }
}

proof fn turns_around_first(room: i32, twice_rate: Int, rate: F32, fall: i32) {
  require is_curve(room, twice_rate, rate, fall), discriminant(room, rate, fall) < 0.0
  claim fall > 0 and twice_rate * twice_rate <= 4 * fall * (2 * room + 1)
}

proof fn peak_is_within(limit: Int, twice_rate: Int, fall: Int, t: Int) {
  require fall > 0, twice_rate * twice_rate <= 4 * fall * limit
  claim (twice_rate - fall * t) * t <= limit

  prove (twice_rate - 2 * fall * t) * (twice_rate - 2 * fall * t) >= 0
}

// The next two say that the root is large enough. The prover needs each sign of `fall` apart.
proof fn root_of_falling_curve(
  room: i32,
  twice_rate: Int,
  rate: F32,
  fall: i32,
  root: F32,
  millionths: Int,
) {
  require 0 <= room, 1 <= twice_rate <= 2_000_001, 1 <= fall <= 2047, is_half(rate, twice_rate)
  require rate * rate * (1.0 + float_slack) - F32(fall) * (2.0 * F32(room) + 1.0) >= 0.0
  require root == (rate * rate * (1.0 + float_slack) - F32(fall) * (2.0 * F32(room) + 1.0)).sqrt()
  require 0 <= millionths <= 10_000_000_000_000, F64(millionths) >= F64(root) * 1e6
  claim millionths * millionths
    >= 250_000_000_000 * twice_rate * twice_rate - 999_990_000_000 * fall * (2 * room + 1)
}

proof fn root_of_rising_curve(
  room: i32,
  twice_rate: Int,
  rate: F32,
  fall: i32,
  root: F32,
  millionths: Int,
) {
  require 0 <= room, 1 <= twice_rate <= 2_000_001, -2047 <= fall <= 0, is_half(rate, twice_rate)
  require root == (rate * rate * (1.0 + float_slack) - F32(fall) * (2.0 * F32(room) + 1.0)).sqrt()
  require 0 <= millionths <= 10_000_000_000_000, F64(millionths) >= F64(root) * 1e6
  claim millionths * millionths
    >= 250_000_000_000 * twice_rate * twice_rate - 999_990_000_000 * fall * (2 * room + 1)
}

proof fn time_is_short_enough(
  room: i32,
  twice_rate: Int,
  rate: F32,
  root: F32,
  millionths: Int,
  t: Int,
) {
  require 0 <= room, 1 <= twice_rate <= 2_000_001, 0.0 <= root <= 1e7, is_half(rate, twice_rate)
  require 0 <= millionths <= 10_000_000_000_000, F64(millionths) <= F64(root) * 1e6 + 1.5
  require 1 <= t <= whole_ticks((2.0 * F32(room) + 1.0) / (rate + root) * (1.0 - float_slack))
  claim t * (500_000 * twice_rate + millionths) <= 999_990 * (2 * room + 1)

  prove t <= forever and F64(t) <= F64(doubled(room) / (rate + root) * (1.0 - float_slack))
}

proof fn before_first_root(limit: Int, rate: Int, fall: Int, root: Int, t: Int) {
  require limit > 0, root >= 0, t >= 0
  require t * (rate + root) <= limit, root * root >= rate * rate - fall * limit
  claim (2 * rate - fall * t) * t <= limit

  prove (limit - rate * t) * (limit - rate * t) >= (root * t) * (root * t)
}

proof fn half_a_tick_more(speed: i32, rounding: F32, twice_rounding: Int) {
  require 0 <= speed <= 1_000_000
  require (rounding == 0.0 and twice_rounding == 0) or (rounding == 0.5 and twice_rounding == 1)
  claim is_half(F32(speed) + rounding, 2 * speed + twice_rounding)
}
