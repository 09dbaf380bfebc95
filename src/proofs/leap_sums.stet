// Why a leap's wrapping sums give just what adding up its ticks would.

part of lanes

// A closing speed that falls by `fall + ramp` in the first tick, `fall + 2 * ramp` in the next, and
// so on.
spec data Closing { speed: Int, fall: Int, ramp: Int }

spec fn Lanes.closing(self, k: Lane16, pace: Pace) -> Closing {
  Closing {
    speed: @now.car_speed[k] - @now.target_speed[k],
    fall: pace.braking[k] - pace.target_loss[k],
    ramp: pace.ramp[k],
  }
}

spec fn Closing.speed_after(self, n: Int) -> Int {
  opaque

  decreases n

  if n <= 0 { @speed } else { @speed_after(n - 1) - (@fall + @ramp * n) }
}

spec fn Closing.distance_in(self, n: Int) -> Int {
  opaque

  decreases n

  if n <= 0 { return 0 }
  @distance_in(n - 1) + scenes.closed_between(@speed_after(n - 1), @speed_after(n))
}

// Whether the results after `n` ticks are in range, though the terms that make them up may not be.
spec fn Closing.fits_after(self, n: Int) -> Bool {
  0 <= n <= forever
    and -4096 <= @fall <= 4096
    and -1_000_000 <= @speed <= 1_000_000
    and -1_000_000 <= @speed_after(n) <= 1_000_000
    and is_i32(@distance_in(n))
}

spec fn is_i32(n: Int) -> Bool { i32.min_value() <= n <= i32.max_value() }

// Whether a lane holds the low 32 bits of a number.
spec fn is_wrapped(lane: i32, exact: Int) -> Bool { (exact - lane) % (1 << 32) == 0 }

// 1 + 2 + … + n
spec fn sum_to(n: Int) -> Int {
  opaque

  claim n < 0 or 2 * result == n * (n + 1)
  decreases n

  if n <= 0 { 0 } else { sum_to(n - 1) + n }
}

spec fn sum_of_sums_to(n: Int) -> Int {
  opaque

  claim n < 0 or 3 * result == sum_to(n) * (n + 2)
  decreases n

  if n <= 0 { 0 } else { sum_of_sums_to(n - 1) + sum_to(n) }
}

spec fn Closing.sum_of_speeds(self, n: Int) -> Int {
  @speed * n - @fall * sum_to(n) - @ramp * sum_of_sums_to(n)
}

proof fn speed_formula(closing: Closing, n: Int) {
  require n >= 0
  claim closing.speed_after(n) == closing.speed - closing.fall * n - closing.ramp * sum_to(n)
  decreases n

  if n > 0 { speed_formula(closing, n - 1) }
}

proof fn distance_formula(closing: Closing, n: Int) {
  require n >= 0
  claim closing.distance_in(n)
    == closing.sum_of_speeds(n) + closing.speed.floor_div(2) - closing.speed_after(n).floor_div(2)
  decreases n

  if n > 0 {
    distance_formula(closing, n - 1)
    speed_formula(closing, n)
  }
}

proof fn wrapped_product(a: i32, b: i32, exact_a: Int, exact_b: Int) {
  require is_wrapped(a, exact_a), is_wrapped(b, exact_b)
  claim is_wrapped(a *% b, exact_a * exact_b)
}

proof fn triangle_factors(n: i32) {
  claim if 0 <= n <= forever { (n | 1) * ((n +% 1) >> 1) == sum_to(n) }

  if 0 <= n <= forever { prove (n | 1) == n + 1 - n % 2 }
}

proof fn sums_are_exact(speed: i32, fall: i32, ramp: i32, n: i32) {
  spec closing = Closing { speed, fall, ramp }
  spec lost = speed - closing.speed_after(n)

  require closing.fits_after(n)

  claim fall *% n +% ramp *% triangle(n) == lost
  claim is_wrapped(
    speed *% n -% triangle(n) *% (fall +% ramp *% third *% (n +% 2)),
    closing.sum_of_speeds(n),
  )
  claim closing.distance_in(n) - closing.sum_of_speeds(n)
    == speed.floor_div(2) - closing.speed_after(n).floor_div(2)

  speed_formula(closing, n)
  wrapped_product(ramp, triangle(n), ramp, sum_to(n))
  distance_formula(closing, n)
}
