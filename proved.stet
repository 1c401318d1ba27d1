// What must never happen to a game, stated without the definitions in exact.stet, so that a slip in
// those can't hide one in the code. This file is only here for its proofs.
import ./circle
import ./exact
import ./fixed { Fixed }
import ./slope

pub fn every_operation(
  a: Fixed,
  b: Fixed,
  c: Fixed,
  n: Int,
  rounding: Round,
) -> ([Fixed; 17], Int) {
  claim never panics
  claim terminates
  claim never allocates

  (x, y) = fixed.vector(a, b, rounding)
  numbers = [
    fixed.from_int(n),
    fixed.from_ratio(a.raw, b.raw, rounding),
    a.add(b),
    a.sub(b),
    a.neg(),
    a.abs(),
    a.mul(b, rounding),
    a.div(b, rounding),
    a.sqrt(rounding),
    fixed.hypot(a, b, rounding),
    fixed.blend(a, b, c, rounding),
    a.wrap_angle(),
    a.sin(rounding),
    a.cos(rounding),
    x,
    y,
    fixed.angle_of(a, b, rounding),
  ]

  (numbers, a.to_int(rounding))
}

// Returns whether each operator that a game can compare with goes by the numbers' values.
pub fn comparisons_go_by_value(a: Fixed, b: Fixed) -> Bool {
  claim result

  [a == b, a != b, a < b, a <= b, a > b, a >= b] == [
    a.raw == b.raw,
    a.raw != b.raw,
    a.raw < b.raw,
    a.raw <= b.raw,
    a.raw > b.raw,
    a.raw >= b.raw,
  ]
    and min(a, b).raw == min(a.raw, b.raw)
    and max(a, b).raw == max(a.raw, b.raw)
}

pub proof fn constants_do_their_jobs(a: Fixed, b: Fixed, rounding: Round) {
  claim a.add(fixed.zero) == a and a.mul(fixed.one, rounding) == a
  claim fixed.lowest <= a <= fixed.highest
  claim if a < b { a < a.add(fixed.epsilon) <= b }
}

pub proof fn sums_never_wrap(a: Fixed, b: Fixed) {
  claim if b.raw >= 0 { a.sub(b).raw <= a.raw <= a.add(b).raw }
  claim if b.raw <= 0 { a.add(b).raw <= a.raw <= a.sub(b).raw }
  claim a.abs().raw >= 0 and a.neg().raw.sign() == -a.raw.sign()
}

pub proof fn signs_never_flip(a: Fixed, b: Fixed, rounding: Round) {
  spec product = a.mul(b, rounding).raw
  spec quotient = a.div(b, rounding).raw

  claim if (a.raw < 0) == (b.raw < 0) { product >= 0 } else { product <= 0 }
  claim if (a.raw < 0) == (b.raw < 0) { quotient >= 0 } else { quotient <= 0 }
  claim a.sqrt(rounding).raw >= 0 and fixed.hypot(a, b, rounding).raw >= 0
}

pub proof fn products_are_close(a: Fixed, b: Fixed, rounding: Round) {
  spec product = a.mul(b, rounding)

  claim is_saturated(product) or is_close(product.raw * 65536 - a.raw * b.raw, 65536, rounding)
}

pub proof fn quotients_are_close(a: Fixed, b: Fixed, rounding: Round) {
  require b.raw != 0

  spec quotient = a.div(b, rounding)
  spec error = quotient.raw * b.raw - a.raw * 65536

  claim is_saturated(quotient)
    or if b.raw > 0 { is_close(error, b.raw, rounding) } else { is_close(-error, -b.raw, rounding) }
}

pub proof fn roots_are_close(a: Fixed) {
  require a.raw >= 0

  spec below = a.sqrt(:floor).raw
  spec above = a.sqrt(:ceiling).raw

  claim below * below <= a.raw * 65536 <= above * above and above - below <= 1
}

pub proof fn lengths_are_close(x: Fixed, y: Fixed) {
  spec square = x.raw * x.raw + y.raw * y.raw
  spec below = fixed.hypot(x, y, :floor).raw
  spec above = fixed.hypot(x, y, :ceiling).raw

  claim below * below <= square and above - below <= 1
  claim above == fixed.highest.raw or square <= above * above
}

// The claims above let off a result that has saturated, so this says that it had reason to.
pub proof fn nothing_saturates_early(a: Fixed, b: Fixed, rounding: Round) {
  claim if is_saturated(a.mul(b, rounding)) { size_of(a.raw * b.raw) > 2_147_483_646 * 65536 }
  claim if is_saturated(a.div(b, rounding)) {
    size_of(a.raw * 65536) > 2_147_483_646 * size_of(b.raw)
  }
}

pub proof fn blends_to_the_same_number_stay_there(a: Fixed, fraction: Fixed, rounding: Round) {
  claim fixed.blend(a, a, fraction, rounding) == a
}

pub proof fn blends_never_double_back(
  start: Fixed,
  end: Fixed,
  smaller: Fixed,
  larger: Fixed,
  rounding: Round,
) {
  require smaller <= larger

  spec earlier = fixed.blend(start, end, smaller, rounding)
  spec later = fixed.blend(start, end, larger, rounding)

  claim if end > start { later >= earlier }
  claim if end < start { later <= earlier }
}

pub proof fn blends_arrive_without_overshooting(
  start: Fixed,
  end: Fixed,
  fraction: Fixed,
  rounding: Round,
) {
  claim fixed.blend(start, end, fixed.zero, rounding) == start
  claim fixed.blend(start, end, fixed.one, rounding) == end
  claim if fixed.zero <= fraction <= fixed.one {
    min(start, end) <= fixed.blend(start, end, fraction, rounding) <= max(start, end)
  }
}

// The truth is written here as a weighted mean, with no gap in it.
pub proof fn blends_are_close(start: Fixed, end: Fixed, fraction: Fixed, rounding: Round) {
  spec blend = fixed.blend(start, end, fraction, rounding)
  spec error = blend.raw * 65536 - (start.raw * (65536 - fraction.raw) + end.raw * fraction.raw)

  claim is_close(error, 65536, rounding)
    or (blend == fixed.highest and error < 0)
    or (blend == fixed.lowest and error > 0)
}

pub proof fn whole_turns_change_nothing(length: Fixed, a: Fixed, b: Fixed, rounding: Round) {
  require (a.raw - b.raw) % (360 * 65536) == 0

  claim a.sin(rounding) == b.sin(rounding) and a.cos(rounding) == b.cos(rounding)
  claim fixed.vector(length, a, rounding) == fixed.vector(length, b, rounding)
}

pub proof fn wrapping_keeps_the_direction(length: Fixed, angle: Fixed, rounding: Round) {
  spec wrapped = angle.wrap_angle()

  claim wrapped.sin(rounding) == angle.sin(rounding)
  claim wrapped.cos(rounding) == angle.cos(rounding)
  claim fixed.vector(length, wrapped, rounding) == fixed.vector(length, angle, rounding)
}

// A game that adds one of the spins to its angle in each step and brings it back, for any number of
// steps. It ends up pointing exactly where the unlimited sum does.
pub fn angles_keep_turning(start: Fixed, spins: [Fixed]) -> Fixed {
  require -180 * 65536 < start.raw <= 180 * 65536
  require spins.all(spin => -360 * 65536 <= spin.raw <= 360 * 65536)

  claim (start.raw + spins.sum(spin => spin.raw) - result.raw) % (360 * 65536) == 0
  claim -180 * 65536 < result.raw <= 180 * 65536

  var angle = start
  for spin in spins { angle = angle.add(spin).wrap_angle() }

  angle
}

pub proof fn lengths_of_zero_and_one(angle: Fixed, rounding: Round) {
  claim fixed.vector(fixed.zero, angle, rounding) == (fixed.zero, fixed.zero)
  claim fixed.vector(fixed.one, angle, rounding) == (angle.cos(rounding), angle.sin(rounding))
}

pub proof fn negative_lengths_point_the_other_way(
  length: Fixed,
  opposite: Fixed,
  angle: Fixed,
  rounding: Round,
) {
  require opposite.raw == -length.raw

  spec forward = fixed.vector(length, angle, rounding)
  spec backward = fixed.vector(opposite, angle, mirrored(rounding))

  claim are_opposite(forward.0, backward.0) and are_opposite(forward.1, backward.1)

  // The prover can find this by itself, but only by a search that's close to its limit.
  spec point = circle.point_at(exact.half_steps_of(angle.raw))
  rounding_mirrors(length.raw * point.x, opposite.raw * point.x, rounding)
  rounding_mirrors(length.raw * point.y, opposite.raw * point.y, rounding)
}

proof fn rounding_mirrors(product: Int, opposite: Int, rounding: Round) {
  require opposite == -product

  claim exact.rounded(opposite, 1 << 94, mirrored(rounding))
    == -exact.rounded(product, 1 << 94, rounding)
}

pub proof fn axes_and_diagonals_are_exact(x: Fixed, y: Fixed, rounding: Round) {
  spec angle = fixed.angle_of(x, y, rounding).raw

  claim if y.raw == 0 {
    angle == if x.raw >= 0 { 0 } else { 180 * 65536 }
  }

  claim if x.raw == 0 { angle == y.raw.sign() * 90 * 65536 }
  claim if size_of(x.raw) == size_of(y.raw) {
    angle == y.raw.sign() * (if x.raw > 0 { 45 } else { 135 }) * 65536
  }
}

pub proof fn only_direction_matters(
  x: Fixed,
  y: Fixed,
  far_x: Fixed,
  far_y: Fixed,
  factor: Int,
  rounding: Round,
) {
  require factor > 0, far_x.raw == factor * x.raw, far_y.raw == factor * y.raw

  claim fixed.angle_of(far_x, far_y, rounding) == fixed.angle_of(x, y, rounding)

  spec (width, height) = (size_of(x.raw), size_of(y.raw))
  prove (far_x.raw < 0) == (x.raw < 0) and (far_y.raw < 0) == (y.raw < 0)
  if height > width {
    slope.size_is_ignored(width, height, size_of(far_x.raw), size_of(far_y.raw), factor)
  } else {
    slope.size_is_ignored(height, width, size_of(far_y.raw), size_of(far_x.raw), factor)
  }
}

// The mode that treats a number's opposite as this one treats the number.
spec fn mirrored(rounding: Round) -> Round {
  if rounding is :floor { :ceiling } else if rounding is :ceiling { :floor } else { rounding }
}

spec fn are_opposite(a: Fixed, b: Fixed) -> Bool { a.neg() == b or b.neg() == a }

spec fn size_of(number: Int) -> Int { max(number, -number) }

spec fn is_saturated(number: Fixed) -> Bool { number == fixed.lowest or number == fixed.highest }

// The error is how far a result is above the truth, where `step` is one raw unit.
spec fn is_close(error: Int, step: Int, rounding: Round) -> Bool {
  match rounding {
    :floor => -step < error <= 0
    :ceiling => 0 <= error < step
    :down | :up => -step < error < step
    :half_down | :half_up | :half_even => -step <= 2 * error <= step
  }
}
