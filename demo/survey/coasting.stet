// The arithmetic of a step in which the ball meets nothing. It gives ball.stet's answers, on raw
// values, but stays within 32 bits and has no branches, so that it can run in a vector's lanes.
//
// A lane can't skip its turn, so these also get values that they weren't made for. They wrap then,
// and the caller throws the answer away.
part proofs/coasting

import fixed { Fixed }
import ../ball
import ../plane { Vec, nearest, of_raw }
import /proofs/products
import ./proofs/lengths { is_length_in }

const friction: i32 = ball.friction.raw

// These are the limits of a velocity's larger part. Below the first, friction may stop the ball,
// and from the second, which is 32 tiles a second, the remainders don't fit.
pub const slowest: i32 = friction + 64
pub const too_fast: i32 = 1 << 21

// A speed is found from an estimate, which has to be within this of the truth.
pub const leeway: i32 = 32

pub spec fn is_estimate(estimate: Int, vx: Int, vy: Int) -> Bool {
  is_length_in(vx, vy, estimate - leeway, estimate + leeway)
}

// The same, for an estimate from before a slope pulled on the velocity.
pub spec fn is_earlier_estimate(earlier: Int, vx: Int, vy: Int) -> Bool {
  is_length_in(
    vx,
    vy,
    earlier - leeway - ball.slope_pull.raw,
    earlier + leeway + ball.slope_pull.raw,
  )
}

pub spec fn is_coasting(vx: Int, vy: Int) -> Bool {
  slowest <= max(max(vx, -vx), max(vy, -vy)) < too_fast
}

// A raw value without its sign. The lowest one wraps.
pub inline fn magnitude(raw: i32) -> i32 { max(raw, 0 -% raw) }

pub inline fn can_coast(vx: i32, vy: i32) -> Bool {
  claim if min(vx, vy) > i32.min_value() { result == is_coasting(vx, vy) }

  u32.wrap(max(magnitude(vx), magnitude(vy)) -% slowest) < u32(too_fast - slowest)
}

// Makes an estimate that's good for this velocity out of one from before a slope pulled on it.
pub inline fn estimate_on_slope(vx: i32, vy: i32, earlier: i32) -> i32 {
  claim if is_coasting(vx, vy) and is_earlier_estimate(earlier, vx, vy) {
    is_estimate(result, vx, vy)
  }

  // This works in sixteenths, where ten digits cover a pull in either direction.
  least = max((earlier -% (ball.slope_pull.raw + 4 * leeway)) >> 4, 0)
  (root, _) = last_digits(magnitude(vx) >> 4, magnitude(vy) >> 4, least, 10)
  proof if is_coasting(vx, vy) and is_earlier_estimate(earlier, vx, vy) {
    sixteenths_will_do(magnitude(vx), magnitude(vy), earlier, least, root)
  }

  (root <<% 4) +% leeway
}

// The length of a velocity, to the nearest.
pub inline fn speed(vx: i32, vy: i32, estimate: i32) -> i32 {
  claim if is_coasting(vx, vy) and is_estimate(estimate, vx, vy) {
    result == of_raw(vx, vy).length().raw
  }

  (root, remainder) = last_digits(vx, vy, estimate -% leeway, 6)
  proof if is_coasting(vx, vy) and is_estimate(estimate, vx, vy) {
    bounds_are_moderate(vx, vy, estimate - leeway, estimate + leeway)
  }

  root +% i32(remainder > root)
}

// The length that a velocity will have after friction, to within `leeway`.
pub inline fn next_estimate(speed: i32) -> i32 { speed -% friction }

// Returns the whole part of the root of x² + y², and what's left of the square, given that the root
// is less than 2^count above `least`. It finds the difference by binary digits. The squares are
// meant to wrap, since what's left of them fits.
inline fn last_digits(x: i32, y: i32, least: i32, count: Int) -> (i32, i32) {
  spec square = x * x + y * y
  spec is_suited = (count == 6 or count == 10)
    and 0 <= least < 1 << (28 - count)
    and is_length_in(x, y, least, least + (1 << count))

  claim if is_suited {
    result.0 * result.0 + result.1 == square
      and 0 <= result.1 <= 2 * result.0
      and result.0 < least + (1 << count)
  }

  var remainder = x *% x +% y *% y -% least *% least, root = least <<% count
  spec var found = Int(least)
  for place in reverse 0..count {
    invariant if is_suited {
      is_partial_root(square, found, place, root, remainder)
        and found + (1 << place) <= least + (1 << count)
    }

    // `root` is the root so far times 2^(place + 1).
    bit = i32(1) << (2 * place)
    cost = root +% bit
    fits = remainder >= cost
    spec found += if fits { 1 << place } else { 0 }
    remainder = if fits { remainder -% cost } else { remainder }
    root = if fits { (root >> 1) +% bit } else { root >> 1 }
  }

  (root, remainder)
}

// The share of a speed that friction takes, which is friction / speed to the nearest. A tie would
// need a speed of over 1,000 tiles a second.
pub inline fn loss_at(speed: i32) -> i32 {
  claim if is_moderate(speed) { result == (friction * 65536 + speed / 2) / speed }

  dividend = u32.wrap((friction << 16) +% (speed >> 1))
  high = divide_byte(dividend >> 8, u32.wrap(speed))
  low = divide_byte((high & ~u32(255)) | (dividend & 255), u32.wrap(speed))
  proof if is_moderate(speed) { bytes_join(dividend, speed, high, low) }
  i32.wrap(((high & 255) << 8) | (low & 255))
}

// Long division, two bits at a time, where the quotient fits in a byte. Returns the remainder times
// 256 plus the quotient.
inline fn divide_byte(dividend: u32, divisor: u32) -> u32 {
  spec fits = divisor < 1 << 22 and dividend < divisor * 256

  claim if fits { is_division(result, dividend, divisor, 256) }

  // Taking this away takes the divisor from the remainder, and adds 1 to the quotient. One time too
  // many wraps around to a large number, which `min` passes over.
  once = (divisor <<% 8) -% 1
  twice = once +% once
  var both = dividend
  for round in 0..4 {
    // Each round adds two bits to the quotient.
    invariant if fits { is_division(both, dividend, divisor, 1 << (2 * round)) }

    spec before = both
    both = both <<% 2
    both = min(min(both, both -% once), min(both -% twice, both -% (twice +% once)))
    proof if fits {
      two_more_bits(before, both, dividend, divisor, 1 << (2 * round))
    }
  }

  both
}

// One part of a velocity times 1 - loss, with a tie going to the even number.
pub inline fn slowed(part: i32, loss: i32) -> i32 {
  claim if 0 <= loss <= 65536
      and -too_fast < part < too_fast
      and -(1 << 30) <= part * loss <= 1 << 30 {
    result == Fixed { raw: part }.mul(Fixed { raw: 65536 - loss }, nearest).raw
  }

  change = 0 -% part *% loss
  below = part +% (change >> 16)
  below +% (((change & 0xffff) + 0x7fff + (below & 1)) >> 16)
}

const step_bits = ball.steps_per_second.trailing_zeros()

// How far one part of a velocity goes in a step, rounded in the same way.
pub inline fn travel(part: i32) -> i32 {
  claim if -(1 << 30) <= part <= 1 << 30 {
    result == Fixed { raw: part }.mul(ball.step_time, nearest).raw
  }

  (part +% (ball.steps_per_second / 2 - 1) +% ((part >> step_bits) & 1)) >> step_bits
}

// Given a good estimate, these slow a velocity as a ball does, and leave a good estimate.
pub proof fn slows_as_a_ball(vx: i32, vy: i32, estimate: i32) {
  spec length = speed(vx, vy, estimate)
  spec after = ball.slowed(of_raw(vx, vy))

  require is_coasting(vx, vy), is_estimate(estimate, vx, vy)

  claim after == of_raw(slowed(vx, loss_at(length)), slowed(vy, loss_at(length)))
  claim is_estimate(next_estimate(length), after.x.raw, after.y.raw)
  claim after != plane.still and after.is_near(plane.still, too_fast)

  length_is_moderate(vx, vy, length)
  spec loss = loss_at(length)
  loss_is_nearest(length, loss)
  products.bounded(vx, length, loss, loss)
  products.bounded(vy, length, loss, loss)
  friction_is_steady(vx, vy, length, 65536 - loss, after.x.raw, after.y.raw)
}
