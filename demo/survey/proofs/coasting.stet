// Why coasting.stet's arithmetic gives a ball's answers.
part of coasting

// Every velocity that can coast has such a length.
spec fn is_moderate(length: Int) -> Bool { slowest <= length <= 3_000_000 }

proof fn bounds_are_moderate(vx: Int, vy: Int, low: Int, high: Int) {
  require is_coasting(vx, vy), is_length_in(vx, vy, low, high)

  claim low < 3_000_000 and -high < vx < high and -high < vy < high
}

proof fn length_is_moderate(vx: Int, vy: Int, length: Int) {
  require is_coasting(vx, vy), plane.is_root(length, vx * vx + vy * vy)

  claim is_length_in(vx, vy, length - 1, length + 1)
  claim is_moderate(length) and -length <= vx <= length and -length <= vy <= length
}

// The state of `last_digits`, where `found` is the root without its last few binary places.
spec fn is_partial_root(square: Int, found: Int, places: Int, root: Int, remainder: Int) -> Bool {
  0 <= places <= 10
    and found >= 0
    and root == found * (1 << places)
    and root + (1 << (2 * places)) <= 1 << 29
    and remainder == square - found * found
    and 0 <= remainder < 2 * root + (1 << (2 * places))
}

// Dropping four bits of each part changes a length by less than 22.
proof fn sixteenths_will_do(x: Int, y: Int, earlier: Int, least: i32, root: Int) {
  require x >= 0, y >= 0, is_coasting(x, y), is_earlier_estimate(earlier, x, y)

  claim -(1 << 22) < earlier < 1 << 22
  claim if least == max((earlier - ball.slope_pull.raw - 4 * leeway).floor_div(16), 0) {
    is_length_in(x / 16, y / 16, least, least + 1024)
  }

  claim if is_length_in(x / 16, y / 16, root, root + 1) { is_estimate(root * 16 + leeway, x, y) }

  (low, high) = (earlier - leeway - ball.slope_pull.raw, earlier + leeway + ball.slope_pull.raw)
  (cut_x, cut_y) = (x / 16 * 16, y / 16 * 16)
  if least == max((earlier - ball.slope_pull.raw - 4 * leeway).floor_div(16), 0) {
    lengths.nudge(x, y, low, high, cut_x - x, cut_y - y, 22)
  }

  if is_length_in(x / 16, y / 16, root, root + 1) {
    lengths.nudge(cut_x, cut_y, root * 16, root * 16 + 16, x - cut_x, y - cut_y, 2 * leeway - 16)
  }
}

// The state of `divide_byte`, where the quotient so far is below `limit`, in the low bits of
// `both`.
spec fn is_division(both: Int, dividend: Int, divisor: Int, limit: Int) -> Bool {
  limit > 0
    and 0 <= both < divisor * 256
    and both == dividend * limit - both % limit * (divisor * 256 - 1)
}

proof fn two_more_bits(before: Int, after: Int, dividend: Int, divisor: Int, limit: Int) {
  spec taken = 4 * before - after
  spec once = divisor * 256 - 1

  require limit is 1 | 4 | 16 | 64, is_division(before, dividend, divisor, limit)
  require 0 <= after < divisor * 256,
    taken == 0 or taken == once or taken == 2 * once or taken == 3 * once

  claim is_division(after, dividend, divisor, 4 * limit)

  spec digit = if taken == 0 {
    0
  } else if taken == once {
    1
  } else if taken == 2 * once {
    2
  } else {
    3
  }

  prove after % (4 * limit) == 4 * (before % limit) + digit by { cases limit }
}

proof fn bytes_join(dividend: u32, divisor: Int, high: u32, low: u32) {
  require is_division(high, dividend / 256, divisor, 256)
  require is_division(low, high / 256 * 256 + dividend % 256, divisor, 256)

  claim dividend / divisor == high % 256 * 256 + low % 256
}

// `loss_at` rounds a tie up and a ball rounds it to even, but there are no ties.
proof fn loss_is_nearest(length: i32, loss: Int) {
  spec before = Fixed { raw: length }

  require is_moderate(length), loss == (friction * 65536 + length / 2) / length

  claim 0 <= loss < 65536 and -length < 2 * (loss * length - friction * 65536) < length
  claim before.sub(ball.friction).div(before, nearest).raw == 65536 - loss

  odd_factor_has_no_twos(length, loss, 2 * friction / 64, 22)
  nearest_quotient(before.sub(ball.friction), before, 65536 - loss)
}

proof fn nearest_quotient(a: Fixed, b: Fixed, quotient: Int) {
  require 0 <= quotient <= 65536, -b.raw < 2 * (quotient * b.raw - a.raw * 65536) < b.raw

  claim a.div(b, nearest).raw == quotient
}

proof fn odd_factor_has_no_twos(number: Int, half: Int, rest: Int, twos: Int) {
  require number > 0, 0 <= twos <= 22
  decreases twos

  claim if number * (2 * half - 1) == rest * (1 << twos) { number >= 1 << twos }

  if twos > 0 and number * (2 * half - 1) == rest * (1 << twos) {
    odd_factor_has_no_twos(number / 2, half, rest, twos - 1)
  }
}

// Rounding the share that's kept moves the new length by at most 23, and the other roundings by 2.
proof fn friction_is_steady(vx: Int, vy: Int, length: Int, kept: Int, x: Int, y: Int) {
  spec error_x = x * 65536 - vx * kept
  spec error_y = y * 65536 - vy * kept

  require is_moderate(length), is_length_in(vx, vy, length - 1, length + 1), 0 < kept <= 65536
  require -length <= 2 * (kept * length - (length - friction) * 65536) <= length
  require -32768 <= error_x <= 32768, -32768 <= error_y <= 32768

  claim is_estimate(length - friction, x, y)

  (low, high) = ((length - 1) * kept, (length + 1) * kept)
  (lower, higher) = (length - friction - leeway, length - friction + leeway)
  lengths.nudge(vx * kept, vy * kept, low, high, error_x, error_y, 65536)
  lengths.widen(x * 65536, y * 65536, low - 65536, high + 65536, lower * 65536, higher * 65536)
}
