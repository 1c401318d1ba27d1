// Why root.stet's trial divisions are close enough. Only claims and proofs use this module.
import ./exact
import ./proofs/products

// Whether `digits` is less than 1 above the square's root, and less than 2 below it.
pub spec fn is_near_root(digits: Int, square: Int) -> Bool {
  if square == 0 { return digits == 0 }
  digits >= 1 and (digits - 1) * (digits - 1) < square < (digits + 2) * (digits + 2)
}

// The first two digits before they're cut to a whole number, times 2^23.
pub spec fn line(root: Int, reciprocal: Int, square: Int) -> Int {
  root * (1 << 32) + (square - root * root) * reciprocal
}

pub spec fn is_under(root: Int, reciprocal: Int, square: Int) -> Bool {
  lowered = line(root, reciprocal, square) - (1 << 23)
  lowered * lowered < square * (1 << 64)
}

// What a first digit and its reciprocal have to meet, for the squares from `low` to `high`. Their
// line isn't too far above the root's curve at either end, or too far below it anywhere, and the
// reciprocal will do for the third digit too.
pub spec fn suits(root: Int, reciprocal: Int, low: Int, high: Int) -> Bool {
  is_under(root, reciprocal, low)
    and is_under(root, reciprocal, high)
    and 4 * (line(root, reciprocal, 0) + (1 << 23)) * reciprocal > 1 << 64
    and line(root, reciprocal, low) * reciprocal >= (1 << 63) - (1 << 52)
    and line(root, reciprocal, high) * reciprocal <= (1 << 63) + (1 << 52)
}

pub spec fn is_reciprocal(reciprocal: Int, digits: Int) -> Bool {
  (1 << 40) - (1 << 30) <= digits * reciprocal <= (1 << 40) + (1 << 30)
}

pub proof fn second_digit(
  root: Int,
  reciprocal: Int,
  low: Int,
  high: Int,
  square: Int,
  digits: Int,
) {
  require 0 <= reciprocal < 65536, 0 < low <= square <= high, suits(root, reciprocal, low, high)
  require digits == line(root, reciprocal, square).floor_div(1 << 23)

  claim is_near_root(digits, square * (1 << 18)) and is_reciprocal(reciprocal, digits)

  spec start = line(root, reciprocal, 0)
  spec here = line(root, reciprocal, square)
  prove line(root, reciprocal, low) <= here <= line(root, reciprocal, high)
  between_ends(start - (1 << 23), reciprocal, low, high, square)
  squares((digits - 1) * (1 << 23), here - (1 << 23))
  over_curve(start + (1 << 23), reciprocal, square)
  squares(here + (1 << 23), (digits + 2) * (1 << 23))
}

proof fn times(a: Int, b: Int, factor: Int) {
  require a <= b, factor >= 0
  claim a * factor <= b * factor
}

proof fn squares(a: Int, b: Int) {
  require 0 <= a <= b
  claim a * a <= b * b
}

// A line that's under the root's curve at two points is under it between them.
proof fn between_ends(start: Int, slope: Int, low: Int, high: Int, at: Int) {
  require low <= at <= high
  require (start + slope * low) * (start + slope * low) < low * (1 << 64)
  require (start + slope * high) * (start + slope * high) < high * (1 << 64)

  claim (start + slope * at) * (start + slope * at) < at * (1 << 64)

  // The gap's change from each end has the sign of these, and the second is never the smaller.
  spec from_low = slope * (2 * start + slope * (at + low)) - (1 << 64)
  spec to_high = slope * (2 * start + slope * (at + high)) - (1 << 64)
  if from_low <= 0 { times(from_low, 0, at - low) } else { times(0, to_high, high - at) }
}

proof fn over_curve(start: Int, slope: Int, at: Int) {
  require at > 0, 4 * start * slope > 1 << 64

  claim (start + slope * at) * (start + slope * at) > at * (1 << 64)

  prove (start - slope * at) * (start - slope * at) >= 0
}

pub proof fn third_digit(root: Int, reciprocal: Int, square: Int, remainder: Int, digit: Int) {
  require 1 << 62 <= square < 1 << 64, 0 <= reciprocal < 65536
  require is_near_root(root, square / (1 << 32) * (1 << 18)), is_reciprocal(reciprocal, root)
  require remainder == square / (1 << 14) - root * root
  require digit == (remainder * reciprocal).floor_div(1 << 33)

  claim is_near_root(root * 256 + digit, 4 * square)

  spec error = root * reciprocal - (1 << 40)
  products.bounded(remainder, 4 * root + (1 << 19), error, 1 << 30)
  times(digit * (1 << 33), remainder * reciprocal, root)
  times(remainder * reciprocal, (digit + 1) * (1 << 33), root)

  // What the digit adds to the root's square is the remainder, give or take two units of the root.
  prove 512 * root * digit <= 65536 * remainder + 260 * root

  // This side has more room, since the digit is rounded down.
  prove 512 * root * digit >= 65536 * remainder - 772 * root
}

// Digits that are near the root of square * unit² leave two answers to choose from.
pub proof fn last_check(
  square: u64,
  digits: Int,
  unit: Int,
  threshold: Int,
  below: Int,
  rounding: Round,
) {
  require unit >= 2, is_near_root(digits, square * unit * unit)
  require threshold == match rounding {
    :ceiling | :up => 0
    :half_down | :half_up | :half_even => 1
    :floor | :down => 2
  }

  require below * unit <= digits + 1 - threshold < (below + 1) * unit

  claim below + Int(square > below * (below + threshold)) == exact.rounded_root(square, rounding)
  claim -1 <= below <= Int(square.isqrt()) + 1

  spec whole = Int(square.isqrt())
  if square == 0 { return }
  prove square * unit * unit > 0

  // In halves, the root is between 2 * below - 2 + threshold and that plus 4.
  spec least = 2 * below - 2 + threshold
  squares(2 * (digits + 2), (least + 4) * unit)
  prove 4 * square < (least + 4) * (least + 4)

  prove if least >= 0 { least * least < 4 * square } by { squares(least * unit, 2 * (digits - 1)) }

  prove 2 * whole < least + 4 by {
    if 2 * whole >= least + 4 { squares(least + 4, 2 * whole) }
  }

  prove least < 2 * whole + 2

  prove below == whole - 1 or below == whole or below == whole + 1
}
