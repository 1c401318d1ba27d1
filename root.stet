// Square roots of whole numbers, found digit by digit without floats.
//
// It's the longhand method, with digits of about 12 bits. The first digit is looked up. For each
// one after it, more of the square is brought down, and the remainder is divided by twice the root
// so far. As on paper, that's only a trial division, by the root's first digit, so a digit may be a
// little off. The next digit makes up for it, and the last is checked against the whole square.
import ./exact
import ./trial

// The root of number * 65536, for which two digits are enough.
pub inline fn of_scaled(number: u32, rounding: Round) -> Int {
  claim result == exact.rounded_root(u64(number) * 65536, rounding)

  shift = number.leading_zeros() & 30
  aligned = number << shift

  // Each two places that the square moves give its root a spare bit, and two_digits adds one more.
  spare_bits = shift / 2 + 1

  // So the root that's found is the one that's wanted, moved up by that many bits.
  prove aligned * (1 << 18) == number * 65536 * (1 << spare_bits) * (1 << spare_bits)

  settle(Int(number) << 16, two_digits(aligned), spare_bits, rounding)
}

// The root of anything larger is past the end of a Fixed's range.
pub const largest_square = (1 << 62) - 1

pub inline fn of(square: Int, rounding: Round) -> Int {
  require 0 <= square <= largest_square

  claim result == exact.rounded_root(u64(square), rounding)

  shift = u64(square).leading_zeros() & 62
  aligned = u64(square) << shift

  // The same goes here, with three_digits.
  spare_bits = shift / 2 + 1
  prove 4 * aligned == square * (1 << spare_bits) * (1 << spare_bits) by { cases shift }
  settle(square, three_digits(aligned), spare_bits, rounding)
}

// A square is aligned when it's zero, or one of its top two bits is set. This finds a root of 25
// bits, and the next function one of 33.
inline fn two_digits(aligned: u32) -> Int {
  proved require aligned == 0 or aligned >= 1 << 30

  claim trial.is_near_root(result, aligned * (1 << 18))
  claim aligned == 0 or trial.is_reciprocal(first_digits.by_top[aligned >> 20].reciprocal, result)

  top = Int(aligned >> 20)
  first = first_digits.by_top[top]
  root = Int(first.root)
  remainder = Int(aligned) - root * root
  digits = (root << 9) + ((remainder * first.reciprocal) >> 23)
  proof if aligned != 0 {
    trial.second_digit(root, first.reciprocal, top << 20, ((top + 1) << 20) - 1, aligned, digits)
  }

  digits
}

inline fn three_digits(aligned: u64) -> Int {
  proved require aligned == 0 or aligned >= 1 << 62

  claim trial.is_near_root(result, 4 * aligned)

  leading = u32(aligned >> 32)
  root = two_digits(leading)
  reciprocal = first_digits.by_top[leading >> 20].reciprocal
  remainder = Int(aligned >> 14) - root * root
  proof if aligned != 0 {
    trial.third_digit(
      root,
      reciprocal,
      aligned,
      remainder,
      (remainder * reciprocal).floor_div(1 << 33),
    )
  }

  (root << 8) + ((remainder * reciprocal) >> 33)
}

// Drops the spare bits of the digits, which leaves the answer or the number just below it, and
// then asks the square which of them it is.
inline fn settle(square: Int, digits: Int, spare_bits: Int, rounding: Round) -> Int {
  proved require 0 <= square <= largest_square, 1 <= spare_bits <= 32
  proved require trial.is_near_root(digits, square * (1 << spare_bits) * (1 << spare_bits))

  claim result == exact.rounded_root(u64(square), rounding)

  threshold = Int(thresholds[Int(rounding)])
  below = (digits + (1 - threshold)) >> spare_bits
  proof trial.last_check(u64(square), digits, 1 << spare_bits, threshold, below, rounding)

  // This is why the product fits.
  prove -1 <= below <= (1 << 31) + 1
  below + Int(square > below * (below + threshold))
}

// A root is rounded up past r when its square is more than r * (r + threshold). The midpoint's
// square is r² + r + 1/4. That isn't a whole number, so there are no ties.
table threshold_of(rounding: Round) -> u8 {
  :ceiling or :up                      => 0
  :half_down or :half_up or :half_even => 1
  :floor or :down                      => 2
}

const thresholds: [u8; 7] = thresholds_by_mode()

fn thresholds_by_mode() -> [u8; 7] {
  var by_mode = [u8(0); 7]
  for rounding in Round.all { by_mode[Int(rounding)] = threshold_of(rounding) }
  by_mode
}

data FirstDigit {
  root: u16,        // the digit, in its place at the top of a 16-bit root
  reciprocal: u16,  // about 2^31 / root, so that a trial division is a product
}

// By the top 12 bits of an aligned square.
type FirstDigits { by_top: [FirstDigit; 4096] }
  claim @by_top[0].root == 0 and @by_top[0].reciprocal == 0
  claim every top in 1024..4096 { suits_top(@by_top[top], top) }

spec fn suits_top(first: FirstDigit, top: Int) -> Bool {
  trial.suits(first.root, first.reciprocal, top * (1 << 20), (top + 1) * (1 << 20) - 1)
}

// The table is worked out when the program is built, and each entry is checked then.
const first_digits: FirstDigits =
  work_out_first_digits() else panic("every first digit is close enough")

fn work_out_first_digits() -> FirstDigits? {
  var by_top = [FirstDigit { root: 0, reciprocal: 0 }; 4096]
  for top in 1024..4096 {
    // The root of the middle one of the squares that start this way, with 10 bits to spare.
    middle = root_by_bits(u64(2 * top + 1) << 31).0
    digit = min((middle + 512) >> 10, 4095)
    first = FirstDigit { root: u16(digit << 4), reciprocal: u16((1 << 37) / middle) }
    if not is_suitable(first, top) { return none }
    by_top[top] = first
  }

  FirstDigits { by_top }
}

// The same test as `trial.suits`, in numbers that can be run.
fn is_suitable(first: FirstDigit, top: Int) -> Bool {
  require 0 <= top < 4096

  claim result == suits_top(first, top)

  (root, slope, unit) = (i128(first.root), i128(first.reciprocal), i128(1) << 23)
  start = root * (1 << 32) - root * root * slope
  (low, high) = (i128(top) * (1 << 20), (i128(top) + 1) * (1 << 20) - 1)
  (at_low, at_high) = (start + slope * low, start + slope * high)
  (at_low - unit) * (at_low - unit) < low * (1 << 64)
    and (at_high - unit) * (at_high - unit) < high * (1 << 64)
    and 4 * (start + unit) * slope > 1 << 64
    and at_low * slope >= (1 << 63) - (1 << 52)
    and at_high * slope <= (1 << 63) + (1 << 52)
}

// Returns the whole part of a square root, and what's left of the square. It's the longhand method
// in binary: each pass brings down two bits of the square, and finds one bit of the root.
fn root_by_bits(square: u64) -> (Int, Int) {
  claim result.0 * result.0 + result.1 == square and 0 <= result.1 <= 2 * result.0

  var root = 0, remainder = 0
  for place in reverse 0..(square.bit_width() + 1) / 2 {
    // The root has one bit for each pass so far, which is why nothing here overflows.
    invariant 0 <= remainder <= 2 * root and root < 1 << (32 - place)
    invariant root * root + remainder == square / (1 << (2 * place))

    remainder = 4 * remainder + Int((square >> (2 * place)) & 3)

    // A next digit of 1 adds this much more to the root's square than a 0 does.
    cost = 4 * root + 1
    fits = remainder >= cost
    remainder = if fits { remainder - cost } else { remainder }
    root = 2 * root + Int(fits)
  }

  (root, remainder)
}
