// What the right answers are, in unlimited integers that count raw units. Only claims use this
// module. It shares nothing with the code that it judges, not even a constant.

pub spec fn clamped(n: Int) -> Int {
  if n < -2_147_483_648 { -2_147_483_648 } else if n > 2_147_483_647 { 2_147_483_647 } else { n }
}

// The exact fraction numerator / denominator, rounded to a whole number.
pub spec fn rounded(numerator: Int, denominator: Int, rounding: Round) -> Int {
  require denominator > 0

  below = numerator.floor_div(denominator)
  if below * denominator == numerator { return below }

  // These are the distances to the neighbors, in units of 1 / denominator.
  to_below = numerator - below * denominator
  to_above = (below + 1) * denominator - numerator
  choose(below, to_below - to_above, rounding)
}

// Rounds a number that's strictly between `below` and `below + 1`. `lean` is negative if it's
// nearer to the first, positive if it's nearer to the second, and 0 for a tie.
pub spec fn choose(below: Int, lean: Int, rounding: Round) -> Int {
  above = below + 1
  nearest = if lean < 0 { below } else { above }
  toward_zero = if below >= 0 { below } else { above }
  away_from_zero = if below >= 0 { above } else { below }
  even = if below % 2 == 0 { below } else { above }

  match rounding {
    :floor => below
    :ceiling => above
    :down => toward_zero
    :up => away_from_zero
    :half_down => if lean == 0 { toward_zero } else { nearest }
    :half_up => if lean == 0 { away_from_zero } else { nearest }
    :half_even => if lean == 0 { even } else { nearest }
  }
}

// The raw value of a / b. A division by zero goes as far as it can in a's direction.
pub spec fn quotient(a: Int, b: Int, rounding: Round) -> Int {
  if b > 0 { return clamped(rounded(a * 65536, b, rounding)) }
  if b < 0 { return clamped(rounded(-a * 65536, -b, rounding)) }
  if a > 0 { 2_147_483_647 } else if a < 0 { -2_147_483_648 } else { 0 }
}

// The raw value of start + fraction * (end - start).
pub spec fn blended(start: Int, end: Int, fraction: Int, rounding: Round) -> Int {
  clamped(rounded(start * 65536 + fraction * (end - start), 65536, rounding))
}

// The exact square root, rounded to a whole number.
pub spec fn rounded_root(square: u64, rounding: Round) -> Int {
  below = Int(square.isqrt())
  if below * below == square { return below }

  // This compares the root with below + 1/2, by doubling and squaring both.
  choose(below, 4 * square - (2 * below + 1) * (2 * below + 1), rounding)
}

// No whole number can hold a true cosine or sine, so the claims on angles go as far as a coordinate
// with 94 binary places. check/every_angle.stet shows that the true one would give the same answer.
pub spec fn part(length: Int, coordinate: Int, rounding: Round) -> Int {
  clamped(rounded(length * coordinate, 1 << 94, rounding))
}

// The same direction as this raw angle, in half steps from 0 up to a turn.
pub spec fn half_steps_of(angle: Int) -> Int { 2 * angle.floor_mod(360 * 65536) }

// The angle of (x, y) in quarter steps, given how many it is from the nearest axis.
pub spec fn quarter_steps_of(x: Int, y: Int, offset: Int) -> Int {
  degree = 4 * 65536  // in quarter steps
  if max(y, -y) <= max(x, -x) {
    if x >= 0 {
      return if y >= 0 { offset } else { -offset }
    }

    return if y >= 0 { 180 * degree - offset } else { -180 * degree + offset }
  }

  if y > 0 {
    return if x >= 0 { 90 * degree - offset } else { 90 * degree + offset }
  }

  if x >= 0 { -90 * degree + offset } else { -90 * degree - offset }
}

// A number in decimal. A whole one has no point.
pub spec fn printed(raw: Int) -> [u8] {
  magnitude = max(raw, -raw)
  sign: [u8] = if raw < 0 { ['-'] } else { [] }
  whole = sign + signed_decimal(magnitude / 65536)
  if magnitude % 65536 == 0 { whole } else { whole + ['.'] + decimal_places(magnitude % 65536, 16) }
}

// Up to `count` digits of fraction / 65536, by long division.
pub spec fn decimal_places(fraction: Int, count: Int) -> [u8] {
  require 0 <= fraction < 65536

  if fraction == 0 or count <= 0 { return [] }
  [u8('0' + fraction * 10 / 65536)] + decimal_places(fraction * 10 % 65536, count - 1)
}

// Restates `rounded` for code that divides to 15 more bits, and notes which way any remainder goes.
pub proof fn rounded_by_spare_bits(numerator: Int, denominator: Int, fine: Int, rounding: Round) {
  require denominator > 0, -denominator < numerator * 32768 - fine * denominator < denominator

  spec marked = 2 * fine + (numerator * 32768 - fine * denominator).sign()

  claim rounded(numerator, denominator, rounding) == rounded(marked, 65536, rounding)

  spec below = marked.floor_div(65536)
  prove below * denominator <= numerator < below * denominator + denominator
}

// The places that are printed spell the fraction exactly, and the last isn't a zero.
pub proof fn places_are_exact(fraction: Int) {
  require 0 < fraction < 65536

  spec places = decimal_places(fraction, 16)

  claim value_of_digits(places, 10) * 65536 == fraction * 10.power(places.size)
  claim places.size > 0 and places[places.size - 1] != '0'

  places_continue([], fraction, 16)
}

// Each place leaves one more factor of 2 in the fraction, so 16 of them use it up.
proof fn places_continue(done: [u8], fraction: Int, count: Int) {
  require 0 <= fraction < 65536, 0 <= count <= 16, fraction * (1 << count) % 65536 == 0
  decreases count

  spec places = decimal_places(fraction, count)

  claim value_of_digits(done + places, 10) * 65536
    == (value_of_digits(done, 10) * 65536 + fraction) * 10.power(places.size)
  claim fraction == 0 or places.size > 0 and places[places.size - 1] != '0'

  if fraction == 0 { return }
  spec rest = fraction * 10 % 65536
  spec more = done + [u8('0' + fraction * 10 / 65536)]
  places_continue(more, rest, count - 1)
  prove value_of_digits(more, 10) * 65536 + rest
    == 10 * (value_of_digits(done, 10) * 65536 + fraction)
}
