// 32-bit fixed-point numbers, for games on machines with no floating point.
//
// Every result is the exact answer, rounded once in the way that the caller selects, and then
// clamped to the range. No call fails or panics. In a native build the arithmetic doesn't allocate,
// but as a script it does.
//
// The rounding modes are those of Stet's own `Round`. The calls on angles are in angles.stet.

pub module

part angles, rounding

import ./exact
import ./root

must not panic

pub const fraction_bits = 16

// How many raw units make 1.
pub const scale = 1 << fraction_bits

// The number raw / 65536. Every i32 is a valid one, so raw is what to save or send.
//
// It's a record and not a distinct i32, whose + and - would panic where they should saturate.
pub data Fixed { raw: i32 }

pub Fixed is Ordered

pub const zero: Fixed = Fixed { raw: 0 }
pub const one: Fixed = Fixed { raw: scale }

// The gap between one number and the next, 1/65536.
pub const epsilon: Fixed = Fixed { raw: 1 }

// The ends of the range, -32768 and 32768 - epsilon.
pub const lowest: Fixed = Fixed { raw: i32.min_value() }
pub const highest: Fixed = Fixed { raw: i32.max_value() }

claim zero.raw == 0, one.raw == 65536, epsilon.raw == 1
claim lowest.raw == -2_147_483_648, highest.raw == 2_147_483_647

pub fn from_int(n: Int) -> Fixed {
  claim result.raw == exact.clamped(n * 65536)

  saturate(n.saturating_mul(scale))
}

// Rounds to a whole number. That can be 32768, which an Int holds and a Fixed doesn't.
pub inline fn Fixed.to_int(self, rounding: Round) -> Int {
  claim result == exact.rounded(@raw, 65536, rounding)

  drop_fraction(@raw, rounding)
}

pub inline fn Fixed.add(self, other: Fixed) -> Fixed {
  claim result.raw == exact.clamped(@raw + other.raw)

  Fixed { raw: @raw.checked_add(other.raw) else return end_toward(@raw) }
}

pub inline fn Fixed.sub(self, other: Fixed) -> Fixed {
  claim result.raw == exact.clamped(@raw - other.raw)

  Fixed { raw: @raw.checked_sub(other.raw) else return end_toward(@raw) }
}

// The range has no 32768, so negating `lowest` gives `highest`.
pub fn Fixed.neg(self) -> Fixed {
  claim result.raw == exact.clamped(-@raw)

  zero.sub(self)
}

pub fn Fixed.abs(self) -> Fixed {
  claim result.raw == exact.clamped(max(@raw, -@raw))

  saturate(Int(@raw.abs()))
}

pub inline fn Fixed.mul(self, other: Fixed, rounding: Round) -> Fixed {
  claim result.raw == exact.clamped(exact.rounded(@raw * other.raw, 65536, rounding))

  saturate(drop_fraction(Int(@raw) * Int(other.raw), rounding))
}

// Dividing by zero gives `highest` for a positive number, `lowest` for a negative one, and zero for
// zero.
pub inline fn Fixed.div(self, divisor: Fixed, rounding: Round) -> Fixed {
  claim result.raw == exact.quotient(@raw, divisor.raw, rounding)

  from_ratio(@raw, divisor.raw, rounding)  // The two scales cancel.
}

// Makes a fraction, such as 3 / 10. A denominator of zero has the same outcome as in `div`.
pub inline fn from_ratio(numerator: i32, denominator: i32, rounding: Round) -> Fixed {
  claim result.raw == exact.quotient(numerator, denominator, rounding)

  if denominator == 0 {
    return if numerator == 0 { zero } else { end_toward(numerator) }
  }

  // The quotient has spare bits below its last place, which nearly always settle the rounding.
  dividend = Int(numerator) * (scale << spare_bits)
  var fine = dividend / denominator
  proof if denominator > 0 {
    exact.rounded_by_spare_bits(numerator * 65536, denominator, fine, rounding)
  } else {
    exact.rounded_by_spare_bits(-numerator * 65536, -denominator, fine, rounding)
  }

  signs = numerator ^ denominator
  prove (signs < 0) == ((numerator < 0) != (denominator < 0)) by bits
  bias = biases[Int(rounding)]
  if fine & ((1 << spare_bits) - 1) == bias.turning_point >> 1 {
    // If the division cut something off, the truth is just past that point, away from zero.
    is_exact = fine * denominator == dividend
    fine += if is_exact { (fine >> spare_bits) & bias.if_odd } else { (signs >> 31) | 1 }
  }

  saturate((fine + (bias.for_sign_of(signs) >> 1)) >> spare_bits)
}

// The square root of a negative number is zero.
pub inline fn Fixed.sqrt(self, rounding: Round) -> Fixed {
  claim result.raw == if @raw < 0 { 0 } else { exact.rounded_root(u64(@raw * 65536), rounding) }

  Fixed { raw: i32(root.of_scaled(u32(max(@raw, 0)), rounding)) }
}

// The length of the vector (x, y). The squares stay at double width, so this is right even where
// `mul` would saturate them or round them to zero.
pub inline fn hypot(x: Fixed, y: Fixed, rounding: Round) -> Fixed {
  claim result.raw
    == exact.clamped(exact.rounded_root(u64(x.raw * x.raw + y.raw * y.raw), rounding))

  square = u64(Int(x.raw) * x.raw) + u64(Int(y.raw) * y.raw)
  if square > root.largest_square { return highest }

  saturate(root.of(Int(square), rounding))
}

// The start plus the fraction times the gap from the start to the end. A fraction outside 0 to 1
// carries on along the same line. Only the whole sum is rounded and clamped, so this is right even
// where `sub` or `mul` would saturate.
pub inline fn blend(start: Fixed, end: Fixed, fraction: Fixed, rounding: Round) -> Fixed {
  claim result.raw == exact.blended(start.raw, end.raw, fraction.raw, rounding)

  offset = (Int(end.raw) - start.raw) * fraction.raw

  // Adding the start could overflow an Int here, and couldn't bring the answer back into range.
  if not (-(1 << 61) <= offset <= 1 << 61) { return end_toward(offset) }

  saturate(drop_fraction(Int(start.raw) * scale + offset, rounding))
}

// Prints the exact value, which takes up to 16 decimal places.
Fixed is Shown {
  fn text(self) -> Text {
    claim result == exact.printed(@raw)

    magnitude = Int(@raw.abs())
    var text = "{if @raw < 0 { "-" } else { "" }}{magnitude / scale}"
    var fraction = magnitude % scale
    if fraction != 0 { text.push('.') }

    // Each decimal place uses up one binary place.
    for place in 0..fraction_bits {
      invariant 0 <= fraction < 65536
      invariant text + exact.decimal_places(fraction, 16 - place) == exact.printed(@raw)

      if fraction == 0 { break }
      text.add_int(fraction * 10 / scale)
      fraction = fraction * 10 % scale
    }

    text
  }
}
