// 32-bit fixed-point numbers, for games on machines with no floating point.
//
// Every result is the exact answer, rounded once in the way that the caller selects, and then
// clamped to the range. No call fails or panics. In a native build the arithmetic doesn't allocate,
// but as a script it does.
//
// The rounding modes are those of Stet's own `Round`.

pub module

import ./circle
import ./exact
import ./root
import ./slope

must not panic

pub const fraction_bits = 16

// How many raw units make 1.
pub const scale = 1 << fraction_bits

// The number raw / 65536. Every i32 is a valid one, so raw is what to save or send.
//
// It's a record and not a distinct i32, whose + and - would panic where they should saturate.
pub data Fixed { raw: i32 }

pub Fixed is Ordered

pub const zero: Fixed = Fixed { raw: 0 }
pub const one: Fixed = Fixed { raw: scale }

// The gap between one number and the next, 1/65536.
pub const epsilon: Fixed = Fixed { raw: 1 }

// The ends of the range, -32768 and 32768 - epsilon.
pub const lowest: Fixed = Fixed { raw: i32.min_value() }
pub const highest: Fixed = Fixed { raw: i32.max_value() }

claim zero.raw == 0, one.raw == 65536, epsilon.raw == 1
claim lowest.raw == -2_147_483_648, highest.raw == 2_147_483_647

pub fn from_int(n: Int) -> Fixed {
  claim result.raw == exact.clamped(n * 65536)

  saturate(n.saturating_mul(scale))
}

pub inline fn Fixed.add(self, other: Fixed) -> Fixed {
  claim result.raw == exact.clamped(@raw + other.raw)

  Fixed { raw: @raw.checked_add(other.raw) else return end_toward(@raw) }
}

pub inline fn Fixed.sub(self, other: Fixed) -> Fixed {
  claim result.raw == exact.clamped(@raw - other.raw)

  Fixed { raw: @raw.checked_sub(other.raw) else return end_toward(@raw) }
}

// The range has no 32768, so negating `lowest` gives `highest`.
pub fn Fixed.neg(self) -> Fixed {
  claim result.raw == exact.clamped(-@raw)

  zero.sub(self)
}

pub fn Fixed.abs(self) -> Fixed {
  claim result.raw == exact.clamped(max(@raw, -@raw))

  saturate(Int(@raw.abs()))
}

pub inline fn Fixed.mul(self, other: Fixed, rounding: Round) -> Fixed {
  claim result.raw == exact.clamped(exact.rounded(@raw * other.raw, 65536, rounding))

  saturate(drop_fraction(Int(@raw) * Int(other.raw), rounding))
}

// Dividing by zero gives `highest` for a positive number, `lowest` for a negative one, and zero for
// zero.
pub inline fn Fixed.div(self, divisor: Fixed, rounding: Round) -> Fixed {
  claim result.raw == exact.quotient(@raw, divisor.raw, rounding)

  from_ratio(@raw, divisor.raw, rounding)  // The two scales cancel.
}

// Makes a fraction, such as 3 / 10. A denominator of zero has the same outcome as in `div`.
pub inline fn from_ratio(numerator: i32, denominator: i32, rounding: Round) -> Fixed {
  claim result.raw == exact.quotient(numerator, denominator, rounding)

  if denominator == 0 {
    return if numerator == 0 { zero } else { end_toward(numerator) }
  }

  // The quotient has spare bits below its last place, which nearly always settle the rounding.
  dividend = Int(numerator) * (scale << spare_bits)
  var fine = dividend / denominator
  proof if denominator > 0 {
    exact.rounded_by_spare_bits(numerator * 65536, denominator, fine, rounding)
  } else {
    exact.rounded_by_spare_bits(-numerator * 65536, -denominator, fine, rounding)
  }

  signs = numerator ^ denominator
  prove (signs < 0) == ((numerator < 0) != (denominator < 0)) by bits
  bias = biases[Int(rounding)]
  if fine & ((1 << spare_bits) - 1) == bias.turning_point >> 1 {
    // If the division cut something off, the truth is just past that point, away from zero.
    is_exact = fine * denominator == dividend
    fine += if is_exact { (fine >> spare_bits) & bias.if_odd } else { (signs >> 31) | 1 }
  }

  saturate((fine + (bias.for_sign_of(signs) >> 1)) >> spare_bits)
}

// A quotient has room for one bit less than a product has, so it uses half of each bias.
const spare_bits = fraction_bits - 1

// The start plus the fraction times the gap from the start to the end. A fraction outside 0 to 1
// carries on along the same line. Only the whole sum is rounded and clamped, so this is right even
// where `sub` or `mul` would saturate.
pub inline fn blend(start: Fixed, end: Fixed, fraction: Fixed, rounding: Round) -> Fixed {
  claim result.raw == exact.blended(start.raw, end.raw, fraction.raw, rounding)

  offset = (Int(end.raw) - start.raw) * fraction.raw

  // Adding the start could overflow an Int here, and couldn't bring the answer back into range.
  if not (-(1 << 61) <= offset <= 1 << 61) { return end_toward(offset) }

  saturate(drop_fraction(Int(start.raw) * scale + offset, rounding))
}

// The square root of a negative number is zero.
pub inline fn Fixed.sqrt(self, rounding: Round) -> Fixed {
  claim result.raw == if @raw < 0 { 0 } else { exact.rounded_root(u64(@raw * 65536), rounding) }

  Fixed { raw: i32(root.of_scaled(u32(max(@raw, 0)), rounding)) }
}

// The length of the vector (x, y). The squares stay at double width, so this is right even where
// `mul` would saturate them or round them to zero.
pub inline fn hypot(x: Fixed, y: Fixed, rounding: Round) -> Fixed {
  claim result.raw
    == exact.clamped(exact.rounded_root(u64(x.raw * x.raw + y.raw * y.raw), rounding))

  square = u64(Int(x.raw) * x.raw) + u64(Int(y.raw) * y.raw)
  if square > root.largest_square { return highest }

  saturate(root.of(Int(square), rounding))
}

// The angle with the same direction that's above -180 and at most 180. Call it after each `add` to
// an angle that keeps turning, which would otherwise stick at the end of the range.
pub fn Fixed.wrap_angle(self) -> Fixed {
  claim (@raw - result.raw) % (360 * 65536) == 0
  claim -180 * 65536 < result.raw <= 180 * 65536

  Fixed { raw: i32(half_turn - (half_turn - Int(@raw)).floor_mod(2 * half_turn)) }
}

const half_turn = 180 * scale

// An angle is in degrees, and any number is a valid one.
pub fn Fixed.sin(self, rounding: Round) -> Fixed {
  claim result.raw == exact.part(65536, circle.point_at(exact.within_turn(@raw)).y, rounding)

  scaled(one, point_toward(self).y, rounding)
}

pub fn Fixed.cos(self, rounding: Round) -> Fixed {
  claim result.raw == exact.part(65536, circle.point_at(exact.within_turn(@raw)).x, rounding)

  scaled(one, point_toward(self).x, rounding)
}

// The x and the y of the vector with this length and angle. An angle of 0 points along positive x,
// and 90 along positive y. Each part is rounded once, so it's closer than a product with `cos` or
// `sin` would be.
pub fn vector(length: Fixed, angle: Fixed, rounding: Round) -> (Fixed, Fixed) {
  spec direction = circle.point_at(exact.within_turn(angle.raw))

  claim result.0.raw == exact.part(length.raw, direction.x, rounding)
  claim result.1.raw == exact.part(length.raw, direction.y, rounding)

  point = point_toward(angle)
  (scaled(length, point.x, rounding), scaled(length, point.y, rounding))
}

inline fn point_toward(angle: Fixed) -> circle.Point {
  circle.point_at((2 * Int(angle.raw)).floor_mod(circle.turn))
}

inline fn scaled(length: Fixed, coordinate: circle.Coordinate, rounding: Round) -> Fixed {
  claim result.raw == exact.part(length.raw, coordinate, rounding)

  product = coordinate * length.raw

  // This keeps 15 bits below the last place, and a 16th that says whether any others were set.
  is_inexact = product & ((1 << dropped_bits) - 1) != 0
  saturate(drop_fraction(2 * Int(product >> dropped_bits) + Int(is_inexact), rounding))
}

const dropped_bits = circle.places - spare_bits

// The angle of the vector (x, y), which is 0 for (0, 0). The true angle is above -180 and at most
// 180, but it can be rounded to -180.
pub fn angle_of(x: Fixed, y: Fixed, rounding: Round) -> Fixed {
  spec offset = slope.angle(min(x.raw.abs(), y.raw.abs()), max(x.raw.abs(), y.raw.abs()))

  claim result.raw
    == exact.clamped(exact.rounded(exact.from_axis(x.raw, y.raw, offset), 4, rounding))

  (width, height) = (Int(x.raw.abs()), Int(y.raw.abs()))

  // These count quarter steps. Each mirrors the one before it into twice as much of the circle.
  in_octant = slope.angle(min(width, height), max(width, height))
  in_quadrant = if height > width { right_angle - in_octant } else { in_octant }
  in_half = if x.raw < 0 { 2 * right_angle - in_quadrant } else { in_quadrant }
  in_turn = if y.raw < 0 { -in_half } else { in_half }
  of_quarter_steps(in_turn, rounding)
}

inline fn of_quarter_steps(count: Int, rounding: Round) -> Fixed {
  require -(1 << 48) <= count <= 1 << 48

  claim result.raw == exact.clamped(exact.rounded(count, 4, rounding))

  saturate(drop_fraction(count * (scale / 4), rounding))
}

const right_angle = 90 * scale * 4

// Rounds to a whole number. That can be 32768, which an Int holds and a Fixed doesn't.
pub inline fn Fixed.to_int(self, rounding: Round) -> Int {
  claim result == exact.rounded(@raw, 65536, rounding)

  drop_fraction(@raw, rounding)
}

// Enough for the product of any two raw values.
type DoubleWidth = Int where -(1 << 62) <= it <= 1 << 62

// What to add to a number so that a shift, which always rounds toward minus infinity, carries the
// fractions that a mode rounds the other way. It's data and not a `match`, so that a mode that's
// picked as the game runs costs no branch.
data Bias {
  always: i32,
  if_negative: i32 = 0,
  if_odd: i32 = 0,
  turning_point: i32 = 0,  // the fraction at which the answer changes
}

const half = scale / 2
const biases: [Bias; 7] = biases_by_mode()

fn biases_by_mode() -> [Bias; 7] {
  var by_mode = [Bias { always: 0 }; 7]
  for rounding in Round.all { by_mode[Int(rounding)] = bias_of(rounding) }
  by_mode
}

table bias_of(rounding: Round) -> Bias {
  :floor     => Bias { always: 0 }
  :ceiling   => Bias { always: scale - 1 }
  :down      => Bias { always: 0, if_negative: scale - 1 }
  :up        => Bias { always: scale - 1, if_negative: 1 - scale }
  :half_down => Bias { always: half - 1, if_negative: 1, turning_point: half }
  :half_up   => Bias { always: half, if_negative: -1, turning_point: half }
  :half_even => Bias { always: half - 1, if_odd: 1, turning_point: half }
}

inline fn Bias.for_sign_of(self, number: Int) -> Int { @always + ((number >> 63) & @if_negative) }

// Divides by the scale.
inline fn drop_fraction(wide: DoubleWidth, rounding: Round) -> Int {
  bias = biases[Int(rounding)]
  (wide + bias.for_sign_of(wide) + ((wide >> fraction_bits) & bias.if_odd)) >> fraction_bits
}

// Few results saturate, so a branch is cheaper than clamping them all.
inline fn saturate(raw: Int) -> Fixed {
  if Int(i32.wrap(raw)) != raw { return end_toward(raw) }
  Fixed { raw: i32.wrap(raw) }
}

// Written this way, saturation stays on a branch, and a caller's loop can still be vectorized. An
// `if` here lost one or the other, so time both if you reword it.
inline fn end_toward(direction: Int) -> Fixed {
  Fixed { raw: i32(direction < 0) * i32.min_value() + i32(direction >= 0) * i32.max_value() }
}

// Prints the exact value, which takes up to 16 decimal places.
Fixed is Shown {
  fn text(self) -> Text {
    claim result == exact.printed(@raw)

    magnitude = Int(@raw.abs())
    var text = "{if @raw < 0 { "-" } else { "" }}{magnitude / scale}"
    var fraction = magnitude % scale
    if fraction != 0 { text.push('.') }

    // Each decimal place uses up one binary place.
    for place in 0..fraction_bits {
      invariant 0 <= fraction < 65536
      invariant text + exact.decimal_places(fraction, 16 - place) == exact.printed(@raw)

      if fraction == 0 { break }
      text.add_int(fraction * 10 / scale)
      fraction = fraction * 10 % scale
    }

    text
  }
}
