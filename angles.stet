// The calls on angles, and then their helpers.
//
// A step is one raw unit, so here it's 1/65536 of a degree. circle.stet takes its angles in half
// steps, and slope.stet gives its own in quarter steps. Each says why.
part of fixed

import ./circle
import ./slope { QuarterSteps }

// An angle is in degrees, and any number is a valid one.
pub fn Fixed.sin(self, rounding: Round) -> Fixed {
  claim result.raw == exact.part(65536, circle.point_at(exact.half_steps_of(@raw)).y, rounding)

  scaled(one, point_toward(self).y, rounding)
}

pub fn Fixed.cos(self, rounding: Round) -> Fixed {
  claim result.raw == exact.part(65536, circle.point_at(exact.half_steps_of(@raw)).x, rounding)

  scaled(one, point_toward(self).x, rounding)
}

// The x and the y of the vector with this length and angle. An angle of 0 points along positive x,
// and 90 along positive y. Each part is rounded once, so it's closer than a product with `cos` or
// `sin` would be.
pub fn vector(length: Fixed, angle: Fixed, rounding: Round) -> (Fixed, Fixed) {
  spec direction = circle.point_at(exact.half_steps_of(angle.raw))

  claim result.0.raw == exact.part(length.raw, direction.x, rounding)
  claim result.1.raw == exact.part(length.raw, direction.y, rounding)

  point = point_toward(angle)
  (scaled(length, point.x, rounding), scaled(length, point.y, rounding))
}

// The angle of the vector (x, y), which is 0 for (0, 0). The true angle is above -180 and at most
// 180, but it can be rounded to -180.
pub fn angle_of(x: Fixed, y: Fixed, rounding: Round) -> Fixed {
  spec from_axis = slope.angle(min(x.raw.abs(), y.raw.abs()), max(x.raw.abs(), y.raw.abs()))

  claim result.raw
    == exact.clamped(exact.rounded(exact.quarter_steps_of(x.raw, y.raw, from_axis), 4, rounding))

  (width, height) = (Int(x.raw.abs()), Int(y.raw.abs()))
  right_angle: QuarterSteps = 90 * scale * 4

  // Each of these mirrors the one before it into twice as much of the circle.
  in_octant: QuarterSteps = slope.angle(min(width, height), max(width, height))
  in_quadrant = if height > width { right_angle - in_octant } else { in_octant }
  in_half = if x.raw < 0 { 2 * right_angle - in_quadrant } else { in_quadrant }
  in_turn = if y.raw < 0 { -in_half } else { in_half }
  of_quarter_steps(in_turn, rounding)
}

// The angle with the same direction that's above -180 and at most 180. Call it after each `add` to
// an angle that keeps turning, which would otherwise stick at the end of the range.
pub fn Fixed.wrap_angle(self) -> Fixed {
  claim (@raw - result.raw) % (360 * 65536) == 0
  claim -180 * 65536 < result.raw <= 180 * 65536

  steps_below_180 = (180 * scale - Int(@raw)).floor_mod(360 * scale)
  Fixed { raw: i32(180 * scale - steps_below_180) }
}

inline fn point_toward(angle: Fixed) -> circle.Point {
  half_steps = 2 * Int(angle.raw)
  circle.point_at(half_steps.floor_mod(circle.half_steps_per_turn))
}

inline fn scaled(length: Fixed, coordinate: circle.Coordinate, rounding: Round) -> Fixed {
  claim result.raw == exact.part(length.raw, coordinate, rounding)

  product = coordinate * length.raw
  is_inexact = product & ((1 << dropped_bits) - 1) != 0
  saturate(drop_fraction(2 * Int(product >> dropped_bits) + Int(is_inexact), rounding))
}

// `drop_fraction` takes 16 bits below an answer's last place. `scaled` fills 15 of those from its
// product, and the 16th says whether any of the dropped bits were set.
const kept_bits = fraction_bits - 1
const dropped_bits = circle.places - kept_bits

inline fn of_quarter_steps(count: QuarterSteps, rounding: Round) -> Fixed {
  require -(1 << 48) <= count <= 1 << 48

  claim result.raw == exact.clamped(exact.rounded(count, 4, rounding))

  saturate(drop_fraction(count * (scale / 4), rounding))
}
