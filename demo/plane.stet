// Vectors and angles. As on the screen, x runs to the right and y runs down.
import fixed { Fixed }

// This has no bias in any direction, so errors don't pile up into a drift.
pub const nearest: Round = :half_even

pub data Vec { x: Fixed, y: Fixed }

pub const still: Vec = Vec { x: fixed.zero, y: fixed.zero }

pub fn Vec.add(self, other: Vec) -> Vec { Vec { x: @x.add(other.x), y: @y.add(other.y) } }
pub fn Vec.sub(self, other: Vec) -> Vec { Vec { x: @x.sub(other.x), y: @y.sub(other.y) } }

pub fn Vec.mul(self, factor: Fixed) -> Vec {
  Vec { x: @x.mul(factor, nearest), y: @y.mul(factor, nearest) }
}

pub fn Vec.div(self, divisor: Fixed) -> Vec {
  Vec { x: @x.div(divisor, nearest), y: @y.div(divisor, nearest) }
}

pub fn Vec.dot(self, other: Vec) -> Fixed { @x.mul(other.x, nearest).add(@y.mul(other.y, nearest)) }
pub fn Vec.length(self) -> Fixed { fixed.hypot(@x, @y, nearest) }

// Whether two points are at most this many raw units apart, on each axis.
pub spec fn Vec.is_near(self, other: Vec, limit: Int) -> Bool {
  -limit <= @x.raw - other.x.raw <= limit and -limit <= @y.raw - other.y.raw <= limit
}

// A quarter turn counterclockwise.
pub fn Vec.turned_left(self) -> Vec { Vec { x: @y, y: @x.neg() } }

// A raw value without its sign, for a vector's lanes. The lowest one wraps.
pub inline fn magnitude(raw: i32) -> i32 { max(raw, 0 -% raw) }

// Counterclockwise from the right, so 90 is up the screen.
pub type Degrees = Int where 0 <= it < 360

// The vector of length 1 that points this way.
pub fn direction(angle: Degrees) -> Vec {
  claim result.is_near(still, 65536)

  directions[angle]
}

// This takes pi to be 355 / 113, which is closer than a Fixed can tell.
pub fn radians(angle: Degrees) -> Fixed { fixed.from_ratio(i32(angle * 355), 113 * 180, nearest) }

// The table is worked out when the program is built, and even that uses no floats.
const directions: List<Vec> = List.filled_by(360, angle => work_out_direction(angle))

fn work_out_direction(angle: Degrees) -> Vec {
  within_quarter = angle % 90
  small = sine(min(within_quarter, 90 - within_quarter))
  large = fixed.one.sub(small.mul(small, nearest)).sqrt(nearest)
  var vector = if within_quarter <= 45 {
    Vec { x: large, y: small.neg() }
  } else {
    Vec { x: small, y: large.neg() }
  }

  for _ in 0..angle / 90 { vector = vector.turned_left() }
  vector
}

// Four terms of the Taylor series are enough up to 45 degrees.
fn sine(angle: Degrees) -> Fixed {
  x = radians(angle)
  square = x.mul(x, nearest)
  var series = fixed.one
  for divisor in [6 * 7, 4 * 5, 2 * 3] {
    series = fixed.one.sub(series.mul(square, nearest).div(fixed.from_int(divisor), nearest))
  }

  x.mul(series, nearest)
}
