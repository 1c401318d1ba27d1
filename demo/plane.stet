// Vectors and angles. As on the screen, x runs to the right and y runs down.
import fixed { Fixed }

// This has no bias in any direction, so errors don't pile up into a drift.
pub const nearest: Round = :half_even

pub data Vec { x: Fixed, y: Fixed }

pub const still: Vec = Vec { x: fixed.zero, y: fixed.zero }

pub fn of_raw(x: i32, y: i32) -> Vec { Vec { x: Fixed { raw: x }, y: Fixed { raw: y } } }

pub fn Vec.add(self, other: Vec) -> Vec { Vec { x: @x.add(other.x), y: @y.add(other.y) } }
pub fn Vec.sub(self, other: Vec) -> Vec { Vec { x: @x.sub(other.x), y: @y.sub(other.y) } }

pub fn Vec.mul(self, factor: Fixed) -> Vec {
  claim is_product(result.x, @x, factor) and is_product(result.y, @y, factor)

  Vec { x: @x.mul(factor, nearest), y: @y.mul(factor, nearest) }
}

// A product that's well within the range is off by at most half a raw unit.
pub spec fn is_product(product: Fixed, a: Fixed, b: Fixed) -> Bool {
  exact = a.raw * b.raw
  not (-(1 << 46) <= exact <= 1 << 46) or -32768 <= product.raw * 65536 - exact <= 32768
}

pub fn Vec.div(self, divisor: Fixed) -> Vec {
  Vec { x: @x.div(divisor, nearest), y: @y.div(divisor, nearest) }
}

pub fn Vec.dot(self, other: Vec) -> Fixed { @x.mul(other.x, nearest).add(@y.mul(other.y, nearest)) }

pub fn Vec.length(self) -> Fixed {
  claim result.raw >= 0
  claim if result == fixed.highest { @square() >= 1 << 60 } else { is_root(result.raw, @square()) }

  fixed.hypot(@x, @y, nearest)
}

// These are exact, so their unit is a raw unit's square.
pub spec fn Vec.square(self) -> Int { @x.raw * @x.raw + @y.raw * @y.raw }
pub spec fn Vec.along(self, other: Vec) -> Int { @x.raw * other.x.raw + @y.raw * other.y.raw }
pub spec fn Vec.left_of(self, other: Vec) -> Int { @x.raw * other.y.raw - @y.raw * other.x.raw }

// Whether this is the whole number that's nearest to the square's root.
pub spec fn is_root(root: Int, square: Int) -> Bool {
  root >= 0 and (root == 0 or root * root - root < square) and square <= root * root + root
}

// Whether a length is 1, give or take a raw unit.
pub spec fn Vec.is_unit(self) -> Bool {
  @is_near(still, 65536) and 65535 * 65535 <= @square() <= 65537 * 65537
}

// Whether two points are at most this many raw units apart, on each axis.
pub spec fn Vec.is_near(self, other: Vec, limit: Int) -> Bool {
  -limit <= @x.raw - other.x.raw <= limit and -limit <= @y.raw - other.y.raw <= limit
}

// Whether a point is in the rectangle that has these two corners. That holds the straight way from
// one to the other, and the way across and then up or down.
pub spec fn Vec.is_between(self, from: Vec, to: Vec) -> Bool {
  min(from.x.raw, to.x.raw) <= @x.raw <= max(from.x.raw, to.x.raw)
    and min(from.y.raw, to.y.raw) <= @y.raw <= max(from.y.raw, to.y.raw)
}

// A quarter turn counterclockwise.
pub fn Vec.turned_left(self) -> Vec { Vec { x: @y, y: @x.neg() } }

// Counterclockwise from the right, so 90 is up the screen.
pub type Degrees = Int where 0 <= it < 360

// The vector of length 1 that points this way.
pub fn direction(angle: Degrees) -> Vec {
  claim result.is_unit()

  directions[angle]
}

pub proof fn quarter_turns_are_exact(angle: Degrees) {
  claim direction((angle + 90) % 360) == direction(angle).turned_left()

  prove turns_evenly(directions) == is_table_even
}

pub proof fn a_degree_is_small(angle: Degrees) {
  claim direction((angle + 1) % 360).is_near(direction(angle), 1200)

  prove turns_evenly(directions) == is_table_even
}

// This takes pi to be 355 / 113, which is closer than a Fixed can tell.
pub fn radians(angle: Degrees) -> Fixed { fixed.from_ratio(i32(angle * 355), 113 * 180, nearest) }

// The table is worked out when the program is built, and even that uses no floats.
const directions: List<Vec> = List.filled_by(360, angle => work_out_direction(angle))

// The build runs this check for the proofs, which would be slow to go through every angle.
const is_table_even: Bool = turns_evenly(directions)

fn turns_evenly(table: [Vec]) -> Bool {
  require table.size == 360

  every angle in 0..360 {
    table[(angle + 90) % 360] == table[angle].turned_left()
      and (Int(table[(angle + 1) % 360].x.raw) - table[angle].x.raw).abs() <= 1200
      and (Int(table[(angle + 1) % 360].y.raw) - table[angle].y.raw).abs() <= 1200
  }
}

fn work_out_direction(angle: Degrees) -> Vec {
  within_quarter = angle % 90
  small = rough_sine(min(within_quarter, 90 - within_quarter))
  large = fixed.one.sub(small.mul(small, nearest)).sqrt(nearest)
  var vector = if within_quarter <= 45 {
    Vec { x: large, y: small.neg() }
  } else {
    Vec { x: small, y: large.neg() }
  }

  for _ in 0..angle / 90 { vector = vector.turned_left() }
  vector
}

// This can't be replaced with the package's exact `sin`, since their answers differ and every
// putt's path rests on these. A third of the directions are a raw unit away from those of
// `fixed.vector`, which is what a new game should call.
//
// Four terms of the Taylor series are enough up to 45 degrees.
fn rough_sine(angle: Degrees) -> Fixed {
  x = radians(angle)
  square = x.mul(x, nearest)
  var series = fixed.one
  for divisor in [6 * 7, 4 * 5, 2 * 3] {
    series = fixed.one.sub(series.mul(square, nearest).div(fixed.from_int(divisor), nearest))
  }

  x.mul(series, nearest)
}
