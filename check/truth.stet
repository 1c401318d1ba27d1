// The true cosines, sines and angles, worked slowly in big integers. Only checks use this module.
// It shares nothing with the package, not even pi or the rounding.
//
// The work is done to 200 places, and loses fewer than 36 of them. Answers are then rounded to 160,
// so that one such as the sine of 30 comes out exact.
import big { Integer }

const places = 200
const kept_places = 160

const one: Integer = Integer.from_int(1).shl(places)

// Machin's formula.
const pi: Integer = arctangent(1, 5).mul_int(16).sub(arctangent(1, 239).mul_int(4))

const half_steps_per_half_turn = 180 * 131_072

pub data Point { x: Integer, y: Integer }

// Sums Taylor's series for the whole angle.
pub fn point_at(half_steps: Int) -> Point {
  within_turn = half_steps % (2 * half_steps_per_half_turn)
  radians = over(pi.mul_int(within_turn), half_steps_per_half_turn)
  var sum = Point { x: one, y: Integer.from_int(0) }, term = sum, power = 0
  while not (term.x.is_zero() and term.y.is_zero()) {
    power += 1
    term = Point {
      x: over(term.y.mul(radians).shr(places).neg(), power),
      y: over(term.x.mul(radians).shr(places), power),
    }

    sum = Point { x: sum.x.add(term.x), y: sum.y.add(term.y) }
  }

  sum
}

// Adds two angles. It's quicker than `point_at`, and thousands in a row lose only a few more
// places.
pub fn Point.turned_by(self, other: Point) -> Point {
  Point {
    x: @x.mul(other.x).sub(@y.mul(other.y)).shr(places),
    y: @x.mul(other.y).add(@y.mul(other.x)).shr(places),
  }
}

// The raw value of a length times a cosine or a sine.
pub fn part(length: i32, coordinate: Integer, rounding: Round) -> Int {
  whole = rounded(to_places(coordinate, kept_places).mul_int(length), kept_places, rounding)
  (whole.to_int() else panic("a part is no longer than its vector")).clamp(
    -(1 << 31),
    (1 << 31) - 1,
  )
}

// The angle of a vector, in steps.
pub fn angle_of(x: Int, y: Int) -> Integer {
  if y == 0 and x >= 0 { return Integer.from_int(0) }

  height = y.abs()
  radians = if height <= x {
    arctangent(height, x)
  } else if height <= -x {
    pi.sub(arctangent(height, -x))
  } else {
    pi.shr(1).sub(arctangent(x, height))
  }

  steps = divided(radians.mul_int(180 * 65_536).shl(places), pi)
  if y < 0 { steps.neg() } else { steps }
}

// The raw value of an angle that `angle_of` gave.
pub fn raw_angle(steps: Integer, rounding: Round) -> Int {
  rounded(to_places(steps, kept_places), kept_places, rounding).to_int()
    else panic("an angle is at most 180")
}

// Euler's series, for a slope of at most 1 either way.
fn arctangent(rise: Int, run: Int) -> Integer {
  rise_squared = Integer.from_int(rise * rise)
  length_squared = rise_squared.add_int(run * run)
  var term = divided(one.mul_int(rise * run), length_squared), sum = Integer.from_int(0), n = 0
  while not term.is_zero() {
    sum = sum.add(term)
    n += 2
    term = divided(term.mul(rise_squared).mul_int(n), length_squared.mul_int(n + 1))
  }

  sum
}

pub fn to_places(number: Integer, count: Int) -> Integer {
  rounded(number, places - count, :half_even)
}

fn rounded(number: Integer, dropped_places: Size, rounding: Round) -> Integer {
  number.div_rounded(Integer.from_int(1).shl(dropped_places), rounding)
    else panic("a power of two isn't 0")
}

fn over(number: Integer, divisor: Int) -> Integer { divided(number, Integer.from_int(divisor)) }

fn divided(number: Integer, divisor: Integer) -> Integer {
  number.div_rounded(divisor, :down) else panic("no divisor here is 0")
}
