// Cosines and sines with 94 binary places, of which only the last few are off. It uses no floats.
//
// Those of the whole degrees are looked up. The rest of the angle is less than a degree, so a few
// terms of Taylor's series give its cosine and sine, and the two angles are then added.

pub const places = 94
const one: i128 = 1 << places

// Angles here count half steps, since a rounding can turn halfway between two steps.
pub type HalfSteps = Int

const degree_bits = 17
pub const half_steps_per_degree = 1 << degree_bits
pub const half_steps_per_turn = 360 * half_steps_per_degree

pub type HalfStepsInTurn = HalfSteps where 0 <= it < half_steps_per_turn

// A point on the circle of radius 1, so x is a cosine and y is a sine. The limits leave room to
// multiply either by a raw value.
pub data Point { x: Coordinate, y: Coordinate }
pub type Coordinate = i128 where -2 * one <= it <= 2 * one

pub inline fn point_at(angle: HalfStepsInTurn) -> Point {
  degrees = angle >> degree_bits
  (x, y) = (tables.sines[(degrees + 90) % 360], tables.sines[degrees])

  // These are the sine of the rest of the angle, and how far its cosine falls short of 1.
  rest = angle & (half_steps_per_degree - 1)
  sine = (series(1, rest * rest) * rest) >> degree_bits
  shortfall = (series(2, rest * rest) * (rest * rest)) >> (2 * degree_bits)

  Point { x: x - times(x, shortfall) - times(y, sine), y: y - times(y, shortfall) + times(x, sine) }
}

// Sums every other term from `first` on, with alternating signs, by Horner's rule. `square` is that
// of an angle in half steps.
inline fn series(first: Int, square: Int) -> i128 {
  require 1 <= first <= 2, 0 <= square < half_steps_per_degree * half_steps_per_degree

  var sum: i128 = 0
  for pair in reverse 0..term_count / 2 {
    sum = tables.terms[first + 2 * pair - 1] - ((sum * square) >> (2 * degree_bits))
  }

  sum
}

// The whole product wouldn't fit, so this leaves out that of the low 32 bits. It's below the last
// place.
inline fn times(a: Sine, b: Sine) -> i128 {
  (a_high, a_low) = (Int(a >> 32), Int(a & 0xffff_ffff))
  (b_high, b_low) = (Int(b >> 32), Int(b & 0xffff_ffff))
  middle = i128(a_high) * b_low + i128(a_low) * b_high
  (i128(a_high) * b_high + (middle >> 32)) >> (places - 64)
}

type Sine = i128 where -one <= it <= one
type Term = i128 where 0 <= it <= one / 32

// That's enough for every answer to be exact. test/every_angle.sh checks it, and says how much room
// there is to spare.
const term_count = 10

data Tables {
  sines: [Sine; 360],         // by whole degrees
  terms: [Term; term_count],  // r, r² / 2!, r³ / 3! and so on, where r is a degree in radians
}

// The tables are worked out when the program is built, to more places than they keep. So the sines
// that they can hold exactly, such as that of 30, come out exact.
const tables: Tables = work_out_tables() else panic("every entry is in range")

const working_places = 120
const working_one: i128 = 1 << working_places
const working_pi: i128 = 0x3_243f_6a88_85a3_08d3_1319_8a2e_0370_73
const working_degree: i128 = working_pi / 180

fn work_out_tables() -> Tables? {
  var sines = [Sine(0); 360], terms = [Term(0); term_count]
  for whole in 0..=90 {
    sine = try Sine.of(try shorten(try working_sine(whole)))
    sines[whole] = sine
    sines[180 - whole] = sine
    sines[180 + whole] = -sine
    sines[(360 - whole) % 360] = -sine
  }

  var term = working_one
  for at in 0..term_count {
    term = try term.mul_div(working_degree / (at + 1), working_one, :half_even)
    terms[at] = try Term.of(try shorten(term))
  }

  Tables { sines, terms }
}

// Taylor's series. Even at 90 degrees, the terms that are left out are too small to show.
fn working_sine(degrees: Int) -> i128? {
  require 0 <= degrees <= 90

  radians = working_degree * degrees
  square = try radians.mul_div(radians, working_one, :half_even)
  var sum: i128 = 0
  for pair in reverse 1..18 {
    sum = try radians.checked_sub(
      try sum.mul_div(square / (2 * pair * (2 * pair + 1)), working_one, :half_even)
    )
  }

  sum
}

fn shorten(working: i128) -> i128? {
  working.div_round(1 << (working_places - places), :half_even)
}
