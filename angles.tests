// The tests of the calls on angles, in angles.stet's order. A helper is in the section that uses
// it, or in the first if several do. Those that other calls' tests use too are at the top of
// fixed.tests.
import random
import ./check/truth

// ---- Shared helpers ----

const nearest_modes: [Round; 3] = [:half_down, :half_up, :half_even]

fn raw_vector(length: i32, angle: i32, rounding: Round) -> (i32, i32) {
  (x, y) = vector(of_raw(length), of_raw(angle), rounding)
  (x.raw, y.raw)
}

// ---- sin and cos ----

test "a sine or a cosine that a number can hold is the same in every mode" {
  mode = each(Round.all)
  for degrees in [30, 390, -330] { expect from_int(degrees).sin(mode) == of_raw(32_768) }
  expect from_int(180).sin(mode) == zero and from_int(180).cos(mode) == one.neg()
  expect from_int(-60).cos(mode) == of_raw(32_768)
}

fn sines(raw: i32) -> List<i32> { in_each_mode(mode => of_raw(raw).sin(mode)) }

test sines {
  45 * 65_536     => [46_340, 46_341, 46_340, 46_341, 46_341, 46_341, 46_341]
  -45 * 65_536    => [-46_341, -46_340, -46_340, -46_341, -46_341, -46_341, -46_341]
  i32.min_value() => [-9121, -9120, -9120, -9121, -9121, -9121, -9121]
}

test "the cosine of one step is just under 1" {
  expect in_each_mode(mode => epsilon.cos(mode))
    == [65_535, 65_536, 65_535, 65_536, 65_536, 65_536, 65_536]
}

// ---- vector ----

test raw_vector {
  1000 * 65_536, 45 * 65_536, :ceiling => (46_340_951, 46_340_951)
  5, 30 * 65_536, :half_up             => (4, 3)
  5, 30 * 65_536, :half_down           => (4, 2)
  5, 30 * 65_536, :half_even           => (4, 2)
  5, 30 * 65_536, :ceiling             => (5, 3)
  5, 120 * 65_536, :half_up            => (-3, 4)
  5, 120 * 65_536, :half_even          => (-2, 4)
  -5, 30 * 65_536, :floor              => (-5, -3)
  -5, 30 * 65_536, :down               => (-4, -2)
  1_850_662_061, 3_906_709, :floor     => (936_172_948, 1_596_411_687)
  1_850_662_061, 3_906_709, :ceiling   => (936_172_949, 1_596_411_688)
}

test "a long vector's parts are rounded once, even where they're close to a tie" {
  mode = each(nearest_modes)
  expect raw_vector(1000 * 65_536, 45 * 65_536, mode) == (46_340_950, 46_340_950)
  expect raw_vector(1_020_431_311, 2_535_863, mode) == (796_440_221, 637_936_544)
}

test "each part of a vector saturates by itself" {
  mode = each(Round.all)
  expect vector(lowest, from_int(180), mode) == (highest, zero)
  expect vector(lowest, from_int(-90), mode) == (zero, highest)
  expect vector(lowest, zero, mode) == (lowest, zero)
}

test "a vector of no length is (0, 0)" (angle: Fixed, mode: Round) {
  expect vector(zero, angle, mode) == (zero, zero)
}

test "a whole turn more or less changes nothing" (length: Fixed, angle: Fixed, mode: Round) {
  turned = a_turn_from(angle)
  expect turned.sin(mode) == angle.sin(mode) and turned.cos(mode) == angle.cos(mode)
  expect vector(length, turned, mode) == vector(length, angle, mode)
}

// It goes toward zero, so that it can't saturate.
fn a_turn_from(angle: Fixed) -> Fixed {
  angle.add(from_int(if angle < zero { 360 } else { -360 }))
}

// ---- angle_of ----

fn angles(x: i32, y: i32) -> List<i32> {
  in_each_mode(mode => angle_of(of_raw(x), of_raw(y), mode))
}

test angles {
  3, 4               => [3_481_934, 3_481_935, 3_481_934, 3_481_935, 3_481_934, 3_481_934, 3_481_934]
  i32.max_value(), 1 => [0, 1, 0, 1, 0, 0, 0]
}

test "only a vector's direction matters to its angle" (x: i16, y: i16, factor: u16) {
  expect angles(3 * 65_536, 4 * 65_536) == angles(3, 4)
  times = i32(factor) + 1
  expect angles(x * times, y * times) == angles(x, y)
}

test "the axes, the diagonals and (0, 0) have exact angles" {
  mode = each(Round.all)
  for size in [epsilon, one, highest] {
    (plus, minus) = (size, size.neg())
    around = [(plus, zero), (plus, plus), (zero, plus), (minus, plus), (minus, zero)]
    for eighths, (x, y) in around { expect angle_of(x, y, mode) == from_int(45 * eighths) }
    for eighths, (x, y) in around[..4] {
      expect angle_of(x, y.neg(), mode) == from_int(-45 * eighths)
    }
  }

  expect angle_of(lowest, lowest, mode) == from_int(-135) and angle_of(zero, zero, mode) == zero
}

test "an angle just above -180 can be rounded to it" {
  (end, next) = (from_int(-180).raw, i32(-11_796_479))
  expect angles(i32.min_value(), -1) == [end, next, next, end, end, end, end]
  expect angle_of(lowest, epsilon.neg(), :half_even).wrap_angle() == from_int(180)
}

test "an angle is right where it's very close to a tie or to a whole step" {
  expect angle_of(of_raw(1_956_486_122), of_raw(194_786_155), each(nearest_modes)).raw == 372_610
  expect angles(1_614_786_349, 1_155_492_973)[..2] == [2_332_189, 2_332_190]
}

// An angle's rounding moves the tip of a long vector most, so many of these are nearly 100 long.
test "aiming at a target that's at most 100 away hits it within a step" (seed: u32) {
  var rng = random.new(seed)
  reach = 100 * 65_536
  for _ in 0..50 {
    x = rng.below(2 * reach + 1) - reach
    furthest = (reach * reach - x * x).isqrt()
    for y in [furthest, -furthest, rng.below(furthest + 1), -rng.below(furthest + 1)] {
      shift = rng.below(24)
      expect_hit(i32(x), i32(y))
      expect_hit(i32(x / (1 << shift)), i32(y / (1 << shift)))
    }
  }
}

fn expect_hit(x: i32, y: i32) {
  for mode in nearest_modes {
    (length, angle) = (hypot(of_raw(x), of_raw(y), mode), angle_of(of_raw(x), of_raw(y), mode))
    (back_x, back_y) = raw_vector(length.raw, angle.raw, mode)
    expect (back_x - x).abs() <= 1 and (back_y - y).abs() <= 1
  }
}

test "README.md's ball is sent toward its cup" {
  aim = angle_of(from_int(-20).sub(from_int(10)), from_int(60).sub(from_int(20)), :half_even)
  (x, y) = vector(from_int(15), aim, :half_even)
  expect "{aim}" == "126.869903564453125" and "{x}, {y}" == "-9, 12"
}

// ---- wrap_angle ----

fn wrapped(angle: Fixed) -> Fixed { angle.wrap_angle() }

test wrapped {
  hundredths(0)         => hundredths(0)
  hundredths(4550)      => hundredths(4550)
  hundredths(-17_900)   => hundredths(-17_900)
  hundredths(18_000)    => hundredths(18_000)
  hundredths(19_000)    => hundredths(-17_000)
  hundredths(-19_000)   => hundredths(17_000)
  hundredths(35_025)    => hundredths(-975)
  hundredths(-34_000)   => hundredths(2000)
  hundredths(36_000)    => hundredths(0)
  hundredths(-36_000)   => hundredths(0)
  hundredths(72_000)    => hundredths(0)
  hundredths(-18_000)   => hundredths(18_000)
  hundredths(54_000)    => hundredths(18_000)
  hundredths(-54_000)   => hundredths(18_000)
  hundredths(3_249_000) => hundredths(9000)
  of_raw(-1)            => of_raw(-1)
  of_raw(11_796_481)    => of_raw(-11_796_479)
  of_raw(-11_796_481)   => of_raw(11_796_479)
  highest               => of_raw(524_287)
  lowest                => of_raw(-524_288)
}

test "a sum of angles still saturates" { expect from_int(32_490).add(from_int(360)) == highest }

test "a wrapped gap lets a blend turn the short way" {
  mode = each(Round.all)
  (from, to) = (from_int(350), from_int(10))
  gap = to.sub(from).wrap_angle()
  expect gap == from_int(20)
  expect [25, 50, 75].map(n => blend(from, from.add(gap), hundredths(i32(n)), mode).wrap_angle())
    == [from_int(-5), zero, from_int(5)]
}

// Ten minutes of a game that takes 128 steps a second.
fn after_ten_minutes(spin: Fixed) -> Fixed {
  var angle = zero
  for _ in 0..76_800 { angle = angle.add(spin).wrap_angle() }
  angle
}

test "a windmill is still turning after ten minutes" {
  expect after_ten_minutes(one).sin(:half_even) == of_raw(56_756)
  expect after_ten_minutes(one) == from_int(120)
  expect after_ten_minutes(one.neg()) == from_int(-120)
  expect after_ten_minutes(of_raw(23_592_959)) == of_raw(-76_800)
}

test "README.md's sails keep turning" {
  sails = after_ten_minutes(one)
  expect "{sails}" == "120" and "{sails.sin(:half_even)}" == "0.86602783203125"
}

// ---- sin, cos, vector and angle_of, against the true values ----

fn expect_true_vectors(lengths: [i32], angle: i32) {
  point = truth.point_at(2 * Int(angle))
  for mode in Round.all {
    expect of_raw(angle).cos(mode).raw == truth.part(65_536, point.x, mode)
    expect of_raw(angle).sin(mode).raw == truth.part(65_536, point.y, mode)
    for length in lengths {
      (x, y) = raw_vector(length, angle, mode)
      expect x == truth.part(length, point.x, mode) and y == truth.part(length, point.y, mode)
    }
  }
}

fn expect_true_angles(x: i32, y: i32) {
  steps = truth.angle_of(x, y)
  for mode in Round.all {
    expect angle_of(of_raw(x), of_raw(y), mode).raw == truth.raw_angle(steps, mode)
  }
}

test "vectors at and beside each multiple of 15 degrees are the true ones" {
  expect_true_vectors(extremes, i32(each(-24..25) * 15 * 65_536 + each(-1, 0, 1)))
}

test "extreme values get the true vectors and angles" {
  a = each(extremes)
  expect_true_vectors(extremes, a)
  for b in extremes { expect_true_angles(a, b) }
}

test "random values get the true vectors and angles" (seed: u32) {
  var rng = random.new(seed)
  expect_true_vectors([random_raw(edit rng), i32.wrap(rng.below(1 << 32))], random_raw(edit rng))
  expect_true_angles(random_raw(edit rng), random_raw(edit rng))
  expect_true_angles(i32.wrap(rng.below(1 << 32)), i32.wrap(rng.below(1 << 32)))
}
