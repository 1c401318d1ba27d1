import random
import ./check/truth

fn of_raw(raw: i32) -> Fixed { Fixed { raw } }

// The expected answers below are in this order.
const modes: [Round; 7] = [:floor, :ceiling, :down, :up, :half_down, :half_up, :half_even]

fn in_each_mode(f: fn(Round) -> Fixed) -> List<i32> { modes.map(mode => f(mode).raw) }

// Raw values around each place where a carry, a tie or an overflow begins.
const edges: List<i32> = edge_values()

fn edge_values() -> List<i32> {
  var values = List<i32>()
  for center in [0, 3, 256, 32_768, 65_536, 98_304, 131_072, 11_863_283, 1 << 30, 1 << 31] {
    for n in center - 2..=center + 2 {
      if i32.of(n) is some(raw) { values.push_unique(raw) }
      if i32.of(-n) is some(raw) { values.push_unique(raw) }
    }
  }

  values
}

// Any size of number is as likely as any other, so that most results don't just saturate.
fn random_raw(edit rng: random.Rng) -> i32 {
  i32((rng.below(1 << 32) - (1 << 31)) >> rng.below(32))
}

// The plain version. Its rounding is std's, which shares nothing with this package or its claims.
fn plain_ratio(a: Int, b: Int, divisor: Int, rounding: Round) -> Fixed {
  raw = a.mul_div(b, divisor, rounding) else panic("the tests' ratios fit in an Int")
  of_raw(i32.of(raw) else if raw < 0 { i32.min_value() } else { i32.max_value() })
}

test from_int {
  0               => zero
  1               => one
  -3              => of_raw(-196_608)
  32_767          => of_raw(0x7fff_0000)
  32_768          => highest
  -32_768         => lowest
  -32_769         => lowest
  Int.max_value() => highest
  Int.min_value() => lowest
}

test "sums and differences are exact until they saturate" {
  expect from_int(2).add(from_int(-5)) == from_int(-3)
  expect from_int(2).sub(from_int(-5)) == from_int(7)
  expect highest.add(lowest) == epsilon.neg()
  expect highest.add(epsilon) == highest and lowest.add(lowest) == lowest
  expect lowest.sub(epsilon) == lowest and zero.sub(lowest) == highest
  expect epsilon.neg().sub(lowest) == highest
}

test "the lowest number's opposite saturates" {
  expect lowest.neg() == highest and lowest.abs() == highest
  expect highest.neg() == lowest.add(epsilon)
  expect from_int(-4).abs() == from_int(4) and one.abs() == one
}

test "numbers compare by their values" {
  expect lowest < one.neg() < zero < epsilon < one < highest
  expect min(one, lowest) == lowest
}

test "a number prints as its exact value" {
  expect "{zero} {one} {of_raw(-32_768)} {of_raw(81_920)}" == "0 1 -0.5 1.25"
  expect "{epsilon}" == "0.0000152587890625"
  expect "{lowest} {highest}" == "-32768 32767.9999847412109375"
}

test "what's printed reads back as the same value" (x: Fixed) {
  expect "{x}".to_float() == F64(x.raw) / 65536.0
}

fn products(a: i32, b: i32) -> List<i32> { in_each_mode(mode => of_raw(a).mul(of_raw(b), mode)) }

test products {
  6, 32_768  => [3, 3, 3, 3, 3, 3, 3]
  5, 32_768  => [2, 3, 2, 3, 2, 3, 2]
  7, 32_768  => [3, 4, 3, 4, 3, 4, 4]
  -5, 32_768 => [-3, -2, -2, -3, -2, -3, -2]
  7, -32_768 => [-4, -3, -3, -4, -3, -4, -4]
  -1, 32_768 => [-1, 0, 0, -1, 0, -1, 0]
  1, 32_767  => [0, 1, 0, 1, 0, 0, 0]
  1, 32_769  => [0, 1, 0, 1, 1, 1, 1]
  -1, 32_769 => [-1, 0, 0, -1, -1, -1, -1]
  -1, -1     => [0, 1, 0, 1, 0, 0, 0]
}

test "a product that doesn't fit saturates" {
  mode = each(Round.all)
  expect lowest.mul(lowest, mode) == highest and lowest.mul(highest, mode) == lowest
  expect lowest.mul(one.neg(), mode) == highest and lowest.mul(one, mode) == lowest

  // The exact answer is half a raw unit over the top, so rounding up mustn't wrap it.
  expect of_raw(65_535 * 128).mul(of_raw(65_537 * 256), mode) == highest
}

test "to_int rounds in each mode" {
  expect modes.map(mode => of_raw(-163_840).to_int(mode)) == [-3, -2, -2, -3, -2, -3, -2]
  expect highest.to_int(:ceiling) == 32_768 and lowest.to_int(:up) == -32_768
}

fn quotients(a: i32, b: i32) -> List<i32> { in_each_mode(mode => of_raw(a).div(of_raw(b), mode)) }

test quotients {
  6, 131_072         => [3, 3, 3, 3, 3, 3, 3]
  5, 131_072         => [2, 3, 2, 3, 2, 3, 2]
  7, 131_072         => [3, 4, 3, 4, 3, 4, 4]
  -5, 131_072        => [-3, -2, -2, -3, -2, -3, -2]
  7, -131_072        => [-4, -3, -3, -4, -3, -4, -4]
  -5, -131_072       => [2, 3, 2, 3, 2, 3, 2]
  1, 3               => [21_845, 21_846, 21_845, 21_846, 21_845, 21_845, 21_845]
  -2, 3              => [-43_691, -43_690, -43_690, -43_691, -43_691, -43_691, -43_691]
  1, i32.min_value() => [-1, 0, 0, -1, 0, 0, 0]
}

// A divisor this large leaves less over than the quotient's spare bits can show.
test "a quotient that's barely past a whole number or a tie is rounded as one that's past it" {
  divisor = each(i32.max_value(), 1_000_000_007, 65_537, 131_071)
  for halves in 0..300 {
    below = i32(halves * Int(divisor) / 131_072)
    for a in [below, below + 1, -below, -below - 1] {
      expect_plain_quotients(a, divisor)
      expect_plain_quotients(a, -divisor)
    }
  }
}

test "a quotient that doesn't fit saturates" {
  mode = each(Round.all)
  expect lowest.div(one.neg(), mode) == highest and lowest.div(lowest, mode) == one
  expect one.div(epsilon, mode) == highest and one.div(epsilon.neg(), mode) == lowest
}

test "a division by zero goes by the dividend's sign" {
  mode = each(Round.all)
  expect epsilon.div(zero, mode) == highest and highest.div(zero, mode) == highest
  expect epsilon.neg().div(zero, mode) == lowest and lowest.div(zero, mode) == lowest
  expect zero.div(zero, mode) == zero
  expect from_ratio(-7, 0, mode) == lowest
}

test "a ratio has a defined answer at the ends of its range" {
  mode = each(Round.all)
  expect from_ratio(0, 0, mode) == zero and from_ratio(7, 0, mode) == highest
  expect from_ratio(i32.min_value(), -1, mode) == highest
  expect from_ratio(i32.min_value(), i32.min_value(), mode) == one
}

fn roots(raw: i32) -> List<i32> { in_each_mode(mode => of_raw(raw).sqrt(mode)) }

test roots {
  0       => [0, 0, 0, 0, 0, 0, 0]
  1       => [256, 256, 256, 256, 256, 256, 256]
  147_456 => [98_304, 98_304, 98_304, 98_304, 98_304, 98_304, 98_304]
  131_072 => [92_681, 92_682, 92_681, 92_682, 92_682, 92_682, 92_682]
  2       => [362, 363, 362, 363, 362, 362, 362]
  65_537  => [65_536, 65_537, 65_536, 65_537, 65_536, 65_536, 65_536]
  65_535  => [65_535, 65_536, 65_535, 65_536, 65_535, 65_535, 65_535]
}

test "the root of the highest number is rounded in each mode" {
  (below, above) = (i32(11_863_283), i32(11_863_284))
  expect roots(highest.raw) == [below, above, below, above, below, below, below]
}

test "the root of a negative number is zero" {
  expect of_raw(each(-1, -65_536, i32.min_value())).sqrt(each(Round.all)) == zero
}

test "a length is right where its squares wouldn't fit" {
  mode = each(Round.all)
  expect hypot(from_int(3000), from_int(-4000), mode) == from_int(5000)
  expect hypot(of_raw(-3), of_raw(4), mode) == of_raw(5)
  expect hypot(lowest, lowest, mode) == highest and hypot(lowest, zero, mode) == highest
}

// Searches for the first number that the mode wouldn't pass over.
fn plain_root(square: i128, rounding: Round) -> Fixed {
  of_raw(i32(Int(i32.max_value()).partition_point(candidate => {
    n = i128(candidate)
    match rounding {
      :floor | :down => (n + 1) * (n + 1) <= square
      :ceiling | :up => n * n < square
      else => (2 * n + 1) * (2 * n + 1) < 4 * square
    }
  })))
}

fn expect_plain_quotients(a: i32, b: i32) {
  require b != 0

  for mode in Round.all {
    expect of_raw(a).div(of_raw(b), mode) == plain_ratio(a, 65_536, b, mode)
    expect from_ratio(a, b, mode) == plain_ratio(a, 65_536, b, mode)
  }
}

fn expect_plain_answers(a: i32, b: i32) {
  for mode in Round.all {
    expect of_raw(a).mul(of_raw(b), mode) == plain_ratio(a, b, 65_536, mode)
    expect of_raw(a).to_int(mode) == plain_ratio(a, 1, 65_536, mode).raw
    expect hypot(of_raw(a), of_raw(b), mode) == plain_root(i128(a) * a + i128(b) * b, mode)
    if a >= 0 {
      expect of_raw(a).sqrt(mode) == plain_root(i128(a) * 65_536, mode)
    }
  }

  if b != 0 { expect_plain_quotients(a, b) }
}

test "edge values get the plain version's answers" {
  for a in edges {
    for b in edges { expect_plain_answers(a, b) }
  }
}

test "random values get the plain version's answers" (seed: u32) {
  var rng = random.new(seed)
  for _ in 0..50 {
    expect_plain_answers(random_raw(edit rng), random_raw(edit rng))
  }
}

fn hundredths(count: i32) -> Fixed { from_ratio(count, 100, :half_even) }

test "a blend goes its fraction of the way, and on past either end" {
  // These are the start, the end, the fraction and the blend, in hundredths.
  cases: List<(i32, i32, i32, i32)> = [
    (1000, 2000, 0, 1000),
    (1000, 2000, 25, 1250),
    (1000, 2000, 100, 2000),
    (2000, 1000, 25, 1750),
    (-800, 800, 50, 0),
    (-800, 800, 75, 400),
    (35_000, 1000, 50, 18_000),
    (1000, 2000, 150, 2500),
    (1000, 2000, -50, 500),
    (1000, 2000, -300, -2000),
    (725, 725, -50, 725),
    (725, 725, 100_000, 725),
  ]

  mode = each(Round.all)
  for (start, end, fraction, expected) in cases {
    expect blend(hundredths(start), hundredths(end), hundredths(fraction), mode)
      == hundredths(expected)
  }
}

fn blends(start: i32, end: i32, fraction: i32) -> List<i32> {
  in_each_mode(mode => blend(of_raw(start), of_raw(end), of_raw(fraction), mode))
}

test blends {
  65_536, 147_456, 21_845 => [92_842, 92_843, 92_842, 92_843, 92_842, 92_842, 92_842]
  100, 105, 32_768        => [102, 103, 102, 103, 102, 103, 102]
  100, 107, 32_768        => [103, 104, 103, 104, 103, 104, 104]
  -100, -105, 32_768      => [-103, -102, -102, -103, -102, -103, -102]
}

// Rounding the product alone would go by its sign and its evenness, and not by the answer's.
test "a blend is rounded as a whole" {
  expect blends(105, 100, 32_768) == [102, 103, 102, 103, 102, 103, 102]
  expect blends(-105, -100, 32_768) == [-103, -102, -102, -103, -102, -103, -102]
  expect blends(101, 106, 32_768) == [103, 104, 103, 104, 103, 104, 104]
  expect blends(2, -3, 32_768) == [-1, 0, 0, -1, 0, -1, 0]
}

test "a blend is right where its gap or its product wouldn't fit" {
  mode = each(Round.all)
  (low, high) = (from_int(-30_000), from_int(30_000))
  expect blend(low, high, hundredths(50), mode) == zero
  expect blend(high, low, hundredths(75), mode) == from_int(-15_000)
  expect blend(low, from_int(-29_000), from_int(60), mode) == high
  expect blend(lowest, highest, one, mode) == highest
  expect blend(highest, lowest, one, mode) == lowest
}

test "a blend that doesn't fit saturates" {
  mode = each(Round.all)
  expect blend(zero, from_int(20_000), from_int(2), mode) == highest
  expect blend(zero, from_int(20_000), from_int(-2), mode) == lowest

  // The exact answer is half a raw unit over the top, so rounding up mustn't wrap it.
  expect blend(highest.sub(epsilon), highest, hundredths(150), mode) == highest

  // With the lowest fraction, the exact sums don't even fit in an Int.
  expect blend(lowest, highest, lowest, mode) == lowest
  expect blend(highest, lowest, lowest, mode) == highest
  expect blend(lowest, highest, highest, mode) == highest
  expect blend(highest, lowest, highest, mode) == lowest
}

// Starts at 10, and 200 times blends the last answer about a tenth of the way to 20.
fn eased(rounding: Round) -> i32 {
  var camera = from_int(10)
  for _ in 0..200 { camera = blend(camera, from_int(20), of_raw(6554), rounding) }
  camera.raw
}

test eased {
  :half_even => 1_310_716
  :floor     => 1_310_711
  :ceiling   => 1_310_720  // exactly 20
}

// Any sum beyond an Int's range is far beyond a number's too.
fn plain_blend(start: i32, end: i32, fraction: i32, rounding: Round) -> Fixed {
  sum = i128(start) * 65_536 + i128(fraction) * (i128(end) - start)
  plain_ratio(Int.of(sum) else return if sum < 0 { lowest } else { highest }, 1, 65_536, rounding)
}

fn expect_plain_blends(start: i32, end: i32, fraction: i32) {
  for mode in Round.all {
    expect blend(of_raw(start), of_raw(end), of_raw(fraction), mode)
      == plain_blend(start, end, fraction, mode)
  }
}

test "edge values get the plain version's blends" {
  for start in extremes {
    for end in edges {
      for fraction in edges { expect_plain_blends(start, end, fraction) }
    }
  }
}

test "random values get the plain version's blends" (seed: u32) {
  var rng = random.new(seed)
  for _ in 0..50 {
    (start, end) = (random_raw(edit rng), random_raw(edit rng))
    expect_plain_blends(start, end, random_raw(edit rng))
    expect_plain_blends(start, end, 32_768)  // Half of these are ties.
  }
}

test "a sine or a cosine that a number can hold is the same in every mode" {
  mode = each(Round.all)
  for degrees in [30, 390, -330] { expect from_int(degrees).sin(mode) == of_raw(32_768) }
  expect from_int(180).sin(mode) == zero and from_int(180).cos(mode) == one.neg()
  expect from_int(-60).cos(mode) == of_raw(32_768)
}

fn sines(raw: i32) -> List<i32> { in_each_mode(mode => of_raw(raw).sin(mode)) }

test sines {
  45 * 65_536     => [46_340, 46_341, 46_340, 46_341, 46_341, 46_341, 46_341]
  -45 * 65_536    => [-46_341, -46_340, -46_340, -46_341, -46_341, -46_341, -46_341]
  i32.min_value() => [-9121, -9120, -9120, -9121, -9121, -9121, -9121]
}

test "the cosine of one step is just under 1" {
  expect in_each_mode(mode => epsilon.cos(mode))
    == [65_535, 65_536, 65_535, 65_536, 65_536, 65_536, 65_536]
}

fn raw_vector(length: i32, angle: i32, rounding: Round) -> (i32, i32) {
  (x, y) = vector(of_raw(length), of_raw(angle), rounding)
  (x.raw, y.raw)
}

test raw_vector {
  1000 * 65_536, 45 * 65_536, :ceiling => (46_340_951, 46_340_951)
  5, 30 * 65_536, :half_up             => (4, 3)
  5, 30 * 65_536, :half_down           => (4, 2)
  5, 30 * 65_536, :half_even           => (4, 2)
  5, 30 * 65_536, :ceiling             => (5, 3)
  5, 120 * 65_536, :half_up            => (-3, 4)
  5, 120 * 65_536, :half_even          => (-2, 4)
  -5, 30 * 65_536, :floor              => (-5, -3)
  -5, 30 * 65_536, :down               => (-4, -2)
  1_850_662_061, 3_906_709, :floor     => (936_172_948, 1_596_411_687)
  1_850_662_061, 3_906_709, :ceiling   => (936_172_949, 1_596_411_688)
}

const nearest_modes: [Round; 3] = [:half_down, :half_up, :half_even]

test "a long vector's parts are rounded once, even where they're close to a tie" {
  mode = each(nearest_modes)
  expect raw_vector(1000 * 65_536, 45 * 65_536, mode) == (46_340_950, 46_340_950)
  expect raw_vector(1_020_431_311, 2_535_863, mode) == (796_440_221, 637_936_544)
}

test "each part of a vector saturates by itself" {
  mode = each(Round.all)
  expect vector(lowest, from_int(180), mode) == (highest, zero)
  expect vector(lowest, from_int(-90), mode) == (zero, highest)
  expect vector(lowest, zero, mode) == (lowest, zero)
}

test "a vector of no length is (0, 0)" (angle: Fixed, mode: Round) {
  expect vector(zero, angle, mode) == (zero, zero)
}

test "a whole turn more or less changes nothing" (length: Fixed, angle: Fixed, mode: Round) {
  turned = a_turn_from(angle)
  expect turned.sin(mode) == angle.sin(mode) and turned.cos(mode) == angle.cos(mode)
  expect vector(length, turned, mode) == vector(length, angle, mode)
}

// It goes toward zero, so that it can't saturate.
fn a_turn_from(angle: Fixed) -> Fixed {
  angle.add(from_int(if angle < zero { 360 } else { -360 }))
}

test "an angle is brought back to above -180 and at most 180" {
  // These are the angle and the answer, in hundredths.
  cases: List<(i32, i32)> = [
    (0, 0),
    (4550, 4550),
    (-17_900, -17_900),
    (18_000, 18_000),
    (19_000, -17_000),
    (-19_000, 17_000),
    (35_025, -975),
    (-34_000, 2000),
    (36_000, 0),
    (-36_000, 0),
    (72_000, 0),
    (-18_000, 18_000),
    (54_000, 18_000),
    (-54_000, 18_000),
    (3_249_000, 9000),
  ]

  for (angle, expected) in cases {
    expect hundredths(angle).wrap_angle() == hundredths(expected)
  }
}

fn wrapped(raw: i32) -> i32 { of_raw(raw).wrap_angle().raw }

test wrapped {
  -1              => -1
  11_796_481      => -11_796_479
  -11_796_481     => 11_796_479
  i32.max_value() => 524_287
  i32.min_value() => -524_288
}

test "a sum of angles still saturates" { expect from_int(32_490).add(from_int(360)) == highest }

test "a wrapped gap lets a blend turn the short way" {
  mode = each(Round.all)
  (from, to) = (from_int(350), from_int(10))
  gap = to.sub(from).wrap_angle()
  expect gap == from_int(20)
  expect [25, 50, 75].map(n => blend(from, from.add(gap), hundredths(i32(n)), mode).wrap_angle())
    == [from_int(-5), zero, from_int(5)]
}

// Ten minutes of a game that takes 128 steps a second.
fn after_ten_minutes(spin: Fixed) -> Fixed {
  var angle = zero
  for _ in 0..76_800 { angle = angle.add(spin).wrap_angle() }
  angle
}

test "a windmill is still turning after ten minutes" {
  expect after_ten_minutes(one).sin(:half_even) == of_raw(56_756)
  expect after_ten_minutes(one) == from_int(120)
  expect after_ten_minutes(one.neg()) == from_int(-120)
  expect after_ten_minutes(of_raw(23_592_959)) == of_raw(-76_800)
}

fn angles(x: i32, y: i32) -> List<i32> {
  in_each_mode(mode => angle_of(of_raw(x), of_raw(y), mode))
}

test angles {
  3, 4               => [3_481_934, 3_481_935, 3_481_934, 3_481_935, 3_481_934, 3_481_934, 3_481_934]
  i32.max_value(), 1 => [0, 1, 0, 1, 0, 0, 0]
}

test "only a vector's direction matters to its angle" (x: i16, y: i16, factor: u16) {
  expect angles(3 * 65_536, 4 * 65_536) == angles(3, 4)
  times = i32(factor) + 1
  expect angles(x * times, y * times) == angles(x, y)
}

test "the axes, the diagonals and (0, 0) have exact angles" {
  mode = each(Round.all)
  for size in [epsilon, one, highest] {
    (plus, minus) = (size, size.neg())
    around = [(plus, zero), (plus, plus), (zero, plus), (minus, plus), (minus, zero)]
    for eighths, (x, y) in around { expect angle_of(x, y, mode) == from_int(45 * eighths) }
    for eighths, (x, y) in around[..4] {
      expect angle_of(x, y.neg(), mode) == from_int(-45 * eighths)
    }
  }

  expect angle_of(lowest, lowest, mode) == from_int(-135) and angle_of(zero, zero, mode) == zero
}

test "an angle just above -180 can be rounded to it" {
  (end, next) = (from_int(-180).raw, i32(-11_796_479))
  expect angles(i32.min_value(), -1) == [end, next, next, end, end, end, end]
  expect angle_of(lowest, epsilon.neg(), :half_even).wrap_angle() == from_int(180)
}

test "an angle is right where it's very close to a tie or to a whole step" {
  expect angle_of(of_raw(1_956_486_122), of_raw(194_786_155), each(nearest_modes)).raw == 372_610
  expect angles(1_614_786_349, 1_155_492_973)[..2] == [2_332_189, 2_332_190]
}

// An angle's rounding moves the tip of a long vector most, so many of these are nearly 100 long.
test "aiming at a target that's at most 100 away hits it within a step" (seed: u32) {
  var rng = random.new(seed)
  reach = 100 * 65_536
  for _ in 0..50 {
    x = rng.below(2 * reach + 1) - reach
    furthest = (reach * reach - x * x).isqrt()
    for y in [furthest, -furthest, rng.below(furthest + 1), -rng.below(furthest + 1)] {
      shift = rng.below(24)
      expect_hit(i32(x), i32(y))
      expect_hit(i32(x / (1 << shift)), i32(y / (1 << shift)))
    }
  }
}

fn expect_hit(x: i32, y: i32) {
  for mode in nearest_modes {
    (length, angle) = (hypot(of_raw(x), of_raw(y), mode), angle_of(of_raw(x), of_raw(y), mode))
    (back_x, back_y) = raw_vector(length.raw, angle.raw, mode)
    expect (back_x - x).abs() <= 1 and (back_y - y).abs() <= 1
  }
}

fn expect_true_vectors(lengths: [i32], angle: i32) {
  point = truth.point_at(2 * Int(angle))
  for mode in Round.all {
    expect of_raw(angle).cos(mode).raw == truth.part(65_536, point.x, mode)
    expect of_raw(angle).sin(mode).raw == truth.part(65_536, point.y, mode)
    for length in lengths {
      (x, y) = raw_vector(length, angle, mode)
      expect x == truth.part(length, point.x, mode) and y == truth.part(length, point.y, mode)
    }
  }
}

fn expect_true_angles(x: i32, y: i32) {
  steps = truth.angle_of(x, y)
  for mode in Round.all {
    expect angle_of(of_raw(x), of_raw(y), mode).raw == truth.raw_angle(steps, mode)
  }
}

const extremes: [i32; 9] = [
  i32.min_value(),
  i32.min_value() + 1,
  -3,
  -1,
  0,
  1,
  3,
  i32.max_value() - 1,
  i32.max_value(),
]

test "vectors at and beside each multiple of 15 degrees are the true ones" {
  expect_true_vectors(extremes, i32(each(-24..25) * 15 * 65_536 + each(-1, 0, 1)))
}

test "extreme values get the true vectors and angles" {
  a = each(extremes)
  expect_true_vectors(extremes, a)
  for b in extremes { expect_true_angles(a, b) }
}

test "random values get the true vectors and angles" (seed: u32) {
  var rng = random.new(seed)
  expect_true_vectors([random_raw(edit rng), i32.wrap(rng.below(1 << 32))], random_raw(edit rng))
  expect_true_angles(random_raw(edit rng), random_raw(edit rng))
  expect_true_angles(i32.wrap(rng.below(1 << 32)), i32.wrap(rng.below(1 << 32)))
}

test "README.md's ball is sent toward its cup" {
  aim = angle_of(from_int(-20).sub(from_int(10)), from_int(60).sub(from_int(20)), :half_even)
  (x, y) = vector(from_int(15), aim, :half_even)
  expect "{aim}" == "126.869903564453125" and "{x}, {y}" == "-9, 12"
}

test "README.md's sails keep turning" {
  sails = after_ten_minutes(one)
  expect "{sails}" == "120" and "{sails.sin(:half_even)}" == "0.86602783203125"
}

test "README.md's camera is eased toward its ball" {
  (camera, ball) = (from_int(10), from_int(20))
  quarter = from_ratio(1, 4, :half_even)
  expect "{blend(camera, ball, quarter, :half_even)}" == "12.5"
  expect "{blend(ball, camera, quarter, :half_even)}" == "17.5"
  expect "{blend(camera, ball, from_int(2), :half_even)}" == "30"
}
