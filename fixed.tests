// The tests of fixed.stet's calls, in the same order. angles.tests has those of the calls on
// angles. A helper is in the section that uses it, or in the first if several do.
import random

// ---- Shared helpers ----

fn of_raw(raw: i32) -> Fixed { Fixed { raw } }

fn hundredths(count: i32) -> Fixed { from_ratio(count, 100, :half_even) }

// The expected answers below are in this order.
const modes: [Round; 7] = [:floor, :ceiling, :down, :up, :half_down, :half_up, :half_even]

fn in_each_mode(f: fn(Round) -> Fixed) -> List<i32> { modes.map(mode => f(mode).raw) }

const extremes: [i32; 9] = [
  i32.min_value(),
  i32.min_value() + 1,
  -3,
  -1,
  0,
  1,
  3,
  i32.max_value() - 1,
  i32.max_value(),
]

// Raw values around each place where a carry, a tie or an overflow begins.
const edges: List<i32> = edge_values()

fn edge_values() -> List<i32> {
  var values = List<i32>()
  for center in [0, 3, 256, 32_768, 65_536, 98_304, 131_072, 11_863_283, 1 << 30, 1 << 31] {
    for n in center - 2..=center + 2 {
      if i32.of(n) is some(raw) { values.push_unique(raw) }
      if i32.of(-n) is some(raw) { values.push_unique(raw) }
    }
  }

  values
}

// Any size of number is as likely as any other, so that most results don't just saturate.
fn random_raw(edit rng: random.Rng) -> i32 {
  i32((rng.below(1 << 32) - (1 << 31)) >> rng.below(32))
}

// The plain version. Its rounding is std's, which shares nothing with this package or its claims.
fn plain_ratio(a: Int, b: Int, divisor: Int, rounding: Round) -> Fixed {
  raw = a.mul_div(b, divisor, rounding) else panic("the tests' ratios fit in an Int")
  of_raw(i32.of(raw) else if raw < 0 { i32.min_value() } else { i32.max_value() })
}

// ---- Comparisons, from_int and to_int ----

test "numbers compare by their values" {
  expect lowest < one.neg() < zero < epsilon < one < highest
  expect min(one, lowest) == lowest
}

test from_int {
  0               => zero
  1               => one
  -3              => of_raw(-196_608)
  32_767          => of_raw(0x7fff_0000)
  32_768          => highest
  -32_768         => lowest
  -32_769         => lowest
  Int.max_value() => highest
  Int.min_value() => lowest
}

test "to_int rounds in each mode" {
  expect modes.map(mode => of_raw(-163_840).to_int(mode)) == [-3, -2, -2, -3, -2, -3, -2]
  expect highest.to_int(:ceiling) == 32_768 and lowest.to_int(:up) == -32_768
}

// ---- add, sub, neg and abs ----

test "sums and differences are exact until they saturate" {
  expect from_int(2).add(from_int(-5)) == from_int(-3)
  expect from_int(2).sub(from_int(-5)) == from_int(7)
  expect highest.add(lowest) == epsilon.neg()
  expect highest.add(epsilon) == highest and lowest.add(lowest) == lowest
  expect lowest.sub(epsilon) == lowest and zero.sub(lowest) == highest
  expect epsilon.neg().sub(lowest) == highest
}

test "the lowest number's opposite saturates" {
  expect lowest.neg() == highest and lowest.abs() == highest
  expect highest.neg() == lowest.add(epsilon)
  expect from_int(-4).abs() == from_int(4) and one.abs() == one
}

// ---- mul ----

fn products(a: i32, b: i32) -> List<i32> { in_each_mode(mode => of_raw(a).mul(of_raw(b), mode)) }

test products {
  6, 32_768  => [3, 3, 3, 3, 3, 3, 3]
  5, 32_768  => [2, 3, 2, 3, 2, 3, 2]
  7, 32_768  => [3, 4, 3, 4, 3, 4, 4]
  -5, 32_768 => [-3, -2, -2, -3, -2, -3, -2]
  7, -32_768 => [-4, -3, -3, -4, -3, -4, -4]
  -1, 32_768 => [-1, 0, 0, -1, 0, -1, 0]
  1, 32_767  => [0, 1, 0, 1, 0, 0, 0]
  1, 32_769  => [0, 1, 0, 1, 1, 1, 1]
  -1, 32_769 => [-1, 0, 0, -1, -1, -1, -1]
  -1, -1     => [0, 1, 0, 1, 0, 0, 0]
}

test "a product that doesn't fit saturates" {
  mode = each(Round.all)
  expect lowest.mul(lowest, mode) == highest and lowest.mul(highest, mode) == lowest
  expect lowest.mul(one.neg(), mode) == highest and lowest.mul(one, mode) == lowest

  // The exact answer is half a raw unit over the top, so rounding up mustn't wrap it.
  expect of_raw(65_535 * 128).mul(of_raw(65_537 * 256), mode) == highest
}

// ---- div and from_ratio ----

fn quotients(a: i32, b: i32) -> List<i32> { in_each_mode(mode => of_raw(a).div(of_raw(b), mode)) }

test quotients {
  6, 131_072         => [3, 3, 3, 3, 3, 3, 3]
  5, 131_072         => [2, 3, 2, 3, 2, 3, 2]
  7, 131_072         => [3, 4, 3, 4, 3, 4, 4]
  -5, 131_072        => [-3, -2, -2, -3, -2, -3, -2]
  7, -131_072        => [-4, -3, -3, -4, -3, -4, -4]
  -5, -131_072       => [2, 3, 2, 3, 2, 3, 2]
  1, 3               => [21_845, 21_846, 21_845, 21_846, 21_845, 21_845, 21_845]
  -2, 3              => [-43_691, -43_690, -43_690, -43_691, -43_691, -43_691, -43_691]
  1, i32.min_value() => [-1, 0, 0, -1, 0, 0, 0]
}

fn expect_plain_quotients(a: i32, b: i32) {
  require b != 0

  for mode in Round.all {
    expect of_raw(a).div(of_raw(b), mode) == plain_ratio(a, 65_536, b, mode)
    expect from_ratio(a, b, mode) == plain_ratio(a, 65_536, b, mode)
  }
}

// A divisor this large leaves less over than the quotient's spare bits can show.
test "a quotient that's barely past a whole number or a tie is rounded as one that's past it" {
  divisor = each(i32.max_value(), 1_000_000_007, 65_537, 131_071)
  for halves in 0..300 {
    below = i32(halves * Int(divisor) / 131_072)
    for a in [below, below + 1, -below, -below - 1] {
      expect_plain_quotients(a, divisor)
      expect_plain_quotients(a, -divisor)
    }
  }
}

test "a quotient that doesn't fit saturates" {
  mode = each(Round.all)
  expect lowest.div(one.neg(), mode) == highest and lowest.div(lowest, mode) == one
  expect one.div(epsilon, mode) == highest and one.div(epsilon.neg(), mode) == lowest
}

test "a division by zero goes by the dividend's sign" {
  mode = each(Round.all)
  expect epsilon.div(zero, mode) == highest and highest.div(zero, mode) == highest
  expect epsilon.neg().div(zero, mode) == lowest and lowest.div(zero, mode) == lowest
  expect zero.div(zero, mode) == zero
  expect from_ratio(-7, 0, mode) == lowest
}

test "a ratio has a defined answer at the ends of its range" {
  mode = each(Round.all)
  expect from_ratio(0, 0, mode) == zero and from_ratio(7, 0, mode) == highest
  expect from_ratio(i32.min_value(), -1, mode) == highest
  expect from_ratio(i32.min_value(), i32.min_value(), mode) == one
}

// ---- sqrt and hypot ----

fn roots(raw: i32) -> List<i32> { in_each_mode(mode => of_raw(raw).sqrt(mode)) }

test roots {
  0       => [0, 0, 0, 0, 0, 0, 0]
  1       => [256, 256, 256, 256, 256, 256, 256]
  147_456 => [98_304, 98_304, 98_304, 98_304, 98_304, 98_304, 98_304]
  131_072 => [92_681, 92_682, 92_681, 92_682, 92_682, 92_682, 92_682]
  2       => [362, 363, 362, 363, 362, 362, 362]
  65_537  => [65_536, 65_537, 65_536, 65_537, 65_536, 65_536, 65_536]
  65_535  => [65_535, 65_536, 65_535, 65_536, 65_535, 65_535, 65_535]
}

test "the root of the highest number is rounded in each mode" {
  (below, above) = (i32(11_863_283), i32(11_863_284))
  expect roots(highest.raw) == [below, above, below, above, below, below, below]
}

test "the root of a negative number is zero" {
  expect of_raw(each(-1, -65_536, i32.min_value())).sqrt(each(Round.all)) == zero
}

test "a length is right where its squares wouldn't fit" {
  mode = each(Round.all)
  expect hypot(from_int(3000), from_int(-4000), mode) == from_int(5000)
  expect hypot(of_raw(-3), of_raw(4), mode) == of_raw(5)
  expect hypot(lowest, lowest, mode) == highest and hypot(lowest, zero, mode) == highest
}

// ---- to_int, mul, div and the roots, against the plain version ----

// Searches for the first number that the mode wouldn't pass over.
fn plain_root(square: i128, rounding: Round) -> Fixed {
  of_raw(i32(Int(i32.max_value()).partition_point(candidate => {
    n = i128(candidate)
    match rounding {
      :floor | :down => (n + 1) * (n + 1) <= square
      :ceiling | :up => n * n < square
      else => (2 * n + 1) * (2 * n + 1) < 4 * square
    }
  })))
}

fn expect_plain_answers(a: i32, b: i32) {
  for mode in Round.all {
    expect of_raw(a).mul(of_raw(b), mode) == plain_ratio(a, b, 65_536, mode)
    expect of_raw(a).to_int(mode) == plain_ratio(a, 1, 65_536, mode).raw
    expect hypot(of_raw(a), of_raw(b), mode) == plain_root(i128(a) * a + i128(b) * b, mode)
    if a >= 0 {
      expect of_raw(a).sqrt(mode) == plain_root(i128(a) * 65_536, mode)
    }
  }

  if b != 0 { expect_plain_quotients(a, b) }
}

test "edge values get the plain version's answers" {
  for a in edges {
    for b in edges { expect_plain_answers(a, b) }
  }
}

test "random values get the plain version's answers" (seed: u32) {
  var rng = random.new(seed)
  for _ in 0..50 {
    expect_plain_answers(random_raw(edit rng), random_raw(edit rng))
  }
}

// ---- blend ----

test "a blend goes its fraction of the way, and on past either end" {
  // These are the start, the end, the fraction and the blend, in hundredths.
  cases: List<(i32, i32, i32, i32)> = [
    (1000, 2000, 0, 1000),
    (1000, 2000, 25, 1250),
    (1000, 2000, 100, 2000),
    (2000, 1000, 25, 1750),
    (-800, 800, 50, 0),
    (-800, 800, 75, 400),
    (35_000, 1000, 50, 18_000),
    (1000, 2000, 150, 2500),
    (1000, 2000, -50, 500),
    (1000, 2000, -300, -2000),
    (725, 725, -50, 725),
    (725, 725, 100_000, 725),
  ]

  mode = each(Round.all)
  for (start, end, fraction, expected) in cases {
    expect blend(hundredths(start), hundredths(end), hundredths(fraction), mode)
      == hundredths(expected)
  }
}

fn blends(start: i32, end: i32, fraction: i32) -> List<i32> {
  in_each_mode(mode => blend(of_raw(start), of_raw(end), of_raw(fraction), mode))
}

test blends {
  65_536, 147_456, 21_845 => [92_842, 92_843, 92_842, 92_843, 92_842, 92_842, 92_842]
  100, 105, 32_768        => [102, 103, 102, 103, 102, 103, 102]
  100, 107, 32_768        => [103, 104, 103, 104, 103, 104, 104]
  -100, -105, 32_768      => [-103, -102, -102, -103, -102, -103, -102]
}

// Rounding the product alone would go by its sign and its evenness, and not by the answer's.
test "a blend is rounded as a whole" {
  expect blends(105, 100, 32_768) == [102, 103, 102, 103, 102, 103, 102]
  expect blends(-105, -100, 32_768) == [-103, -102, -102, -103, -102, -103, -102]
  expect blends(101, 106, 32_768) == [103, 104, 103, 104, 103, 104, 104]
  expect blends(2, -3, 32_768) == [-1, 0, 0, -1, 0, -1, 0]
}

test "a blend is right where its gap or its product wouldn't fit" {
  mode = each(Round.all)
  (low, high) = (from_int(-30_000), from_int(30_000))
  expect blend(low, high, hundredths(50), mode) == zero
  expect blend(high, low, hundredths(75), mode) == from_int(-15_000)
  expect blend(low, from_int(-29_000), from_int(60), mode) == high
  expect blend(lowest, highest, one, mode) == highest
  expect blend(highest, lowest, one, mode) == lowest
}

test "a blend that doesn't fit saturates" {
  mode = each(Round.all)
  expect blend(zero, from_int(20_000), from_int(2), mode) == highest
  expect blend(zero, from_int(20_000), from_int(-2), mode) == lowest

  // The exact answer is half a raw unit over the top, so rounding up mustn't wrap it.
  expect blend(highest.sub(epsilon), highest, hundredths(150), mode) == highest

  // With the lowest fraction, the exact sums don't even fit in an Int.
  expect blend(lowest, highest, lowest, mode) == lowest
  expect blend(highest, lowest, lowest, mode) == highest
  expect blend(lowest, highest, highest, mode) == highest
  expect blend(highest, lowest, highest, mode) == lowest
}

// Starts at 10, and 200 times blends the last answer about a tenth of the way to 20.
fn eased(rounding: Round) -> i32 {
  var camera = from_int(10)
  for _ in 0..200 { camera = blend(camera, from_int(20), of_raw(6554), rounding) }
  camera.raw
}

test eased {
  :half_even => 1_310_716
  :floor     => 1_310_711
  :ceiling   => 1_310_720  // exactly 20
}

// Any sum beyond an Int's range is far beyond a number's too.
fn plain_blend(start: i32, end: i32, fraction: i32, rounding: Round) -> Fixed {
  sum = i128(start) * 65_536 + i128(fraction) * (i128(end) - start)
  plain_ratio(Int.of(sum) else return if sum < 0 { lowest } else { highest }, 1, 65_536, rounding)
}

fn expect_plain_blends(start: i32, end: i32, fraction: i32) {
  for mode in Round.all {
    expect blend(of_raw(start), of_raw(end), of_raw(fraction), mode)
      == plain_blend(start, end, fraction, mode)
  }
}

test "edge values get the plain version's blends" {
  for start in extremes {
    for end in edges {
      for fraction in edges { expect_plain_blends(start, end, fraction) }
    }
  }
}

test "random values get the plain version's blends" (seed: u32) {
  var rng = random.new(seed)
  for _ in 0..50 {
    (start, end) = (random_raw(edit rng), random_raw(edit rng))
    expect_plain_blends(start, end, random_raw(edit rng))
    expect_plain_blends(start, end, 32_768)  // Half of these are ties.
  }
}

test "README.md's camera is eased toward its ball" {
  (camera, ball) = (from_int(10), from_int(20))
  quarter = from_ratio(1, 4, :half_even)
  expect "{blend(camera, ball, quarter, :half_even)}" == "12.5"
  expect "{blend(ball, camera, quarter, :half_even)}" == "17.5"
  expect "{blend(camera, ball, from_int(2), :half_even)}" == "30"
}

// ---- Printing ----

test "a number prints as its exact value" {
  expect "{zero} {one} {of_raw(-32_768)} {of_raw(81_920)}" == "0 1 -0.5 1.25"
  expect "{epsilon}" == "0.0000152587890625"
  expect "{lowest} {highest}" == "-32768 32767.9999847412109375"
}

test "README.md's first example prints what it shows" {
  (speed, grip) = (from_int(3), from_ratio(3, 4, :half_even))
  expect "{speed.mul(grip, :half_even)}" == "2.25"
  expect "{one.div(speed, :floor)}" == "0.3333282470703125"
  expect "{one.div(speed, :ceiling)}" == "0.333343505859375"
  expect "{from_int(2).sqrt(:half_even)}" == "1.414215087890625"
  expect "{highest.add(speed)}" == "32767.9999847412109375"
}

test "what's printed reads back as the same value" (x: Fixed) {
  expect "{x}".to_float() == F64(x.raw) / 65536.0
}
