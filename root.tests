import random

// The plain version finds one bit at a time.
fn plain_root(square: Int, rounding: Round) -> Int {
  require square >= 0

  (root, remainder) = root_by_bits(u64(square))
  match rounding {
    :floor | :down => root
    :ceiling | :up => root + Int(remainder > 0)
    :half_down | :half_up | :half_even => root + Int(remainder > root)
  }
}

fn expect_plain_roots(square: Int) {
  if not (0 <= square <= largest_square) { return }
  for rounding in Round.all {
    expect of(square, rounding) == plain_root(square, rounding)
    if u32.of(square) is some(number) {
      expect of_scaled(number, rounding) == plain_root(square * 65536, rounding)
    }
  }
}

test "small squares, and those around each power of two, get the plain roots" {
  for square in 0..300 { expect_plain_roots(square) }
  for place in 0..=62 {
    for offset in -2..=2 { expect_plain_roots((1 << place) + offset) }
  }
}

// A trial division is furthest off at the ends and the middle of a first digit's squares.
test "every first digit leads to the plain roots" {
  first = each(1024, 2048, 3072)
  for top in first..first + 1024 {
    for place in [20, 50] {
      start = top << place
      for square in [start, start + (1 << (place - 1)), start + (1 << place) - 1] {
        expect_plain_roots(square)
      }
    }
  }
}

test "a square on either side of where a mode turns gets the plain root" (seed: u32) {
  var rng = random.new(seed)
  for _ in 0..20 {
    root = rng.below(1 << 31) >> rng.below(31)
    for offset in [-1, 0, 1, root, root + 1] { expect_plain_roots(root * root + offset) }
  }
}
