// Finds the input that comes closest to where a rounding turns, without trying them all.

// `miss` is count * a - whole * b.
pub data Approach { count: i128, whole: i128, miss: i128 }

// Of the multiples of a from 1 to `limit`, finds the one that's closest to a multiple of b. It's
// Euclid's algorithm, whose steps are the best fractions for a / b.
pub fn approach(a: i128, b: i128, limit: Int) -> Approach {
  require 0 <= a, 0 < b, 1 <= limit

  var before = Approach { count: 0, whole: 1, miss: -b }
  var best = Approach { count: 1, whole: a / b, miss: a % b }
  while best.miss != 0 {
    times = -before.miss / best.miss
    if times > (limit - before.count) / best.count { break }
    next = Approach {
      count: before.count + times * best.count,
      whole: before.whole + times * best.whole,
      miss: before.miss + times * best.miss,
    }

    before = best
    best = next
  }

  best
}
