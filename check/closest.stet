// Finds the input that comes closest to where a rounding turns, without trying them all.

// `miss` is count * a - whole * b.
pub data Approach { count: i128, whole: i128, miss: i128 }

// Of the multiples of a from 1 to `limit`, finds the one that's closest to a multiple of b. It's
// Euclid's algorithm, whose steps are the best fractions for a / b.
pub fn approach(a: i128, b: i128, limit: Int) -> Approach {
  require 0 <= a, 0 < b, 1 <= limit

  claim 1 <= result.count <= limit and result.miss == result.count * a - result.whole * b
  claim every count in 1..limit + 1 {
    every whole: Int { size_of(count * a - whole * b) >= size_of(result.miss) }
  }

  var before = Approach { count: 0, whole: 1, miss: -b }
  var best = Approach { count: 1, whole: a / b, miss: a % b }
  while best.miss != 0 {
    invariant 0 <= before.count <= limit and 1 <= best.count <= limit
    invariant before.miss == before.count * a - before.whole * b
    invariant best.miss == best.count * a - best.whole * b
    invariant 0 <= best.miss < -before.miss or -before.miss < best.miss <= 0

    // The two fractions are neighbors, which have none with a smaller count between them.
    invariant size_of(best.count * before.whole - before.count * best.whole) == 1

    times = -before.miss / best.miss
    if times > (limit - before.count) / best.count {
      spec (next_count, next_whole) =
        (before.count + times * best.count, before.whole + times * best.whole)
      proof none_is_closer(a, b, best.count, best.whole, next_count, next_whole)
      break
    }

    next = Approach {
      count: before.count + times * best.count,
      whole: before.whole + times * best.whole,
      miss: before.miss + times * best.miss,
    }

    before = best
    best = next
  }

  best
}

spec fn size_of(number: Int) -> Int { max(number, -number) }

// Takes two neighboring fractions, p / q and next_p / next_q, on opposite sides of a / b.
proof fn none_is_closer(a: Int, b: Int, q: Int, p: Int, next_q: Int, next_p: Int) {
  spec (miss, next_miss) = (q * a - p * b, next_q * a - next_p * b)

  require q >= 1, size_of(q * next_p - next_q * p) == 1
  require next_miss <= 0 <= miss or miss <= 0 <= next_miss

  claim every count in 1..next_q {
    every whole: Int { size_of(count * a - whole * b) >= size_of(miss) }
  } by {
    is_no_closer(a, b, q, p, next_q, next_p, count, whole)
  }
}

proof fn is_no_closer(
  a: Int,
  b: Int,
  q: Int,
  p: Int,
  next_q: Int,
  next_p: Int,
  count: Int,
  whole: Int,
) {
  spec (miss, next_miss) = (q * a - p * b, next_q * a - next_p * b)

  require q >= 1, size_of(q * next_p - next_q * p) == 1, 1 <= count < next_q
  require next_miss <= 0 <= miss or miss <= 0 <= next_miss

  claim size_of(count * a - whole * b) >= size_of(miss)

  spec sign = q * next_p - next_q * p
  spec (u, v) = (count * next_p - next_q * whole, q * whole - count * p)

  // Any fraction is made of so many of each neighbor, and its miss is made in the same way.
  prove u * q + v * next_q == sign * count
    and u * miss + v * next_miss == sign * (count * a - whole * b)
  if sign == 1 {
    adds_up(u, v, q, next_q, miss, next_miss)
  } else {
    adds_up(-u, -v, q, next_q, miss, next_miss)
  }
}

// To stay below next_q, it has to add one neighbor and subtract the other, so their misses add up.
proof fn adds_up(u: Int, v: Int, q: Int, next_q: Int, miss: Int, next_miss: Int) {
  require q >= 1, 1 <= u * q + v * next_q < next_q
  require next_miss <= 0 <= miss or miss <= 0 <= next_miss

  claim size_of(u * miss + v * next_miss) >= size_of(miss)
}
