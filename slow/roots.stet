// Checks the root of every Fixed, and lengths on both sides of every place where an answer changes.
import fixed { Fixed }
import parallel

// The other four modes share these ones' thresholds.
const modes: [Round; 3] = [:floor, :ceiling, :half_even]
const part_size = 1 << 20

fn main() -> u8 {
  mistakes = parallel.filled_by((1 << 31) / part_size, part => {
    var count = 0
    for n in part * part_size..(part + 1) * part_size { count += mistakes_at(n) }
    count
  })

  Console.print("{mistakes.sum()} wrong roots")
  u8(mistakes.sum() != 0)
}

fn mistakes_at(n: Int) -> Int {
  x = Fixed { raw: i32(n) }
  (to_half, to_next) = (n.isqrt(), (2 * n).isqrt())
  var count = 0
  for mode in modes {
    count += Int(not is_root(x.sqrt(mode).raw, n * 65536, mode))
    for y in [0, 1, to_half, to_half + 1, to_next] {
      length = fixed.hypot(x, Fixed { raw: i32(y) }, mode)
      is_saturated = length == fixed.highest and x == fixed.highest
      count += Int(not (is_saturated or is_root(length.raw, n * n + y * y, mode)))
    }
  }

  count
}

fn is_root(answer: Int, square: Int, mode: Round) -> Bool {
  if square == 0 { return answer == 0 }
  match mode {
    :floor => answer * answer <= square < (answer + 1) * (answer + 1)
    :ceiling => (answer - 1) * (answer - 1) < square <= answer * answer
    else => answer * answer - answer < square <= answer * answer + answer
  }
}
