// How the calls round and saturate their answers. Nothing here is public.
part of fixed

// Enough for the product of any two raw values.
type DoubleWidth = Int where -(1 << 62) <= it <= 1 << 62

// What to add to a number so that a shift, which always rounds toward minus infinity, carries the
// fractions that a mode rounds the other way. It's data and not a `match`, so that a mode that's
// picked as the game runs costs no branch.
data Bias {
  always: i32,
  if_negative: i32 = 0,
  if_odd: i32 = 0,
  turning_point: i32 = 0,  // the fraction at which the answer changes
}

const half = scale / 2
const biases: [Bias; 7] = biases_by_mode()

fn biases_by_mode() -> [Bias; 7] {
  var by_mode = [Bias { always: 0 }; 7]
  for rounding in Round.all { by_mode[Int(rounding)] = bias_of(rounding) }
  by_mode
}

table bias_of(rounding: Round) -> Bias {
  :floor     => Bias { always: 0 }
  :ceiling   => Bias { always: scale - 1 }
  :down      => Bias { always: 0, if_negative: scale - 1 }
  :up        => Bias { always: scale - 1, if_negative: 1 - scale }
  :half_down => Bias { always: half - 1, if_negative: 1, turning_point: half }
  :half_up   => Bias { always: half, if_negative: -1, turning_point: half }
  :half_even => Bias { always: half - 1, if_odd: 1, turning_point: half }
}

// A quotient has room for one bit less than a product has, so it uses half of each bias.
const spare_bits = fraction_bits - 1

inline fn Bias.for_sign_of(self, number: Int) -> Int { @always + ((number >> 63) & @if_negative) }

// Divides by the scale.
inline fn drop_fraction(wide: DoubleWidth, rounding: Round) -> Int {
  bias = biases[Int(rounding)]
  (wide + bias.for_sign_of(wide) + ((wide >> fraction_bits) & bias.if_odd)) >> fraction_bits
}

// Few results saturate, so a branch is cheaper than clamping them all.
inline fn saturate(raw: Int) -> Fixed {
  if Int(i32.wrap(raw)) != raw { return end_toward(raw) }
  Fixed { raw: i32.wrap(raw) }
}

// Written this way, saturation stays on a branch, and a caller's loop can still be vectorized. An
// `if` here lost one or the other, so time both if you reword it.
inline fn end_toward(direction: Int) -> Fixed {
  Fixed { raw: i32(direction < 0) * i32.min_value() + i32(direction >= 0) * i32.max_value() }
}
