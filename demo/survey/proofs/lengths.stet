// Facts about the lengths of vectors. Only claims and proofs use this module.
import /proofs/products

// Whether the vector (x, y) is at least `low` long, and shorter than `high`.
pub spec fn is_length_in(x: Int, y: Int, low: Int, high: Int) -> Bool {
  (low <= 0 or low * low <= x * x + y * y) and high > 0 and x * x + y * y < high * high
}

pub proof fn widen(x: Int, y: Int, low: Int, high: Int, lower: Int, higher: Int) {
  require is_length_in(x, y, low, high), lower <= low, high <= higher

  claim is_length_in(x, y, lower, higher)
}

// Adding (dx, dy) changes a vector's length by no more than its own.
pub proof fn nudge(x: Int, y: Int, low: Int, high: Int, dx: Int, dy: Int, most: Int) {
  require is_length_in(x, y, low, high), most >= 0, dx * dx + dy * dy <= most * most

  claim is_length_in(x + dx, y + dy, low - most, high + most)

  triangle(x, y, high, dx, dy, most)
  if is_length_in(x + dx, y + dy, 0, low - most) {
    triangle(x + dx, y + dy, low - most, -dx, -dy, most)
  }
}

proof fn triangle(x: Int, y: Int, high: Int, dx: Int, dy: Int, most: Int) {
  require is_length_in(x, y, 0, high), most >= 0, dx * dx + dy * dy <= most * most

  claim is_length_in(x + dx, y + dy, 0, high + most)

  product_grows(x * x + y * y, dx * dx + dy * dy, high * high, most * most)
  products.squares_keep_order(x * dy - y * dx, 0)
  products.squares_keep_order(x * dx + y * dy, high * most)
}
