test "no multiple comes closer than the one that's found" (a: u16, below_b: u16, below_limit: u8) {
  (b, limit) = (Int(below_b) + 1, Int(below_limit) + 1)
  found = approach(a, b, limit)
  expect 1 <= found.count <= limit and found.miss == found.count * a - found.whole * b

  misses = List.filled_by(limit, at => (at + 1) * a % b).map(over => min(over, b - over))
  expect misses.min() == Int(found.miss.abs())
}
