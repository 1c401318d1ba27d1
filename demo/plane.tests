test "the four compass directions are exact" {
  expect direction(0) == Vec { x: fixed.one, y: fixed.zero }
  expect direction(90) == Vec { x: fixed.zero, y: fixed.one.neg() }
  expect direction(180) == Vec { x: fixed.one.neg(), y: fixed.zero }
  expect direction(270) == Vec { x: fixed.zero, y: fixed.one }
}

test "every direction is within two raw units of floating point's" {
  for angle in 0..360 {
    turn = F64(angle).to_radians()
    expect (F64(direction(angle).x.raw) - turn.cos() * 65536.0).abs() < 2.0
    expect (F64(direction(angle).y.raw) + turn.sin() * 65536.0).abs() < 2.0
  }
}

test "vectors have the usual arithmetic" {
  v = Vec { x: fixed.from_int(3), y: fixed.from_int(-4) }
  two = fixed.from_int(2)
  expect v.length() == fixed.from_int(5) and v.dot(v) == fixed.from_int(25)
  expect v.add(v) == v.mul(two) and v.mul(two).div(two) == v and v.sub(v) == still
  expect v.dot(v.turned_left()) == fixed.zero
}
