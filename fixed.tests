fn of_raw(raw: i32) -> Fixed { Fixed { raw } }

test from_int {
  0               => zero
  1               => one
  -3              => of_raw(-196_608)
  32_767          => of_raw(0x7fff_0000)
  32_768          => highest
  -32_768         => lowest
  -32_769         => lowest
  Int.max_value() => highest
  Int.min_value() => lowest
}

test "sums and differences are exact until they saturate" {
  expect from_int(2).add(from_int(-5)) == from_int(-3)
  expect from_int(2).sub(from_int(-5)) == from_int(7)
  expect highest.add(lowest) == epsilon.neg()
  expect highest.add(epsilon) == highest and lowest.add(lowest) == lowest
  expect lowest.sub(epsilon) == lowest and zero.sub(lowest) == highest
  expect epsilon.neg().sub(lowest) == highest
}

test "the lowest number's opposite saturates" {
  expect lowest.neg() == highest and lowest.abs() == highest
  expect highest.neg() == lowest.add(epsilon)
  expect from_int(-4).abs() == from_int(4) and one.abs() == one
}

test "numbers compare by their values" {
  expect lowest < one.neg() < zero < epsilon < one < highest
  expect min(one, lowest) == lowest
}

test "a number prints as its exact value" {
  expect "{zero} {one} {of_raw(-32_768)} {of_raw(81_920)}" == "0 1 -0.5 1.25"
  expect "{epsilon}" == "0.0000152587890625"
  expect "{lowest} {highest}" == "-32768 32767.9999847412109375"
}

test "what's printed reads back as the same value" (x: Fixed) {
  expect "{x}".to_float() == F64(x.raw) / 65536.0
}
