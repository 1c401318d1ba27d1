// What the right answers are, in unlimited integers that count raw units. Only claims use this
// module. It shares nothing with the code that it judges, not even a constant.

pub spec fn clamped(n: Int) -> Int {
  if n < -2_147_483_648 { -2_147_483_648 } else if n > 2_147_483_647 { 2_147_483_647 } else { n }
}
