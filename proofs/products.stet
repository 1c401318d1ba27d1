// Facts about products of whole numbers. Only proofs use this module, both the package's and the
// demo's.

pub proof fn bounded(a: Int, a_limit: Int, b: Int, b_limit: Int) {
  require -a_limit <= a <= a_limit, -b_limit <= b <= b_limit
  claim -(a_limit * b_limit) <= a * b <= a_limit * b_limit
}

pub proof fn squares_keep_order(a: Int, limit: Int) {
  require limit >= 0

  claim a * a >= 0
  claim (a * a < limit * limit) == (-limit < a < limit)
  claim (a * a <= limit * limit) == (-limit <= a <= limit)
}
