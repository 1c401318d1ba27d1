import random

// Tries the worst estimates that are allowed, on the flat and on each slope.
fn expect_plain_step(vx: i32, vy: i32) {
  if not can_coast(vx, vy) { return }

  velocity = of_raw(vx, vy)
  length = velocity.length().raw
  for error in [1 - leeway, 0, leeway - 1] {
    expect speed(vx, vy, length + error) == length
    for angle in [0, 90, 180, 270] {
      earlier = velocity.sub(plane.direction(angle).mul(ball.slope_pull)).length().raw
      expect speed(vx, vy, estimate_on_slope(vx, vy, earlier + error)) == length
    }
  }

  after = ball.slowed(velocity)
  expect of_raw(slowed(vx, loss_at(length)), slowed(vy, loss_at(length))) == after
  expect after != plane.still and (next_estimate(length) - after.length().raw).abs() < leeway
  expect travel(vx) == velocity.x.div(fixed.from_int(ball.steps_per_second), nearest).raw
}

test can_coast {
  0, 0                       => false
  slowest - 1, 1 - slowest   => false
  0, -slowest                => true
  too_fast - 1, 1 - too_fast => true
  too_fast, 0                => false
  5000, -too_fast            => false
}

test "velocities at the limits are slowed as a ball's are" {
  parts: List<i32> = [0, 1, 64, 192, slowest, slowest + 1, 6144, 65_536, too_fast - 2, too_fast - 1]
  for vx in parts {
    for vy in parts {
      expect_plain_step(vx, -vy)
      expect_plain_step(-vx, vy)
    }
  }
}

test "random velocities are slowed as a ball's are" (seed: u32) {
  var rng = random.new(seed)
  for _ in 0..50 {
    limit = Int(too_fast) >> rng.below(11)
    expect_plain_step(i32(rng.below(2 * limit) - limit), i32(rng.below(2 * limit) - limit))
  }
}
