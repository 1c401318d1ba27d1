// What one of a volley's lanes knows of its ball, and how it takes a step that meets nothing.
import ../ball { Ball }
import ./coasting { magnitude }
import ../course
import ./near_sails
import ../plane { Degrees, Vec, of_raw }
import ./proofs/lengths
import ../windmill

// These are raw values, and the estimate is of the speed.
pub data Motion { x: i32, y: i32, vx: i32, vy: i32, estimate: i32 }

pub inline fn Motion.pulled(self, pull_x: i32, pull_y: i32) -> Motion {
  (vx, vy) = (@vx +% pull_x, @vy +% pull_y)
  Motion { ..self, vx, vy, estimate: coasting.estimate_on_slope(vx, vy, @estimate) }
}

pub inline fn Motion.coasted(self) -> Motion {
  speed = coasting.speed(@vx, @vy, @estimate)
  loss = coasting.loss_at(speed)
  (vx, vy) = (coasting.slowed(@vx, loss), coasting.slowed(@vy, loss))
  (x, y) = (@x +% coasting.travel(vx), @y +% coasting.travel(vy))
  Motion { x, y, vx, vy, estimate: coasting.next_estimate(speed) }
}

pub inline fn Motion.is_near_cup(self) -> Bool {
  max(magnitude(@x -% course.cup.x.raw), magnitude(@y -% course.cup.y.raw)) < ball.cup_radius.raw
}

// What the slope at a point adds to a velocity in a step.
pub inline fn pull_at(point: Vec) -> Vec {
  claim result.is_near(plane.still, ball.slope_pull.raw)
    and (result.x.raw == 0 or result.y.raw == 0)

  course.tile_at(point).downhill.mul(ball.slope_pull)
}

// Whether this is the motion of a rolling ball, with an estimate that's within the leeway.
pub spec fn Motion.is_of(self, real: Ball) -> Bool {
  real.state is :rolling
    and real.position == of_raw(@x, @y)
    and real.velocity == of_raw(@vx, @vy)
    and coasting.is_estimate(@estimate, @vx, @vy)
}

pub spec fn Motion.is_near_sails(self, angle: Degrees) -> Bool {
  near_sails.is_in_reach(@x, @y) and near_sails.may_touch(windmill.sail(angle, 0), @x, @y)
}

// Whether a lane's step passes all of its quick tests. `angle` is where the sails have turned to.
pub spec fn is_sure(pulled: Motion, angle: Degrees) -> Bool {
  not pulled.is_near_sails(angle)
    and coasting.can_coast(pulled.vx, pulled.vy)
    and not pulled.coasted().is_near_cup()
}

// A lane's step is the ball's own, if it's sure and meets no wall. It may skip a pull of zero.
pub proof fn steps_as_a_ball(real: Ball, before: Motion, pulled: Motion) {
  spec pull = pull_at(real.position)
  spec after = pulled.coasted()

  require before.is_of(real), real.steps + 1 < ball.most_steps
  require pulled == before.pulled(pull.x.raw, pull.y.raw)
    or (pulled == before and pull == plane.still)
  require is_sure(pulled, (real.sails + 1) % 360),
    course.is_clear(real.position, of_raw(after.x, after.y))

  claim after.is_of(real.stepped())

  (low, high) = (before.estimate - coasting.leeway, before.estimate + coasting.leeway)
  lengths.nudge(before.vx, before.vy, low, high, pull.x.raw, pull.y.raw, ball.slope_pull.raw)
  prove of_raw(pulled.vx, pulled.vy) == real.velocity.add(pull)
  coasting.slows_as_a_ball(pulled.vx, pulled.vy, pulled.estimate)
  prove of_raw(after.vx, after.vy) == real.coasted_velocity()
  prove real.position.is_near(plane.still, course.width * 65536)
  prove of_raw(after.x, after.y) == real.coasted_position()
  if windmill.touches((real.sails + 1) % 360, real.position) {
    near_sails.rough_tests_miss_nothing((real.sails + 1) % 360, real.position)
  }

  prove real.meets_nothing()
}
