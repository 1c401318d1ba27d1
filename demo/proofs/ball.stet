// The terms in which the claims on a round, and on the survey's lanes, speak of a ball's steps.
part of ball

// `Ball.step` for claims, which can't call a function that edits.
pub fn Ball.stepped(take self) -> Ball {
  require @state is :rolling

  claim never panics

  @step()
  self
}

pub spec fn Ball.struck(self, putt: Putt) -> Ball {
  claim if @state is :stopped {
    result.state is :rolling and result.steps == 0 and result.sails == putt.sails
  }

  var ball = self
  if @state is :stopped { ball.strike(putt) }
  ball
}

// The ball after this many steps, or at the end of its putt if that comes first.
pub spec fn Ball.after(self, count: Int) -> Ball {
  require count >= 0

  claim if result.state is :rolling {
    result.steps == @steps + count and result.sails == (@sails + count) % 360
  }

  if count == 0 { return self }
  before = @after(count - 1)
  if before.state is :rolling { before.stepped() } else { before }
}

// Whether the next step is left to the slope and to friction.
pub spec fn Ball.meets_nothing(self) -> Bool {
  to = @coasted_position()
  @coasted_velocity() != plane.still
    and @coasted_velocity().is_near(plane.still, top_speed.raw)
    and not windmill.touches((@sails + 1) % 360, @position)
    and course.is_clear(@position, to)
    and not to.is_near(course.cup, cup_radius.raw - 1)
    and @steps + 1 < most_steps
}

pub spec fn Ball.coasted_velocity(self) -> Vec {
  slowed(@velocity.add(course.tile_at(@position).downhill.mul(slope_pull)))
}

pub spec fn Ball.coasted_position(self) -> Vec { @position.add(@coasted_velocity().mul(step_time)) }
