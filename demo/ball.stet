// The ball's physics. Lengths are in tiles, and speeds in tiles a second.
part proofs/ball

import fixed { Fixed }
import ./course
import ./plane { Degrees, Vec, nearest }
import /proofs/products
import ./proofs/promised
import ./windmill { Touch }

// A power of two, so that a step's length is exact.
pub const steps_per_second = 128
pub const step_time: Fixed = fixed.from_ratio(1, steps_per_second, nearest)

// What friction takes from the speed in a step, and what a slope adds. A slope is the stronger, so
// the ball can't stop on one.
pub const friction: Fixed = fixed.from_ratio(3, steps_per_second, nearest)
pub const slope_pull: Fixed = fixed.from_ratio(12, steps_per_second, nearest)

const hardest_putt: Fixed = fixed.from_int(26)

// The limit on each part of a velocity. Slopes and sails both add speed, and this is what keeps a
// step too short to jump a wall or a sail. The fastest putts that are known reach about 31.
pub const top_speed: Fixed = fixed.from_int(36)

// The share of its speed toward an obstacle that the ball keeps when it bounces.
const bounciness: Fixed = fixed.from_ratio(3, 4, nearest)

pub const cup_radius: Fixed = fixed.from_ratio(3, 5, nearest)

// A ball that's any faster skips over the cup.
const fastest_drop: Fixed = fixed.from_int(8)

// The sails turn counterclockwise by one degree a step. This is that in radians a second.
const sail_spin: Fixed = plane.radians(steps_per_second)

// A percentage of the hardest putt's speed.
pub type Power = Int where 1 <= it <= 100

// `sails` is the player's timing: where the sails stand as the ball is struck.
pub data Putt { aim: Degrees, power: Power, sails: Degrees = 0 }

// A putt is written as "aim,power,sails", and the last part may be left out.
pub Putt is Shown, FromText {
  misfit = "must be AIM,POWER or AIM,POWER,SAILS, with angles of 0 to 359 and a power of 1 to 100"

  fn text(self) -> Text { "{@aim},{@power},{@sails}" }

  fn read(text: Str) -> Putt? {
    (aim, rest) = text.cut(',')
    (power, sails) = (try rest).cut(',')
    Putt {
      aim: try Degrees.of(try aim.to_int()),
      power: try Power.of(try power.to_int()),
      sails: try Degrees.of(try (sails else "0").to_int()),
    }
  }
}

// A putt is called off after a minute. The longest that's known takes 3,056 steps, or nearly 24
// seconds. But slopes and sails keep adding speed, so friction is no promise that every putt ends.
pub const most_steps = 60 * steps_per_second

// A ball is stuck when its putt has been called off.
pub type State = rolling | stopped | holed | stuck

pub type Ball {
  pub readonly position: Vec,
  pub readonly velocity: Vec = plane.still,
  pub readonly state: State = :stopped,
  pub readonly sails: Degrees = 0,
  pub readonly steps: Size = 0,  // since it was struck
}
  claim course.tile_at(@position) != :wall
  claim @velocity.is_near(plane.still, promised.top_speed)
  claim if @state is :rolling { @steps < promised.most_steps }

pub fn Ball.on_tee() -> Ball { Ball { position: course.tee } }

// A ball that's in the middle of a putt.
pub fn Ball.in_motion(position: Vec, velocity: Vec, sails: Degrees, steps: Size = 0) -> Ball {
  require course.tile_at(position) != :wall, velocity == limited(velocity), steps < most_steps

  Ball { position, velocity, state: :rolling, sails, steps }
}

pub fn Ball.strike(edit self, putt: Putt) {
  require @state is :stopped

  claim never panics

  speed = hardest_putt.mul(fixed.from_ratio(i32(putt.power), 100, nearest), nearest)
  @velocity = plane.direction(putt.aim).mul(speed)
  @sails = putt.sails
  @steps = 0
  @state = :rolling
}

// Puts a stuck ball at rest where it lay before its putt. The sails stay as they are.
pub fn Ball.put_back(edit self, lie: Ball) {
  require @state is :stuck

  claim @position == lie.position and @velocity == plane.still and @state is :stopped
  claim @sails == old @sails

  // Nothing of the stuck putt is left to affect the next one.
  claim if lie.state is :stopped {
    every putt: Putt { @struck(putt) == lie.struck(putt) }
  }

  self = Ball { position: lie.position, sails: @sails }
}

// Moves the ball on by one step. It uses no port, so only the ball itself decides what happens.
pub fn Ball.step(edit self) uses nothing {
  require @state is :rolling

  claim never allocates
  claim never panics
  claim course.is_open_way(old @position, @position)
  claim @state is :stuck and @position == old @position
    or windmill.passes_no_sail(old @sails, old @position, @position)
  claim @steps == old @steps + 1
  claim if @state is :stuck {
    @steps == promised.most_steps or windmill.touches(@sails, old @position)
  }

  claim @sails == (old @sails + 1) % 360

  // survey/motion.stet has its own version of such a step, and this is what ties the two together.
  claim if (old self).meets_nothing() {
    @state is :rolling
      and @position == (old self).coasted_position()
      and @velocity == (old self).coasted_velocity()
  }

  (from, angle) = (@position, @sails)
  ground = course.tile_at(@position)
  var velocity = slowed(@velocity.add(ground.downhill.mul(slope_pull)))
  @sails = (@sails + 1) % 360
  windmill.each_touch(@sails, @position, touch => { velocity = batted(velocity, touch) })
  @velocity = limited(velocity)
  @move()
  proof windmill.no_sail_is_jumped(angle, from, @position)

  // The count goes up last, since a ball that's still rolling has to be under the limit.
  is_dropping = @is_dropping()
  @steps += 1
  if windmill.is_crossed(angle, from, @position) {
    // A bounce only changes the velocity, so nothing else keeps the ball off a sail's far side.
    self = Ball { position: from, state: :stuck, sails: @sails, steps: @steps }
  } else if is_dropping {
    self = Ball { position: course.cup, state: :holed, sails: @sails, steps: @steps }
  } else if @velocity == plane.still and ground is :grass and not windmill.sweeps(@position) {
    @state = :stopped
  } else if @steps == most_steps {
    @state = :stuck
  }
}

// Plays the rest of a putt.
pub fn Ball.roll_out(edit self) {
  claim terminates
  claim never panics
  claim @state != :rolling

  while @state is :rolling {
    decreases most_steps - @steps

    @step()
  }
}

pub fn slowed(velocity: Vec) -> Vec {
  speed = velocity.length()
  if speed <= friction { return plane.still }
  velocity.mul(speed.sub(friction).div(speed, nearest))
}

fn limited(velocity: Vec) -> Vec {
  Vec {
    x: min(max(velocity.x, top_speed.neg()), top_speed),
    y: min(max(velocity.y, top_speed.neg()), top_speed),
  }
}

// The bounce is worked out as the sail sees it, so a moving sail adds its own speed.
fn batted(velocity: Vec, touch: Touch) -> Vec {
  sail_velocity = touch.lever.turned_left().mul(sail_spin)
  parting_speed = velocity.sub(sail_velocity).dot(touch.normal)
  if parting_speed >= fixed.zero { return velocity }
  velocity.add(touch.normal.mul(rebound(parting_speed).sub(parting_speed)))
}

// Taking one axis at a time tells which face of a wall was hit, and keeps the ball from slipping
// between two walls that meet at a corner.
fn Ball.move(edit self) {
  claim @position.is_near(old @position, promised.longest_travel)
  claim course.is_open_way(old @position, @position)

  travel = @velocity.mul(step_time)

  across = Vec { x: @position.x.add(travel.x), y: @position.y }
  if course.tile_at(across) is :wall {
    @velocity.x = rebound(@velocity.x)
  } else {
    @position = across
  }

  down = Vec { x: @position.x, y: @position.y.add(travel.y) }
  if course.tile_at(down) is :wall { @velocity.y = rebound(@velocity.y) } else { @position = down }
}

// This rounds toward zero, so that even the slowest bounce loses speed.
fn rebound(speed: Fixed) -> Fixed { speed.mul(bounciness, :down).neg() }

fn Ball.is_dropping(self) -> Bool {
  claim if result { @position.is_near(course.cup, cup_radius.raw - 1) }

  offset = @position.sub(course.cup)
  proof products.squares_keep_order(offset.x.raw, cup_radius.raw)
  proof products.squares_keep_order(offset.y.raw, cup_radius.raw)
  offset.dot(offset) < cup_radius.mul(cup_radius, nearest) and @velocity.length() < fastest_drop
}
