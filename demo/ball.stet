// The ball's physics. Lengths are in tiles, and speeds in tiles a second.
import fixed { Fixed }
import ./course
import ./plane { Degrees, Vec, nearest }

// A power of two, so that a step's length is exact.
pub const steps_per_second = 128
const step_time: Fixed = fixed.from_ratio(1, steps_per_second, nearest)

// What friction takes from the speed in a step, and what a slope adds. A slope is the stronger, so
// the ball can't stop on one.
const friction: Fixed = fixed.from_ratio(3, steps_per_second, nearest)
const slope_pull: Fixed = fixed.from_ratio(12, steps_per_second, nearest)

const hardest_putt: Fixed = fixed.from_int(26)

// The share of its speed toward an obstacle that the ball keeps when it bounces.
const bounciness: Fixed = fixed.from_ratio(3, 4, nearest)

const cup_radius: Fixed = fixed.from_ratio(3, 5, nearest)

// A ball that's any faster skips over the cup.
const fastest_drop: Fixed = fixed.from_int(8)

// A percentage of the hardest putt's speed.
pub type Power = Int where 1 <= it <= 100

pub data Putt { aim: Degrees, power: Power }

pub type State = rolling | stopped | holed

pub type Ball {
  pub readonly position: Vec,
  pub readonly velocity: Vec = plane.still,
  pub readonly state: State = :stopped,
}

pub fn Ball.on_tee() -> Ball { Ball { position: course.tee } }

pub fn Ball.strike(edit self, putt: Putt) {
  require @state is :stopped

  speed = hardest_putt.mul(fixed.from_ratio(i32(putt.power), 100, nearest), nearest)
  @velocity = plane.direction(putt.aim).mul(speed)
  @state = :rolling
}

// Moves the ball on by one step. It uses no port, so only the ball itself decides what happens.
pub fn Ball.step(edit self) uses nothing {
  require @state is :rolling

  ground = course.tile_at(@position)
  @velocity = slowed(@velocity.add(ground.downhill.mul(slope_pull)))
  @move()

  if @is_dropping() {
    self = Ball { position: course.cup, state: :holed }
  } else if @velocity == plane.still and ground is :grass {
    @state = :stopped
  }
}

fn slowed(velocity: Vec) -> Vec {
  speed = velocity.length()
  if speed <= friction { return plane.still }
  velocity.mul(speed.sub(friction).div(speed, nearest))
}

// Taking one axis at a time tells which face of a wall was hit, and keeps the ball from slipping
// between two walls that meet at a corner.
fn Ball.move(edit self) {
  travel = @velocity.mul(step_time)

  across = Vec { x: @position.x.add(travel.x), y: @position.y }
  if course.tile_at(across) is :wall {
    @velocity.x = rebound(@velocity.x)
  } else {
    @position = across
  }

  down = Vec { x: @position.x, y: @position.y.add(travel.y) }
  if course.tile_at(down) is :wall { @velocity.y = rebound(@velocity.y) } else { @position = down }
}

// This rounds toward zero, so that even the slowest bounce loses speed.
fn rebound(speed: Fixed) -> Fixed { speed.mul(bounciness, :down).neg() }

fn Ball.is_dropping(self) -> Bool {
  offset = @position.sub(course.cup)
  offset.dot(offset) < cup_radius.mul(cup_radius, nearest) and @velocity.length() < fastest_drop
}
