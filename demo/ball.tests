import ./paths

fn real(number: Fixed) -> F64 { F64(number.raw) / 65536.0 }

// Which of the four spaces between the sails the ball is in, or none if it's beyond their tips.
fn Ball.compartment(self) -> Int? {
  x = real(@position.x) - real(windmill.hub.x)
  y = real(windmill.hub.y) - real(@position.y)
  if x * x + y * y > 2.75 * 2.75 { return none }
  (try ((y.atan2(x).to_degrees() - F64(@sails)) / 90.0).floor().to_int()).floor_mod(4)
}

// Putts from a point, and checks at each step that the ball hasn't passed through a wall or a sail.
fn roll(from: Vec, putt: Putt) -> Ball {
  require course.tile_at(from) is :grass, not windmill.sweeps(from)  // where a ball can stop

  var ball = Ball { position: from }
  ball.strike(putt)
  for _ in 0..promised.most_steps {
    before = ball
    ball.step()
    expect course.tile_at(ball.position) != :wall
    expect max(ball.velocity.x.abs(), ball.velocity.y.abs()) < top_speed  // It wasn't held back.
    expect ball.state != :stuck
    if ball.state is not :rolling { return ball }
    expect real(ball.position.sub(before.position).length()) < 0.35
    if before.compartment() is some(was) and ball.compartment() is some(now) { expect now == was }
  }

  panic("the ball is still rolling after a minute")
}

test "on the flat, a putt goes as far as the textbook says" {
  // It starts at 5.2 and loses 3 a second, so it goes 5.2² / (2 * 3).
  ball = roll(course.tee, Putt { aim: 0, power: 20 })
  expect ball.state == :stopped and ball.position.y == course.tee.y
  expect (real(ball.position.x.sub(course.tee.x)) - 4.507).abs() < 0.03
}

test "a soft putt rolls back off the hump, and a firm one gets over it" {
  expect real(roll(course.tee, Putt { aim: 0, power: 35 }).position.x) < 9.0
  expect real(roll(course.tee, Putt { aim: 0, power: 45 }).position.x) > 15.0
}

test "a wall sends the ball back with three quarters of its speed" {
  // It has 4.507 - 2.5 left to go at the wall, and keeps 9/16 of that.
  ball = roll(course.tee, Putt { aim: 180, power: 20 })
  expect (real(ball.position.x) - 2.129).abs() < 0.05
}

test "a gentle putt drops, and a hard one skips the cup" {
  near_cup = course.middle_of(3, 8)
  gentle = roll(near_cup, Putt { aim: 90, power: 15 })
  expect gentle.state == :holed and gentle.position == course.cup

  var ball = Ball { position: near_cup }
  ball.strike(Putt { aim: 90, power: 60 })
  for _ in 0..steps_per_second / 4 { ball.step() }
  expect ball.state == :rolling and ball.position.y < course.cup.y.sub(fixed.one)
}

test "timing decides whether a putt gets past the windmill" {
  ends = [0, 15, 30, 45, 60, 75].map(sails => {
    real(roll(course.middle_of(22, 3), Putt { aim: 180, power: 45, sails }).position.x)
  })

  expect ends.any(x => x < 13.0) and ends.any(x => x > 19.0)
}

test "a ball that dies under the sails is swept out" {
  ball =
    roll(course.middle_of(20, 5), Putt { aim: 180, power: each(8..16), sails: each(0, 30, 60) })
  expect real(ball.position.sub(windmill.hub).length()) >= 3.0
}

test "even the hardest putt can't pass through a sail" {
  aim = each(150..210)
  for sails in 0..90 by 18 {
    _ = roll(course.middle_of(20, 5), Putt { aim, power: 100, sails })
  }
}

test "a slope can't take the ball past the top speed" {
  var ball = Ball.in_motion(course.middle_of(8, 1), Vec { x: fixed.zero, y: top_speed }, 0)
  for _ in 0..10 { ball.step() }
  expect ball.velocity == Vec { x: fixed.zero, y: top_speed }
}

test "a sail can't bat the ball past the top speed" {
  // Friction slows every one of these, so only a sail can bring one back up to the limit.
  var fastest = fixed.zero
  for sails in 0..90 {
    var ball = Ball.in_motion(course.middle_of(18, 3), Vec { x: top_speed, y: top_speed }, sails)
    ball.step()
    fastest = max(fastest, max(ball.velocity.x.abs(), ball.velocity.y.abs()))
  }

  expect fastest == top_speed
}

test "a ball that's let go on the hub is stuck at once" {
  var ball = Ball.in_motion(windmill.hub, plane.still, 0)
  ball.roll_out()
  expect ball.state == :stuck and ball.position == windmill.hub and ball.steps == 1
}

test "a ball that's let go deep in a sail's way is stuck, and isn't passed over" {
  start = windmill.hub.add(Vec { x: fixed.from_int(2), y: fixed.epsilon.neg() })
  var ball = Ball.in_motion(start, plane.still, 0)
  ball.step()
  expect ball.state == :stuck and ball.position == start
}

test "a ball can't cut through the tip of a sail" {
  // The step would start and end just beyond the tip, and be under the sails in between.
  start = windmill.hub.add(plane.of_raw(180_200, -2950))
  var ball = Ball.in_motion(start, Vec { x: fixed.zero, y: fixed.from_int(20) }, 0)
  ball.step()
  expect ball.state == :stuck and ball.position == start
}

test "a ball that's let go on any other tile stops or drops by itself" {
  row = each(0..course.height)
  for column in 0..course.width {
    start = course.middle_of(column, row)
    if course.tile_at(start) is :wall or start == windmill.hub { continue }
    var ball = Ball.in_motion(start, plane.still, 10)
    ball.roll_out()
    expect ball.state is :stopped | :holed
  }
}

test "a putt is called off after a minute, unless that step ends it" {
  (start, speed, state) =
    each((course.tee, 5, State.stuck), (course.tee, 0, State.stopped), (course.cup, 5, State.holed))
  velocity = Vec { x: fixed.from_int(speed), y: fixed.zero }
  var ball = Ball.in_motion(start, velocity, 0, steps: promised.most_steps - 1)
  ball.step()
  expect ball.state == state and ball.steps == promised.most_steps
}

type Putts = List<Putt> where it.size <= 18

test "every putt of a round ends on grass, without passing through anything" (putts: Putts) {
  var lie = course.tee
  for putt in putts {
    ball = roll(lie, putt)
    expect course.tile_at(ball.position) == :grass
    if ball.state is :holed { break }
    lie = ball.position
  }
}

// Fans putts across the windmill with every timing. Returns their steps, and a hash of them all.
fn timed_paths(column: Int, row: Int, first_aim: Int) -> (Int, u64) {
  var steps = 0, hash = u64(0)
  for sails in 0..360 {
    var ball = Ball { position: course.middle_of(column, row) }
    ball.strike(Putt { aim: (first_aim + sails % 61) % 360, power: 10 + sails * 7 % 91, sails })
    steps += paths.roll_and_hash(edit ball, edit hash)
  }

  (steps, hash)
}

// These numbers may only change with the course or the physics.
test timed_paths {
  20, 5, 150 => (205_853, 0x610a38ff6d23fcf8)
  12, 7, 350 => (172_134, 0x223ace41f9a2d91d)
}
