fn real(number: Fixed) -> F64 { F64(number.raw) / 65536.0 }

// Putts from a point, and checks at each step that the ball hasn't entered or jumped a wall.
fn roll(from: Vec, putt: Putt) -> Ball {
  var ball = Ball { position: from }
  ball.strike(putt)
  for _ in 0..60 * steps_per_second {
    before = ball.position
    ball.step()
    expect course.tile_at(ball.position) != :wall
    if ball.state is not :rolling { return ball }
    expect real(ball.position.sub(before).length()) < 0.35
  }

  panic("the ball is still rolling after a minute")
}

test "on the flat, a putt goes as far as the textbook says" {
  // It starts at 5.2 and loses 3 a second, so it goes 5.2² / (2 * 3).
  ball = roll(course.tee, Putt { aim: 0, power: 20 })
  expect ball.state == :stopped and ball.position.y == course.tee.y
  expect (real(ball.position.x.sub(course.tee.x)) - 4.507).abs() < 0.03
}

test "a soft putt rolls back off the hump, and a firm one gets over it" {
  expect real(roll(course.tee, Putt { aim: 0, power: 35 }).position.x) < 9.0
  expect real(roll(course.tee, Putt { aim: 0, power: 45 }).position.x) > 15.0
}

test "a wall sends the ball back with three quarters of its speed" {
  // It has 4.507 - 2.5 left to go at the wall, and keeps 9/16 of that.
  ball = roll(course.tee, Putt { aim: 180, power: 20 })
  expect (real(ball.position.x) - 2.129).abs() < 0.05
}

test "a gentle putt drops, and a hard one skips the cup" {
  near_cup = course.middle_of(3, 8)
  expect roll(near_cup, Putt { aim: 90, power: 15 }) == Ball { position: course.cup, state: :holed }

  var ball = Ball { position: near_cup }
  ball.strike(Putt { aim: 90, power: 60 })
  for _ in 0..steps_per_second / 4 { ball.step() }
  expect ball.state == :rolling and ball.position.y < course.cup.y.sub(fixed.one)
}

type Putts = List<Putt> where it.size <= 18

test "every putt of a round stays inside the walls, and ends on grass" (putts: Putts) {
  var lie = course.tee
  for putt in putts {
    ball = roll(lie, putt)
    expect course.tile_at(ball.position) == :grass
    if ball.state is :holed { break }
    lie = ball.position
  }
}
