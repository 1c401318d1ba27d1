// Plays a volley, and checks every step of it against a ball that's played alone.
fn expect_plain_paths(edit volley: Volley, lie: Ball, putts: List<Putt>) {
  require lie.state is :stopped, 1 <= putts.size <= lanes
  require putts.all(putt => putt.sails == putts[0].sails)

  volley.play(lie, putts)
  for lane, putt in putts {
    var ball = lie
    ball.strike(putt)
    for frame in volley.groups[lane / group_size].path()[..volley.steps(lane)] {
      expect ball.state == :rolling
      ball.step()
      expect frame.position(lane % group_size) == ball.position
      expect frame.velocity(lane % group_size) == ball.velocity
    }

    expect ball.state == if volley.is_holed[lane] { :holed } else { :stopped }
  }

  for lane in putts.size..lanes { expect volley.steps(lane) == 0 }
}

// Where a ball stops that's let go in the middle of this tile.
fn lie_from(column: Int, row: Int) -> Ball? {
  start = course.middle_of(column, row)
  if course.tile_at(start) is :wall { return none }
  var ball = Ball.in_motion(start, plane.still, 0)
  ball.roll_out()
  if ball.state is :stopped { ball } else { none }
}

fn fan(first_aim: Int, power: ball.Power, sails: Degrees) -> List<Putt> {
  List.filled_by(lanes, lane => Putt { aim: (first_aim + 3 * lane).floor_mod(360), power, sails })
}

test "hard putts into the sails follow the plain paths" {
  lie = lie_from(20, 5) else panic("that's grass")
  var volley = Volley()
  expect_plain_paths(edit volley, lie, fan(each(140, 175), 100, each(0, 25, 50, 75)))
}

test "putts at the cup follow the plain paths, and a volley can be used again" {
  lie = lie_from(3, 8) else panic("that's grass")
  var volley = Volley()
  expect_plain_paths(edit volley, lie, fan(66, 15, 0))
  expect volley.is_holed.any(is_holed => is_holed) and not volley.is_holed[0]
  expect_plain_paths(edit volley, lie, fan(66, 60, 0))
  expect_plain_paths(edit volley, lie, [Putt { aim: 90, power: 1 }])
}

type Putts = List<Putt> where 1 <= it.size <= lanes

test "any putts follow the plain paths" (column: u8, row: u8, putts: Putts) {
  lie = lie_from(column % course.width, row % course.height) else Ball.on_tee()
  var volley = Volley()
  expect_plain_paths(edit volley, lie, putts.map(putt => Putt { ..putt, sails: putts[0].sails }))
}
