// Crazy golf on an imaginary console that has no floating point.
import cli
import tasks
import ./ball { Ball, Putt }
import ./course
import ./screen { Trail }
import ./survey

// Plays your putts from the tee, and draws the last one. Get the ball from T to O.
data Golf {
  // each is AIM,POWER or AIM,POWER,SAILS. AIM is 0 to 359 degrees, with 0 to the right and 90 up.
  // POWER is 1 to 100. SAILS is the windmill's angle as you strike, 0 to 359
  putts: List<Putt>,
  watch: Bool,   // show the ball rolling
  survey: Bool,  // then try every aim and power from where the ball lies, and give a hint
}

Golf is cli.Cli { putts as "PUTT" }

const steps_per_frame = 4
const frame_time = 1s * steps_per_frame / ball.steps_per_second

fn main() -> u8 { run(Ball.strike) }

// No known putt gets stuck, so the tests pass a `strike` of their own that arranges it.
fn run(strike: fn(edit Ball, Putt)) -> u8 {
  golf = cli.read<Golf>("golf") catch e { return cli.report(e) }
  lie = play(golf.putts, golf.watch, strike) else return 1
  if golf.survey and lie.state is :stopped { Console.print("{survey.of(lie, spacing: 1)}") }
  0
}

// Returns the ball after the last putt, or none if the game was interrupted.
fn play(putts: [Putt], is_watched: Bool, strike: fn(edit Ball, Putt)) -> Ball? {
  var ball = Ball.on_tee(), trail = Trail(), card = List<Text>(), rewind = ""
  for index, putt in putts {
    if ball.state is :holed {
      card.push("Putt {index + 1} ({putt}) isn't needed.")
      continue
    }

    lie = ball
    strike(edit ball, putt)
    trail = Trail()
    while ball.state is :rolling {
      ball.step()
      trail.mark(ball.position)
      if is_watched and ball.steps % steps_per_frame == 0 {
        Console.print(rewind + screen.draw(ball, trail))

        // This moves the cursor back up, so that the next picture covers this one.
        rewind = "\u{1b}[{course.height}F"
        if tasks.sleep(frame_time) is not :woke { return none }
      }
    }

    card.push("Putt {index + 1} ({putt}) {outcome(ball, lie)}.")
    if ball.state is :stuck { ball.put_back(lie) }
  }

  Console.print(rewind + screen.draw(ball, trail))
  for line in card { Console.print(line) }
  ball
}

fn outcome(ball: Ball, lie: Ball) -> Text {
  when = "after {ball.steps} steps"
  if ball.state is :holed { return "drops into the cup {when}" }
  if ball.state is :stuck { return "gets stuck {when}, and goes back to {spot_of(lie)}" }
  "stops at {spot_of(ball)} {when}"
}

fn spot_of(ball: Ball) -> Text { "({ball.position.x}, {ball.position.y})" }
