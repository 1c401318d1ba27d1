// Crazy golf on an imaginary console that has no floating point.
import cli
import tasks
import ./ball { Ball, Putt }
import ./course
import ./proofs/promised
import ./screen { Trail }
import ./survey/survey

// Plays your putts from the tee, and draws the last one. Get the ball from T to O.
data Golf {
  // each is AIM,POWER or AIM,POWER,SAILS. AIM is 0 to 359 degrees, with 0 to the right and 90 up.
  // POWER is 1 to 100. SAILS is the windmill's angle as you strike, 0 to 359
  putts: List<Putt>,
  watch: Bool,   // show the ball rolling, in a window of at least 72 columns by 18 rows
  survey: Bool,  // then try every aim and power from where the ball lies, and give a hint
}

Golf is cli.Cli { putts as "PUTT" }

const steps_per_frame = 4
const frame_time = 1s * steps_per_frame / ball.steps_per_second

fn main() -> u8 { run(Ball.strike) }

// No known putt gets stuck, so the tests pass a `strike` of their own that arranges it.
fn run(strike: fn(edit Ball, Putt)) -> u8 {
  golf = cli.read<Golf>("golf") catch e { return cli.report(e) }
  lie = play(golf.putts, golf.watch, strike) else return 1
  if golf.survey and lie.state is :stopped { Console.print("{survey.of(lie, spacing: 1)}") }
  0
}

// Returns the ball after the last putt, or none if the game was interrupted.
fn play(putts: [Putt], is_watched: Bool, strike: fn(edit Ball, Putt)) -> Ball? {
  claim if result is some(last) { is_same_lie(last, lie_after(putts)) } else { is_watched }

  var ball = Ball.on_tee(), trail = Trail(), card = List<Text>(), rewind = ""
  for index, putt in putts {
    invariant is_same_lie(ball, lie_after(putts[..index]))

    if ball.state is :holed {
      card.push("Putt {index + 1} ({putt}) isn't needed.")
      continue
    }

    lie = ball
    strike(edit ball, putt)
    trail = Trail()
    while ball.state is :rolling {
      invariant ball.steps <= promised.most_steps and ball == lie.struck(putt).after(ball.steps)

      ball.step()
      trail.mark(ball.position)
      if is_watched and ball.steps % steps_per_frame == 0 {
        Console.print(rewind + screen.draw(ball, trail))

        // This moves the cursor back up, so that the next picture covers this one.
        rewind = "\u{1b}[{course.height}F"
        if tasks.sleep(frame_time) is not :woke { return none }
      }
    }

    proof an_ended_putt_stays(lie.struck(putt), ball.steps, promised.most_steps)
    card.push("Putt {index + 1} ({putt}) {outcome(ball, lie)}.")
    if ball.state is :stuck { ball.put_back(lie) }
  }

  Console.print(rewind + screen.draw(ball, trail))
  for line in card { Console.print(line) }
  ball
}

fn outcome(ball: Ball, lie: Ball) -> Text {
  when = "after {ball.steps} steps"
  if ball.state is :holed { return "drops into the cup {when}" }
  if ball.state is :stuck { return "gets stuck {when}, and goes back to {spot_of(lie)}" }
  "stops at {spot_of(ball)} {when}"
}

fn spot_of(ball: Ball) -> Text { "({ball.position.x}, {ball.position.y})" }

// The ball after a round in which each stuck putt is simply left out.
spec fn lie_after(putts: [Putt]) -> Ball {
  putt = putts.last() else return Ball.on_tee()
  lie = lie_after(putts[..putts.size - 1])
  if lie.state is :holed { return lie }
  end = lie.struck(putt).after(promised.most_steps)
  if end.state is :stuck { lie } else { end }
}

// The sails and the count of steps may differ, since each strike sets those afresh.
spec fn is_same_lie(a: Ball, b: Ball) -> Bool {
  a.state is :stopped | :holed and a.state == b.state and a.position == b.position
}

proof fn an_ended_putt_stays(start: Ball, count: Int, later: Int) {
  require 0 <= count <= later, start.after(count).state != :rolling

  claim start.after(later) == start.after(count)

  if later > count { an_ended_putt_stays(start, count, later - 1) }
}
