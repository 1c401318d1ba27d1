import server/scenarios { run_command }
import ./plane
import ./windmill

test "with no putts, it draws the ball on the tee" with scenarios {
  scenarios.run(main, autostart: false, () => {
    lines = run_command("").stdout.lines().map(line => Text(line))
    expect lines.size == 17 and lines.all(line => line.char_count() == 72)
    expect lines[5].contains("------@-----") and lines[6].starts_with("██     O ")
    expect lines[13].starts_with("██     ● ")
  })
}

test "each putt starts where the last one stopped" with scenarios {
  scenarios.run(main, autostart: false, () => {
    played = run_command("0,60 100,40")
    expect played.exit_code == 0
    expect played.stdout.ends_with("""
      Putt 1 (0,60,0) stops at (23.384368896484375, 13.5) after 757 steps.
      Putt 2 (100,40,0) stops at (21.223358154296875, 12.1528472900390625) after 396 steps.

      """)
  })
}

test "a hole in one ends the round" with scenarios {
  scenarios.run(main, autostart: false, () => {
    expect run_command("351,68 0,50 --survey").stdout.ends_with("""
      Putt 1 (351,68,0) drops into the cup after 1140 steps.
      Putt 2 (0,50,0) isn't needed.

      """)
  })
}

test "watching shows a frame every four steps, and ends the same way" with scenarios {
  scenarios.run(main, autostart: false, () => {
    watched = run_command("--watch 0,5").stdout
    expect watched.count("\u{1b}[17F") == 56 / 4
    expect watched.ends_with(run_command("0,5").stdout)
  })
}

test "a bad putt is refused before any is played" with scenarios {
  putt = each("360,50", "0,0", "0,101", "0,50,360", "-1,50", "0", "0,50,", "0,50,0,0", "a,b")
  scenarios.run(main, autostart: false, () => {
    refused = run_command("0,50 {putt}")
    expect refused.exit_code == 2 and refused.stdout == ""
  })
}

test "a putt reads back as it's written" (putt: Putt) { expect Putt.read("{putt}") == putt }

// In the rigged game, the minute calls off the first of these putts, and a sail the second.
const late: Putt = Putt { aim: 45, power: 50, sails: 15 }
const blocked: Putt = Putt { aim: 135, power: 50, sails: 30 }

// This only sets the ball rolling. It's the real `Ball.step` that calls the putt off.
fn rigged_strike(edit ball: Ball, putt: Putt) {
  ball.strike(putt)
  if putt == late {
    ball = Ball.in_motion(ball.position, ball.velocity, ball.sails, steps: 7680 - 100)
  } else if putt == blocked {
    ball = Ball.in_motion(windmill.hub, plane.still, ball.sails, steps: 41)
  }
}

fn with_rigged_game(scene: fn()) {
  scenarios.run(() => run(rigged_strike), autostart: false, scene)
}

test "a putt that's called off says so, and the round goes on" with scenarios {
  (stuck, steps) = each((late, 7680), (blocked, 42))
  with_rigged_game(() => {
    played = run_command("{stuck} 351,68 0,50")
    expect played.exit_code == 0
    expect played.stdout.ends_with("""
      Putt 1 ({stuck}) gets stuck, and goes back to the tee after {steps} steps.
      Putt 2 (351,68,0) drops into the cup after 1140 steps.
      Putt 3 (0,50,0) isn't needed.

      """)
  })
}
