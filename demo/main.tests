import server/scenarios { run_command }
import ./plane
import ./windmill

test "with no putts, it draws the ball on the tee" with scenarios {
  scenarios.run(main, autostart: false, () => {
    lines = run_command("").stdout.lines().map(line => Text(line))
    expect lines.size == 17 and lines.all(line => line.char_count() == 72)
    expect lines[5].contains("------@-----") and lines[6].starts_with("██     O ")
    expect lines[13].starts_with("██     ● ")
  })
}

test "each putt starts where the last one stopped" with scenarios {
  scenarios.run(main, autostart: false, () => {
    played = run_command("0,60 100,40")
    expect played.exit_code == 0
    expect played.stdout.ends_with("""
      Putt 1 (0,60,0) stops at (23.384368896484375, 13.5) after 757 steps.
      Putt 2 (100,40,0) stops at (21.223358154296875, 12.1528472900390625) after 396 steps.

      """)
  })
}

test "a hole in one ends the round" with scenarios {
  scenarios.run(main, autostart: false, () => {
    expect run_command("351,68 0,50 --survey").stdout.ends_with("""
      Putt 1 (351,68,0) drops into the cup after 1140 steps.
      Putt 2 (0,50,0) isn't needed.

      """)
  })
}

test "watching shows a frame every four steps, and ends the same way" with scenarios {
  scenarios.run(main, autostart: false, () => {
    watched = run_command("--watch 0,5").stdout
    expect watched.count("\u{1b}[17F") == 56 / 4
    expect watched.ends_with(run_command("0,5").stdout)
  })
}

fn help_for_watch() -> Text {
  help = run_command("--help").stdout
  Text(help.lines().first_where(line => line.contains("--watch")) else panic("it has --watch"))
}

test "the help gives the size of window that watching needs" with scenarios {
  scenarios.run(main, autostart: false, () => {
    expect help_for_watch().contains("72 columns by 18 rows")
  })
}

test "each watched frame just fits the window that the help gives" (putt: Putt) with scenarios {
  scenarios.run(main, autostart: false, () => {
    help = help_for_watch()

    // The first putt makes sure of some frames. What follows the last rewind is never drawn over.
    watched = run_command("--watch 0,5 {putt}").stdout
    frames = watched.split_text("\u{1b}[{course.height}F").list()
    expect frames.size > 1
    for frame in frames[..frames.size - 1] {
      lines = frame.lines()
      columns = lines.map(line => line.char_count()).max() else panic("a frame has lines")
      rows = lines.size + 1  // The cursor rests on the row below the picture.
      expect help.contains(" {columns} columns by {rows} rows")
    }
  })
}

test "a bad putt is refused before any is played" with scenarios {
  putt = each("360,50", "0,0", "0,101", "0,50,360", "-1,50", "0", "0,50,", "0,50,0,0", "a,b")
  scenarios.run(main, autostart: false, () => {
    refused = run_command("0,50 {putt}")
    expect refused.exit_code == 2 and refused.stdout == ""
  })
}

test "an unknown option is refused before any putt is played" with scenarios {
  scenarios.run(main, autostart: false, () => {
    refused = run_command("0,1 --nope")
    expect refused.exit_code == 2 and refused.stdout == "" and refused.stderr.contains("--nope")
  })
}

test "a putt's numbers may have leading zeros" with scenarios {
  scenarios.run(main, autostart: false, () => {
    printed = run_command("007,050").stdout
    expect printed == run_command("7,50,0").stdout
    expect printed.ends_with(
      "\nPutt 1 (7,50,0) stops at (29.8112335205078125, 11.60302734375) after 550 steps.\n"
    )
  })
}

test "a putt reads back as it's written" (putt: Putt) { expect Putt.read("{putt}") == putt }

// In the rigged game, the minute calls off the first two of these putts, and a sail the third.
const late: Putt = Putt { aim: 45, power: 50, sails: 15 }
const also_late: Putt = Putt { aim: 180, power: 50 }
const blocked: Putt = Putt { aim: 135, power: 50, sails: 30 }

// What's left of a late putt's minute as it's struck.
const late_steps = 120

// This only sets the ball rolling. It's the real `Ball.step` that calls the putt off.
fn rigged_strike(edit ball: Ball, putt: Putt) {
  ball.strike(putt)
  if putt == late or putt == also_late {
    steps = promised.most_steps - late_steps
    ball = Ball.in_motion(ball.position, ball.velocity, ball.sails, steps)
  } else if putt == blocked {
    ball = Ball.in_motion(windmill.hub, plane.still, ball.sails, steps: 41)
  }
}

fn with_rigged_game(scene: fn()) {
  scenarios.run(() => run(rigged_strike), autostart: false, scene)
}

test "a first putt that's stuck goes back to the tee, and the round goes on" with scenarios {
  (stuck, steps) = each((late, promised.most_steps), (blocked, 42))
  with_rigged_game(() => {
    played = run_command("{stuck} 351,68 0,50")
    expect played.exit_code == 0
    expect played.stdout.ends_with("""
      Putt 1 ({stuck}) gets stuck after {steps} steps, and goes back to (3.5, 13.5).
      Putt 2 (351,68,0) drops into the cup after 1140 steps.
      Putt 3 (0,50,0) isn't needed.

      """)
  })
}

test "the putt after a stuck one is struck from the same spot" with scenarios {
  (stuck, steps) = each((late, promised.most_steps), (blocked, 42))
  watch = each("", "--watch")
  with_rigged_game(() => {
    expect run_command("0,60 {stuck} 30,45 {watch}").stdout.ends_with("""
      Putt 1 (0,60,0) stops at (23.384368896484375, 13.5) after 757 steps.
      Putt 2 ({stuck}) gets stuck after {steps} steps, and goes back to (23.384368896484375, 13.5).
      Putt 3 (30,45,0) stops at (23.74749755859375, 2.803497314453125) after 554 steps.

      """)
  })
}

test "the picture has the last stuck putt's trail and sails, and the ball put back" with scenarios {
  (stuck, steps, sails) = each((late, promised.most_steps, 15 + late_steps), (blocked, 42, 31))
  var lie = Ball.on_tee()
  lie.strike(Putt { aim: 0, power: 60 })
  lie.roll_out()

  var rolled = copy lie, trail = Trail()
  rigged_strike(edit rolled, stuck)
  while rolled.state is :rolling {
    rolled.step()
    trail.mark(rolled.position)
  }

  picture = screen.draw(Ball.in_motion(lie.position, plane.still, sails), trail)
  with_rigged_game(() => {
    printed = run_command("0,60 {also_late} {stuck}").stdout
    expect printed == """
      {picture}
      Putt 1 (0,60,0) stops at (23.384368896484375, 13.5) after 757 steps.
      Putt 2 (180,50,0) gets stuck after 7680 steps, and goes back to (23.384368896484375, 13.5).
      Putt 3 ({stuck}) gets stuck after {steps} steps, and goes back to (23.384368896484375, 13.5).

      """
    expect printed.char_list().find('●') == run_command("0,60").stdout.char_list().find('●')
  })
}

test "the survey after a stuck putt starts from the same spot" with scenarios {
  set_time_limit(120s)
  stuck = each(late, blocked)
  with_rigged_game(() => {
    expect run_command("0,60 {stuck} --survey").stdout.ends_with("""
      From here, 175 of 36000 putts drop. Try 19,52,0.
      They took 16591787 steps, with the fingerprint dc8508a837490d04.

      """)
  })
}

// What the card says of each putt, without its number.
fn card_of(putts: [Putt]) -> List<Text> {
  printed = run_command(putts.map(putt => "{putt}").join(" ")).stdout
  lines = printed.lines()
  lines[course.height..].map(line => Text(line[line.find_or_end('(')..]))
}

type Putts = List<Putt> where it.size <= 3

test "a stuck putt changes no other line of the card" (first: Putts, rest: Putts) with scenarios {
  with_rigged_game(() => {
    expected = card_of(first + rest)
    for stuck in [late, blocked] {
      var card = card_of(first + [stuck] + rest)
      card.remove(first.size)
      expect card == expected
    }
  })
}
