import random
import ../paths

// The plain version plays one putt at a time.
fn plain_survey(lie: Ball, spacing: Int) -> Survey {
  require lie.state is :stopped, spacing >= 1

  var survey = Survey {}
  for power in 1..=100 by spacing {
    for aim in 0..360 by spacing { survey.try_putt(lie, Putt { aim, power }) }
  }

  survey
}

fn Survey.try_putt(edit self, lie: Ball, putt: Putt) {
  var ball = lie
  ball.strike(putt)
  @steps += paths.roll_and_hash(edit ball, edit @fingerprint)
  @putts += 1
  if ball.state is :holed {
    @holed += 1
    @hint = @hint else putt
  }
}

// These numbers may only change with the course or the physics. test/demo.sh has the same check of
// the optimized build.
test "the same putts follow the same paths as they always have" {
  survey = of(Ball.on_tee(), spacing: 9)
  expect survey.putts == 480 and survey.steps == 202_170
  expect survey.fingerprint == 0x1a9e194ff9d27320
}

// A survey needs a ball that has stopped, so this isn't a real round. It leaves out a putt that
// drops, as well as one that gets stuck, and plays on.
fn last_stop_of(putts: [Putt]) -> Ball {
  var lie = Ball.on_tee()
  for putt in putts {
    var ball = copy lie
    ball.strike(putt)
    ball.roll_out()
    if ball.state is :stopped { lie = ball }
  }

  lie
}

test "a survey is the plain one, from beside the cup and the windmill, and with any spacing" {
  lie = last_stop_of(
    each(
      [Putt { aim: 351, power: 68, sails: 20 }],
      [Putt { aim: 0, power: 60 }, Putt { aim: 30, power: 45 }],
    )
  )
  spacing = each(23, 99, 100, 359, 360, Int.max_value())
  expect of(lie, spacing) == plain_survey(lie, spacing)
}

type Approach = List<Putt> where it.size <= 4

test "a survey is the plain one, from any lie" (putts: Approach, extra: u8) {
  lie = last_stop_of(putts)
  spacing = 45 + extra % 55
  expect of(lie, spacing) == plain_survey(lie, spacing)
}

const six_volleys: Grid = Grid { spacing: 22 }
const six_volleys_survey: Survey = plain_survey(Ball.on_tee(), six_volleys.spacing)

// In a test, `of` finishes each job before it takes the next. This one has several out at once.
test "the answer is the same in whatever order the jobs finish" (seed: u32) {
  var rng = random.new(seed), running = List<Job>()
  (at_once, batches) = (2 + rng.below(3), 2 + rng.below(3))
  var agenda = Agenda.new(six_volleys.volley_count(), batches)
  loop {
    while running.size < at_once and agenda.next() is some(job) { running.push(job) }
    if running.is_empty() { break }
    agenda.finish(running.swap_remove(rng.below(running.size)).run(Ball.on_tee(), six_volleys))
  }

  expect agenda.survey == six_volleys_survey and agenda.spare.size == batches
}
