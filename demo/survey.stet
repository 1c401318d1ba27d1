// Tries many putts from one spot. It gives the player a hint, and it's also the benchmark and the
// check that two machines agree on every path.
import ./ball { Ball, Putt }

pub data Survey {
  putts: Int = 0,
  steps: Int = 0,
  holed: Int = 0,
  hint: Putt? = none,    // the softest putt that was holed
  fingerprint: u64 = 0,  // a hash of the ball's position and velocity after every step
}

// The aims are `spacing` degrees apart, and the powers that many percent.
pub fn of(lie: Ball, spacing: Int) -> Survey {
  require lie.state is :stopped, spacing >= 1

  var survey = Survey {}
  for power in 1..=100 by spacing {
    for aim in 0..360 by spacing { survey.try_putt(lie, Putt { aim, power }) }
  }

  survey
}

fn Survey.try_putt(edit self, lie: Ball, putt: Putt) {
  var ball = lie
  ball.strike(putt)
  while ball.state is :rolling {
    ball.step()
    @steps += 1
    for part in [ball.position.x, ball.position.y, ball.velocity.x, ball.velocity.y] {
      @fingerprint = (@fingerprint ^ u32.wrap(part.raw)) *% 0x100_0000_01b3
    }
  }

  @putts += 1
  if ball.state is :holed {
    @holed += 1
    @hint = @hint else putt
  }
}

Survey is Shown {
  fn text(self) -> Text {
    hint = if @hint is some(putt) { " Try {putt}." } else { "" }
    """
      From here, {@holed} of {@putts} putts drop.{hint}
      They took {@steps} steps, with the fingerprint {@fingerprint.hex(16)}.
      """
  }
}
