// The plain hash of a path, for the tests that pin paths down. It's also the model for
// survey/fingerprint.stet, so it mustn't share anything with that.
import ./ball { Ball }

// Plays the rest of a putt, and adds the ball's position and velocity after each step to the hash.
// Returns how many steps that took.
pub fn roll_and_hash(edit ball: Ball, edit hash: u64) -> Int {
  var steps = 0
  while ball.state is :rolling {
    ball.step()
    steps += 1
    for part in [ball.position.x, ball.position.y, ball.velocity.x, ball.velocity.y] {
      hash = (hash ^ u32.wrap(part.raw)) *% 0x100_0000_01b3
    }
  }

  steps
}
