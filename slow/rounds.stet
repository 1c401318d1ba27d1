// Plays millions of random putts, and checks that none gets stuck or is held to the top speed.
// Those rules keep any ball in order, but no proof says that a player never meets them.
import parallel
import random
import /demo/ball { Ball, Putt }

const rounds = 2_000_000
const putts_per_round = 12

fn main() -> u8 {
  troubles = parallel.filled_by(rounds, seed => trouble_in_round(seed)).filter_map(putts => putts)
  for putts in troubles.first_items(10) { Console.print("{putts}") }
  Console.print("{troubles.size} of {rounds} rounds had a putt that was stuck or held back")
  u8(not troubles.is_empty())
}

// Returns the putts from the tee to the first one that met either rule.
fn trouble_in_round(seed: Int) -> List<Putt>? {
  var rng = random.new(seed), played = Ball.on_tee(), putts = List<Putt>()
  while played.state is :stopped and putts.size < putts_per_round {
    // Hard putts are the likelier to meet one.
    power = 1 + max(rng.below(100), rng.below(100))
    putt = Putt { aim: rng.below(360), power, sails: rng.below(360) }
    putts.push(putt)
    played.strike(putt)
    while played.state is :rolling {
      played.step()
      fastest = max(played.velocity.x.abs(), played.velocity.y.abs())
      if played.state is :stuck or fastest == ball.top_speed { return putts }
    }
  }

  none
}
