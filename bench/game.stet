// A game to time the package on, written as any caller would write it. Balls of very different
// sizes orbit a well, and it prints a checksum of where they went.
import cli
import fixed { Fixed }
import random

// Moves many balls, to time the arithmetic.
data Game {
  balls: Size = 5000,
  frames: Size = 6000,
  mixed: Bool,  // pick a rounding mode for each ball, and not one for each frame
}

Game is cli.Cli

data Ball { x: Fixed, y: Fixed, vx: Fixed, vy: Fixed, weight: Fixed, rounding: Round }

const frame_time: Fixed = fixed.from_ratio(1, 60, :half_even)
const drag: Fixed = fixed.from_ratio(9999, 10_000, :half_even)

fn main() -> u8 {
  game = cli.read<Game>("game") catch e { return cli.report(e) }
  var rng = random.new(1), checksum = 0
  var balls = List.filled_by(game.balls, _ => new_ball(edit rng))
  for _ in 0..game.frames {
    well_x = any_number(edit rng, 4096)
    well_y = any_number(edit rng, 4096)
    rounding = any_rounding(edit rng)
    for edit ball in balls {
      cell = ball.move(well_x, well_y, if game.mixed { ball.rounding } else { rounding })
      checksum = checksum *% 31 +% cell +% Int(ball.vy.raw)
    }
  }

  Console.print("{checksum}")
  0
}

// Returns the column that the ball is drawn in.
fn Ball.move(edit self, well_x: Fixed, well_y: Fixed, rounding: Round) -> Int {
  dx = well_x.sub(@x)
  dy = well_y.sub(@y)
  distance = fixed.hypot(dx, dy, :half_even)

  // This product saturates for a heavy ball that's far out.
  pull = distance.mul(@weight, :half_even).sqrt(rounding).mul(frame_time, :half_even)
  @vx = @vx.mul(drag, :half_even).add(dx.div(distance, :half_even).mul(pull, :half_even))
  @vy = @vy.mul(drag, rounding).add(dy.div(distance, rounding).mul(pull, :half_even))
  @x = @x.add(@vx.mul(frame_time, :half_even))
  @y = @y.add(@vy.mul(frame_time, :half_even))
  @x.to_int(rounding)
}

fn new_ball(edit rng: random.Rng) -> Ball {
  size = 64 << rng.below(21)  // from about 0.001 to 1,000
  Ball {
    x: any_number(edit rng, size),
    y: any_number(edit rng, size),
    vx: any_number(edit rng, size / 8),
    vy: any_number(edit rng, size / 8),
    weight: any_number(edit rng, 64 << rng.below(20)).abs(),
    rounding: any_rounding(edit rng),
  }
}

fn any_number(edit rng: random.Rng, size: Int) -> Fixed {
  Fixed { raw: i32(rng.below(2 * size) - size) }
}

fn any_rounding(edit rng: random.Rng) -> Round { Round.all[rng.below(Round.all.size)] }
