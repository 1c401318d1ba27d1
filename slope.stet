// The angle of a slope from 0 to 45 degrees, found without floats.
//
// An estimate nearly always shows which two half steps the angle lies between, and that's all that
// any rounding needs. If it's too close to one of them to tell, the slope is compared with that
// half step's own sine and cosine.
import ./circle { HalfSteps }

// The size of a raw value.
pub type Side = Int where 0 <= it <= 1 << 31

// An even count is exactly on a half step, and an odd one stands for any angle that's strictly
// between its neighbors.
pub type QuarterSteps = Int

// With no rise it's 0, even if there's no run.
pub inline fn angle(rise: Side, run: Side) -> QuarterSteps {
  require rise <= run

  // check/every_angle.stet relies on these, and tries `estimate` and `circle.point_at` themselves.
  claim if rise == 0 { result == 0 } else if rise == run { result == 45 * 4 * 65536 }
  claim if 0 < rise < run { follows(estimate(rise * (1 << 31) / run), rise, run, result) }

  // These are the only exact answers. Games often meet them, and they'd be close calls.
  if rise == 0 { return 0 }
  if rise == run { return 2 * 45 * circle.half_steps_per_degree }

  guess = estimate((rise << ratio_bits) / run)
  2 * guess.nearest + if guess.side != 0 { guess.side } else { side_of(guess.nearest, rise, run) }
}

spec fn follows(guess: Estimate, rise: Int, run: Int, answer: QuarterSteps) -> Bool {
  point = circle.point_at(guess.nearest.floor_mod(360 * 2 * 65536))
  lean = if guess.side != 0 { guess.side } else { point.x * rise - point.y * run }
  answer == 2 * guess.nearest + if lean > 0 { 1 } else if lean < 0 { -1 } else { 0 }
}

pub proof fn size_is_ignored(rise: Side, run: Side, far_rise: Side, far_run: Side, factor: Int) {
  require rise <= run, factor > 0, far_rise == factor * rise, far_run == factor * run

  claim far_rise <= far_run and angle(far_rise, far_run) == angle(rise, run)

  if rise == 0 or rise == run { return }
  prove 0 < far_rise < far_run
  spec ratio = rise * (1 << 31) / run
  prove far_rise * (1 << 31) / far_run == ratio
  spec point = circle.point_at(estimate(ratio).nearest.floor_mod(360 * 2 * 65536))
  lean_keeps_its_sign(point.x, point.y, rise, run, far_rise, far_run, factor)
  prove follows(estimate(ratio), far_rise, far_run, angle(far_rise, far_run))
}

proof fn lean_keeps_its_sign(
  x: Int,
  y: Int,
  rise: Int,
  run: Int,
  far_rise: Int,
  far_run: Int,
  factor: Int,
) {
  require factor > 0, far_rise == factor * rise, far_run == factor * run

  claim (x * far_rise > y * far_run) == (x * rise > y * run)
  claim (x * far_rise < y * far_run) == (x * rise < y * run)
}

// Returns 1 if the slope is steeper than the angle, -1 if it's less steep, and 0 if they're equal.
fn side_of(half_steps: HalfSteps, rise: Side, run: Side) -> Int {
  point = circle.point_at(half_steps.floor_mod(circle.half_steps_per_turn))
  Int(point.x * rise > point.y * run) - Int(point.x * rise < point.y * run)
}

pub const ratio_bits = 31
pub type Ratio = Int where 0 <= it <= 1 << ratio_bits

pub data Estimate {
  nearest: HalfSteps,
  side: Int,  // 1 if the angle is above that, -1 if it's below, and 0 if it's too close to tell
}

// It starts from the nearest slope in the table. The angle between the two is so small that it's
// about equal to its tangent.
pub inline fn estimate(ratio: Ratio) -> Estimate {
  at = (ratio + spacing / 2) / spacing
  across = (ratio - at * spacing) * intervals
  along = (intervals << ratio_bits) + ratio * at
  ticks = angles[at] + across * ticks_per_radian / along

  nearest = (ticks + (1 << (tick_bits - 1))) >> tick_bits
  offset = ticks - (nearest << tick_bits)
  Estimate { nearest, side: Int(offset > tolerance) - Int(offset < -tolerance) }
}

// An estimate is worked in ticks, which are 1/256 of a half step.
const tick_bits = 8
const ticks_per_radian = 1_922_527_338

// How many ticks an estimate can be off: less than 1 for cutting the ratio short, 1 for the
// division, and 1 for the table and the tangent together.
const tolerance = 3

const intervals = 512
const spacing = (1 << ratio_bits) / intervals

// The angles of the slopes 0, 1/512, 2/512 and so on, in ticks. They're worked out when the program
// is built.
const angles: [i32; intervals + 1] = work_out_angles() else panic("45 degrees fits in an i32")

fn work_out_angles() -> [i32; intervals + 1]? {
  var by_slope = [i32(0); intervals + 1], radians: i128 = 0
  for at in 1..=intervals {
    // This adds the angle from the slope before, to 50 places, by two terms of its series.
    tangent = i128((intervals << 50) / (intervals * intervals + at * (at - 1)))
    radians += tangent - ((tangent * tangent * tangent) >> 100) / 3
    by_slope[at] = try i32.of(try radians.mul_div(ticks_per_radian, 1 << 50, :half_even))
  }

  by_slope
}
