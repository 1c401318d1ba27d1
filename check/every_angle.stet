// Checks that no input at all gets a wrong sine, cosine, vector or angle.
//
// The claims in angles.stet say that a sine, a cosine or a part is a length times a coordinate of
// `circle.point_at`, rounded once. That can only differ from the truth if the coordinate's error
// carries the product past a half step. So for each angle, this finds the length that comes closest
// to one, and checks that even the longest length's error is smaller than that miss.
//
// The claims also say that a vector's angle comes from `slope.estimate`, or in a close call from a
// comparison with a half step's point. So this tries every estimate, and for each half step it
// checks the point's error against the vector that comes closest to lying on it.
import big { Integer }
import parallel
import /circle { HalfSteps }
import /fixed { Fixed }
import /slope
import ./closest
import ./truth

// True values are kept to this many places here, and are less than 1 off in the last.
const places = 124
const one: i128 = 1 << places

// These repeat the package's numbers, so that a slip in one of those shows.
const half_steps_per_degree = 131_072
const half_steps_per_right_angle = 90 * half_steps_per_degree

// The largest size of a raw value.
const longest = 1 << 31

data Point { x: i128, y: i128 }
data Mistake { half_steps: Int, problem: Text }

const part_size = 4096

fn main() -> u8 {
  margins = parallel.filled_by(
    45 * half_steps_per_degree / part_size,
    part => check_part(part),
  ) catch e {
    Console.print("At {e.half_steps} half steps, {e.problem}.")
    return 1
  }

  Console.print("Every answer is exact, and would be with {margins.min() else 0} times the error.")
  0
}

// Returns the least margin, which is how many times an error fits in the closest miss.
fn check_part(part: Int) -> i128 {
  first = part * part_size
  half_step = truth.point_at(1)
  var model = truth.point_at(first), margin = i128.max_value(), ratio_before = 0
  for half_steps in first..=first + part_size {
    point = Point { x: shortened(model.x), y: shortened(model.y) }
    if half_steps % 2 == 0 { margin = min(margin, check_vectors(half_steps, point)) }
    margin = min(margin, check_close_calls(half_steps, point))

    // This floor is the true one, since no slope is as close to the angle as the model's error.
    ratio = Int(point.y.mul_div(longest, point.x, :floor) else panic("a slope is at most 1"))
    if half_steps > first { check_estimates(half_steps, ratio_before, ratio) }
    ratio_before = ratio
    model = model.turned_by(half_step)
  }

  margin
}

fn shortened(coordinate: Integer) -> i128 {
  truth.to_places(coordinate, places).to_i128() else panic("a coordinate is at most 1")
}

// An angle up to 45 degrees has eight mirror images, and these cover every angle of a turn.
fn check_vectors(angle: HalfSteps, point: Point) -> i128 {
  // By Niven's theorem, no other cosine or sine here is a fraction.
  cosine = check_size(point.x, is_exact: angle == 0, angle_from_axis: angle)
  sine = check_size(
    point.y,
    angle == 0 or angle == 30 * half_steps_per_degree,
    half_steps_per_right_angle - angle,
  )
  min(cosine, sine)
}

// Checks the eight coordinates that are this angle from their own axis, and so have this size.
fn check_size(size: i128, is_exact: Bool, angle_from_axis: HalfSteps) -> i128 {
  var error: i128 = 0
  for quarters in 0..4 {
    axis: HalfSteps = quarters * half_steps_per_right_angle
    for angle in [axis - angle_from_axis, axis + angle_from_axis] {
      point = package_point(angle)
      error = max(error, ([point.x, point.y, -point.x, -point.y][quarters] - size).abs())
    }
  }

  if is_exact {
    if error != 0 {
      fail Mistake { half_steps: angle_from_axis, problem: "a cosine isn't exact" }
    }

    return i128.max_value()
  }

  hardest = closest.approach(2 * size, one, longest)
  margin = hardest.miss.abs() / (2 * longest * (error + 1))
  if margin < 1 {
    fail Mistake { half_steps: angle_from_axis, problem: "a cosine is too rough" }
  }

  // The claims make this needless, but it tries the built code on its hardest input.
  quarter_steps = 2 * hardest.whole + hardest.miss.sign()
  for mode in Round.all {
    (x, _) = fixed.vector(of_raw(-hardest.count), of_raw(angle_from_axis / 2), mode)
    if x != rounded(-quarter_steps, mode) {
      fail Mistake { half_steps: angle_from_axis, problem: "the length {-hardest.count} is wrong" }
    }
  }

  margin
}

// Checks that every slope is on the same side of the package's point as of the true one.
fn check_close_calls(half_steps: Int, truly: Point) -> i128 {
  point = package_point(half_steps)

  // Only these two angles have a vector that lies on them.
  if half_steps == 0 or half_steps == 45 * half_steps_per_degree {
    if point.x > 0 and point.y == (if half_steps == 0 { 0 } else { point.x }) {
      return i128.max_value()
    }

    fail Mistake { half_steps, problem: "the slope isn't exact" }
  }

  // Its count is the run, and its whole number is the rise.
  hardest = closest.approach(truly.y, truly.x, longest)
  error = (point.x - truly.x).abs() + (point.y - truly.y).abs()
  margin = hardest.miss.abs() / (longest * (error + 2))
  if margin < 1 {
    fail Mistake { half_steps, problem: "the slope is too rough" }
  }

  // Again, this tries the built code. Only a negative raw value can be as long as the longest.
  opposite: HalfSteps = half_steps - 2 * half_steps_per_right_angle
  quarter_steps = 2 * opposite - hardest.miss.sign()
  (x, y) = (of_raw(-hardest.count), of_raw(-hardest.whole))
  for mode in Round.all {
    if fixed.angle_of(x, y, mode) != rounded(quarter_steps, mode) {
      fail Mistake { half_steps, problem: "the angle of ({x}, {y}) is wrong" }
    }
  }

  margin
}

// A ratio stands for all the slopes that are cut short to it. `first` is the ratio of the half step
// before this one, and `last` is that of this one.
fn check_estimates(half_steps: Int, first: Int, last: Int) {
  // These two have slopes on both sides of their half steps, so they have to be close calls.
  var is_right = slope.estimate(first) == slope.Estimate { nearest: half_steps - 1, side: 0 }
    and slope.estimate(last) == slope.Estimate { nearest: half_steps, side: 0 }

  for ratio in first + 1..last {
    guess = slope.estimate(ratio)
    is_from_below = guess.nearest == half_steps - 1 and guess.side is 0 | 1
    is_from_above = guess.nearest == half_steps and guess.side is 0 | -1
    if not (is_from_below or is_from_above) { is_right = false }
  }

  if not is_right {
    fail Mistake { half_steps, problem: "an estimate is too rough" }
  }
}

fn package_point(half_steps: Int) -> Point {
  point = circle.point_at(half_steps.floor_mod(4 * half_steps_per_right_angle))
  Point { x: point.x << (places - 94), y: point.y << (places - 94) }
}

fn rounded(quarter_steps: i128, mode: Round) -> Fixed {
  of_raw(quarter_steps.div_round(4, mode) else never)
}

fn of_raw(raw: i128) -> Fixed { Fixed { raw: i32(raw) } }
