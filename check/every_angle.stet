// Checks that no input at all gets a wrong sine, cosine or vector.
//
// The claims in fixed.stet say that each is a length times a coordinate of `circle.point_at`,
// rounded once. That can only differ from the truth if the coordinate's error carries the product
// past a half step. So for each angle, this finds the length that comes closest to one, and checks
// that even the longest length's error is smaller than that miss.
import big { Integer }
import parallel
import /circle
import /fixed { Fixed }
import ./closest
import ./truth

// True values are kept to this many places here, and are less than 1 off in the last.
const places = 124
const one: i128 = 1 << places

// In half steps.
const degree = 131_072
const right_angle = 90 * degree

// The largest size of a raw value.
const longest = 1 << 31

data Point { x: i128, y: i128 }
data Mistake { half_steps: Int, problem: Text }

const part_size = 4096

fn main() -> u8 {
  margins = parallel.filled_by(45 * degree / part_size, part => check_part(part)) catch e {
    Console.print("At {e.half_steps} half steps, {e.problem}.")
    return 1
  }

  Console.print("Every answer is exact, and would be with {margins.min() else 0} times the error.")
  0
}

// Returns the least margin, which is how many times an error fits in the closest miss.
fn check_part(part: Int) -> i128 {
  first = part * part_size
  half_step = truth.point_at(1)
  var model = truth.point_at(first), margin = i128.max_value()
  for half_steps in first..=first + part_size {
    point = Point { x: shortened(model.x), y: shortened(model.y) }
    if half_steps % 2 == 0 { margin = min(margin, check_vectors(half_steps, point)) }
    model = model.turned_by(half_step)
  }

  margin
}

fn shortened(coordinate: Integer) -> i128 {
  truth.to_places(coordinate, places).to_i128() else panic("a coordinate is at most 1")
}

// An angle up to 45 degrees has eight mirror images, and these cover every angle of a turn.
fn check_vectors(angle: Int, point: Point) -> i128 {
  // By Niven's theorem, no other cosine or sine here is a fraction.
  cosine = check_size(point.x, is_exact: angle == 0, angle_from_axis: angle)
  sine = check_size(point.y, angle == 0 or angle == 30 * degree, right_angle - angle)
  min(cosine, sine)
}

// Checks the eight coordinates that are this angle from their own axis, and so have this size.
fn check_size(size: i128, is_exact: Bool, angle_from_axis: Int) -> i128 {
  var error: i128 = 0
  for quarters in 0..4 {
    for angle in [
      quarters * right_angle - angle_from_axis,
      quarters * right_angle + angle_from_axis,
    ] {
      point = package_point(angle)
      error = max(error, ([point.x, point.y, -point.x, -point.y][quarters] - size).abs())
    }
  }

  if is_exact {
    if error != 0 {
      fail Mistake { half_steps: angle_from_axis, problem: "a cosine isn't exact" }
    }

    return i128.max_value()
  }

  hardest = closest.approach(2 * size, one, longest)
  margin = hardest.miss.abs() / (2 * longest * (error + 1))
  if margin < 1 {
    fail Mistake { half_steps: angle_from_axis, problem: "a cosine is too rough" }
  }

  // The claims make this needless, but it tries the built code on its hardest input.
  quarter_steps = 2 * hardest.whole + hardest.miss.sign()
  for mode in Round.all {
    (x, _) = fixed.vector(of_raw(-hardest.count), of_raw(angle_from_axis / 2), mode)
    if x != rounded(-quarter_steps, mode) {
      fail Mistake { half_steps: angle_from_axis, problem: "the length {-hardest.count} is wrong" }
    }
  }

  margin
}

fn package_point(half_steps: Int) -> Point {
  point = circle.point_at(half_steps.floor_mod(4 * right_angle))
  Point { x: point.x << (places - 94), y: point.y << (places - 94) }
}

fn rounded(quarter_steps: i128, mode: Round) -> Fixed {
  of_raw(quarter_steps.div_round(4, mode) else never)
}

fn of_raw(raw: i128) -> Fixed { Fixed { raw: i32(raw) } }
