// The windmill lies flat, so its four sails sweep the gateway like a revolving door.
part proofs/windmill

import fixed { Fixed }
import ./course
import ./plane { Degrees, Vec, nearest }
import /proofs/products
import ./proofs/promised

pub const hub: Vec = course.middle_of(16, 5)
pub const sail_length: Fixed = fixed.from_ratio(11, 4, nearest)

// The ball touches a sail when its center is this near to the sail's center line. It's more than
// the two can close in one step, so the ball can't jump a sail.
internal const contact: Fixed = fixed.from_ratio(1, 2, nearest)
internal const reach: Fixed = sail_length.add(contact)

// This stops short of `reach`, where a tip would only graze a ball and might never shift it.
const swept_radius: Fixed = sail_length.add(fixed.from_ratio(1, 4, nearest))

// Where a sail touches the ball.
pub data Touch {
  normal: Vec,  // from the sail to the ball, with a length of 1
  lever: Vec,   // from the hub to that point of the sail
}

// The direction of sail 0, 1, 2 or 3, when the first is at this angle.
pub fn sail(angle: Degrees, number: Size) -> Vec { plane.direction((angle + 90 * number) % 360) }

// Whether a ball that lay here would be knocked on by a sail.
pub fn sweeps(point: Vec) -> Bool { point.sub(hub).length() < swept_radius }

// Near the hub, the ball can touch two sails at once.
pub fn each_touch(angle: Degrees, point: Vec, visit: fn(Touch)) {
  offset = point.sub(hub)
  if offset.x.abs() >= reach or offset.y.abs() >= reach { return }

  for number in 0..4 {
    lever = nearest_point(sail(angle, number), offset)
    gap = offset.sub(lever)
    distance = gap.length()
    if distance < contact { visit(Touch { normal: gap.div(distance), lever }) }
  }
}

// The point of a sail that's nearest to the ball. Both are measured from the hub.
inline fn nearest_point(along: Vec, offset: Vec) -> Vec {
  along.mul(min(max(offset.dot(along), fixed.zero), sail_length))
}

// Whether `each_touch` finds anything.
pub spec fn touches(angle: Degrees, point: Vec) -> Bool {
  point.is_near(hub, reach.raw - 1)
    and any number in 0..4 { touches_sail(sail(angle, number), point.sub(hub)) }
}

spec fn touches_sail(along: Vec, offset: Vec) -> Bool {
  offset.sub(nearest_point(along, offset)).length() < contact
}

// A step from where the sails are at this angle passes through none of them: if any of it is under
// the sails, both ends are between the same two.
pub spec fn passes_no_sail(angle: Degrees, from: Vec, to: Vec) -> Bool {
  if goes_under_sails(from, to) {
    any number in 0..4 {
      is_after_sail(angle, number, from) and is_after_sail((angle + 1) % 360, number, to)
    }
  } else {
    true
  }
}

spec fn goes_under_sails(from: Vec, to: Vec) -> Bool {
  any point: Vec { point.is_between(from, to) and is_under_sails(point) }
}

spec fn is_under_sails(point: Vec) -> Bool {
  (dx, dy) = (point.x.raw - hub.x.raw, point.y.raw - hub.y.raw)
  dx * dx + dy * dy <= sail_length.raw * sail_length.raw
}

// Whether a point is strictly between the center lines of this sail and the next.
spec fn is_after_sail(angle: Degrees, number: Int, point: Vec) -> Bool {
  require 0 <= number < 4

  ahead_of(sail(angle, number), point) > 0 and ahead_of(sail(angle, (number + 1) % 4), point) < 0
}

// How far a point is counterclockwise of a sail's line, in raw units times 65536.
spec fn ahead_of(along: Vec, point: Vec) -> Int {
  (point.x.raw - hub.x.raw) * along.y.raw - (point.y.raw - hub.y.raw) * along.x.raw
}

// Whether a step would start on a sail's center line, end on one or cross one.
pub inline fn is_crossed(angle: Degrees, from: Vec, to: Vec) -> Bool {
  claim result == not passes_no_sail(angle, from, to)

  if not covers(nearest_to_hub(from, to)) { return false }
  proof sails_are_square(angle)
  proof sails_are_square((angle + 1) % 360)
  before = sides(angle, from)
  before.0 == 0 or before.1 == 0 or before != sides((angle + 1) % 360, to)
}

// The point of a step that's deepest under the sails, if any is.
inline fn nearest_to_hub(from: Vec, to: Vec) -> Vec {
  claim result.is_between(from, to)
  claim is_under_sails(result) == goes_under_sails(from, to)

  point = Vec {
    x: min(max(hub.x, min(from.x, to.x)), max(from.x, to.x)),
    y: min(max(hub.y, min(from.y, to.y)), max(from.y, to.y)),
  }

  prove every other: Vec {
    if other.is_between(from, to) and is_under_sails(other) { is_under_sails(point) }
  } by {
    products.squares_keep_order(
      point.x.raw - hub.x.raw,
      max(other.x.raw - hub.x.raw, hub.x.raw - other.x.raw),
    )
    products.squares_keep_order(
      point.y.raw - hub.y.raw,
      max(other.y.raw - hub.y.raw, hub.y.raw - other.y.raw),
    )
  }

  point
}

inline fn covers(point: Vec) -> Bool {
  claim result == is_under_sails(point)

  (dx, dy, radius) =
    (Int(point.x.raw) - hub.x.raw, Int(point.y.raw) - hub.y.raw, Int(sail_length.raw))
  -radius <= dx <= radius and -radius <= dy <= radius and dx * dx + dy * dy <= radius * radius
}

// Which side of the first two sails' lines a point is on. Nothing is rounded, so 0 is right on one.
fn sides(angle: Degrees, point: Vec) -> (Int, Int) {
  claim result.0 == ahead_of(sail(angle, 0), point).sign()
  claim result.1 == ahead_of(sail(angle, 1), point).sign()

  (dx, dy) = (Int(point.x.raw) - hub.x.raw, Int(point.y.raw) - hub.y.raw)
  (first, second) = (sail(angle, 0), sail(angle, 1))
  ((dx * first.y.raw - dy * first.x.raw).sign(), (dx * second.y.raw - dy * second.x.raw).sign())
}

// A ball at its top speed can't get past a sail without touching it first.
pub proof fn no_sail_is_jumped(angle: Degrees, from: Vec, to: Vec) {
  require to.is_near(from, promised.longest_travel)

  claim touches((angle + 1) % 360, from) or passes_no_sail(angle, from, to)

  spec deepest = nearest_to_hub(from, to)
  if not is_under_sails(deepest) { return }
  (before, after) = (sail(angle, 0), sail((angle + 1) % 360, 0))
  under_is_near(deepest, after)
  close_is_touching((angle + 1) % 360, from)
  plane.a_degree_is_small(angle)
  turn_is_short(before, after, from.sub(hub))
  travel_is_short(after, from.sub(hub), to.sub(hub))
  travel_is_short(after, from.sub(hub), deepest.sub(hub))
  part_way_is_short(after, from.sub(hub), to.sub(hub), deepest.sub(hub))
  same_sides_pass_no_sail(angle, from, to)
}
