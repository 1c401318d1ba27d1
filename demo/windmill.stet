// The windmill lies flat, so its four sails sweep the gateway like a revolving door.
import fixed { Fixed }
import ./course
import ./plane { Degrees, Vec, magnitude, nearest }

pub const hub: Vec = course.middle_of(16, 5)
pub const sail_length: Fixed = fixed.from_ratio(11, 4, nearest)

// The ball touches a sail when its center is this near to the sail's center line. It's more than
// the two can close in one step, so the ball can't jump a sail.
const contact: Fixed = fixed.from_ratio(1, 2, nearest)
const reach: Fixed = sail_length.add(contact)

// This stops short of `reach`, where a tip would only graze a ball and might never shift it.
const swept_radius: Fixed = sail_length.add(fixed.from_ratio(1, 4, nearest))

// Where a sail touches the ball.
pub data Touch {
  normal: Vec,  // from the sail to the ball, with a length of 1
  lever: Vec,   // from the hub to that point of the sail
}

// The direction of sail 0, 1, 2 or 3, when the first is at this angle.
pub fn sail(angle: Degrees, number: Size) -> Vec { plane.direction((angle + 90 * number) % 360) }

// Whether a ball that lay here would be knocked on by a sail.
pub fn sweeps(point: Vec) -> Bool { point.sub(hub).length() < swept_radius }

// Near the hub, the ball can touch two sails at once.
pub fn each_touch(angle: Degrees, point: Vec, visit: fn(Touch)) {
  offset = point.sub(hub)
  if offset.x.abs() >= reach or offset.y.abs() >= reach { return }

  for number in 0..4 {
    along = sail(angle, number)
    lever = along.mul(min(max(offset.dot(along), fixed.zero), sail_length))
    gap = offset.sub(lever)
    distance = gap.length()
    if distance < contact { visit(Touch { normal: gap.div(distance), lever }) }
  }
}

// A rough test on raw values, for a vector's lanes. If it's false, `each_touch` finds nothing. It
// wraps for a point that's far off the course.
pub inline fn is_in_reach(x: i32, y: i32) -> Bool {
  max(magnitude(x -% hub.x.raw), magnitude(y -% hub.y.raw)) < reach.raw
}

// A closer test of the same kind, where the first sail points `along`.
pub inline fn may_touch(along: Vec, x: i32, y: i32) -> Bool {
  // Dropping these bits keeps the products within 32, and moves a point by less than the margin.
  margin = 2048
  (dx, dy) = ((x -% hub.x.raw) >> 10, (y -% hub.y.raw) >> 10)
  (ax, ay) = (along.x.raw >> 4, along.y.raw >> 4)
  out = magnitude(dx *% ax +% dy *% ay) >> 2
  aside = magnitude(dx *% ay -% dy *% ax) >> 2
  (min(out, aside) < contact.raw + margin) & (max(out, aside) < reach.raw + margin)
}
