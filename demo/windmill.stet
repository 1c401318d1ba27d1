// The windmill lies flat, so its four sails sweep the gateway like a revolving door.
import fixed { Fixed }
import ./course
import ./plane { Degrees, Vec, nearest }

pub const hub: Vec = course.middle_of(16, 5)
pub const sail_length: Fixed = fixed.from_ratio(11, 4, nearest)

// The ball touches a sail when its center is this near to the sail's center line. It's more than
// the two can close in one step, so the ball can't jump a sail.
const contact: Fixed = fixed.from_ratio(1, 2, nearest)
const reach: Fixed = sail_length.add(contact)

// This stops short of `reach`, where a tip would only graze a ball and might never shift it.
const swept_radius: Fixed = sail_length.add(fixed.from_ratio(1, 4, nearest))

// Where a sail touches the ball.
pub data Touch {
  normal: Vec,  // from the sail to the ball, with a length of 1
  lever: Vec,   // from the hub to that point of the sail
}

// The direction of sail 0, 1, 2 or 3, when the first is at this angle.
pub fn sail(angle: Degrees, number: Size) -> Vec { plane.direction((angle + 90 * number) % 360) }

// Whether a ball that lay here would be knocked on by a sail.
pub fn sweeps(point: Vec) -> Bool { point.sub(hub).length() < swept_radius }

// Near the hub, the ball can touch two sails at once.
pub fn each_touch(angle: Degrees, point: Vec, visit: fn(Touch)) {
  offset = point.sub(hub)
  if offset.x.abs() >= reach or offset.y.abs() >= reach { return }

  for number in 0..4 {
    along = sail(angle, number)
    lever = along.mul(min(max(offset.dot(along), fixed.zero), sail_length))
    gap = offset.sub(lever)
    distance = gap.length()
    if distance < contact { visit(Touch { normal: gap.div(distance), lever }) }
  }
}
