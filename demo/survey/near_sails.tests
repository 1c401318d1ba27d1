import fixed { Fixed }
import random

test "the rough tests never miss a touch" (angle: Degrees, seed: u32) {
  var rng = random.new(seed)
  for _ in 0..50 {
    // This is a point within a few raw units of touching a sail's side or its tip.
    out = Fixed { raw: i32(rng.below(reach.raw)) }
    toward = if out > windmill.sail_length {
      rng.below(360)
    } else {
      (angle + 90 + 180 * rng.below(2)) % 360
    }

    gap = plane.direction(toward).mul(Fixed { raw: contact.raw - i32(rng.below(8)) })
    var offset = sail(angle, 0).mul(min(out, windmill.sail_length)).add(gap)
    for _ in 0..rng.below(4) { offset = offset.turned_left() }

    point = hub.add(offset)
    windmill.each_touch(angle, point, _ => {
      expect is_in_reach(point.x.raw, point.y.raw)
      expect may_touch(sail(angle, 0), point.x.raw, point.y.raw)
    })
  }
}

test "the closer test passes over a ball that's between the sails" {
  between = hub.add(plane.direction(45).mul(fixed.from_int(2)))
  expect is_in_reach(between.x.raw, between.y.raw)
  expect not may_touch(sail(0, 0), between.x.raw, between.y.raw)
}
