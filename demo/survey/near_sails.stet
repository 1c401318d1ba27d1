// Rough tests on raw values, for a vector's lanes. If either is false, `windmill.each_touch` finds
// nothing.
import ./coasting { magnitude }
import ../plane { Degrees, Vec }
import /proofs/products
import ../windmill { contact, hub, is_beside, is_within, reach, sail }

// The first test, of whether a point is near the windmill at all. It wraps for one that's far off
// the course.
pub inline fn is_in_reach(x: i32, y: i32) -> Bool {
  max(magnitude(x -% hub.x.raw), magnitude(y -% hub.y.raw)) < reach.raw
}

// A closer test, where the first sail points `along`.
pub inline fn may_touch(along: Vec, x: i32, y: i32) -> Bool {
  // Dropping these bits keeps the products within 32, and moves a point by less than the margin.
  margin = 2048
  (dx, dy) = ((x -% hub.x.raw) >> 10, (y -% hub.y.raw) >> 10)
  (ax, ay) = (along.x.raw >> 4, along.y.raw >> 4)
  out = magnitude(dx *% ax +% dy *% ay) >> 2
  aside = magnitude(dx *% ay -% dy *% ax) >> 2
  (min(out, aside) < contact.raw + margin) & (max(out, aside) < reach.raw + margin)
}

pub proof fn rough_tests_miss_nothing(angle: Degrees, point: Vec) {
  require windmill.touches(angle, point)

  claim is_in_reach(point.x.raw, point.y.raw)
    and may_touch(sail(angle, 0), point.x.raw, point.y.raw)

  windmill.sails_are_square(angle)

  // The touch may be on any of the four sails.
  windmill.touch_is_beside(sail(angle, 0), point.sub(hub))
  windmill.touch_is_beside(sail(angle, 1), point.sub(hub))
  windmill.touch_is_beside(sail(angle, 2), point.sub(hub))
  windmill.touch_is_beside(sail(angle, 3), point.sub(hub))
  margin_is_enough(sail(angle, 0), point)
}

proof fn margin_is_enough(along: Vec, point: Vec) {
  spec out = point.sub(hub).along(along)
  spec aside = point.sub(hub).left_of(along)

  require along.is_unit(), point.is_near(hub, reach.raw)
  require is_beside(out, aside) or is_beside(aside, out)

  claim may_touch(along, point.x.raw, point.y.raw)

  // A unit's two parts add up to no more than the root of 2.
  (wide, tall) = (max(along.x.raw, -along.x.raw), max(along.y.raw, -along.y.raw))
  prove wide + tall <= 93_000 by { products.squares_keep_order(wide - tall, 0) }

  spec offset = point.sub(hub)
  dropped_bits(offset.x.raw, along.x.raw)
  dropped_bits(offset.x.raw, along.y.raw)
  dropped_bits(offset.y.raw, along.x.raw)
  dropped_bits(offset.y.raw, along.y.raw)
}

proof fn dropped_bits(offset: i32, along: i32) {
  require is_within(offset, reach.raw), is_within(along, 65536)

  spec rough = (offset >> 10) *% (along >> 4)

  claim is_within(rough, 1 << 20)
    and is_within(rough * 16384 - offset * along, 1024 * max(along, -along) + 52 * 65536)
}
