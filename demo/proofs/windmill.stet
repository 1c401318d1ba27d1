// The geometry behind windmill.stet's claims. A sail sees a point as some way `out` along it, and
// some way `aside`. Those are exact, and a tile is 2^32 of their units.
part of windmill

internal proof fn sails_are_square(angle: Degrees) {
  spec x = sail(angle, 0).x.raw
  spec y = sail(angle, 0).y.raw

  claim sail(angle, 1).x.raw == y and sail(angle, 1).y.raw == -x
  claim sail(angle, 2).x.raw == -x and sail(angle, 2).y.raw == -y
  claim sail(angle, 3).x.raw == -y and sail(angle, 3).y.raw == x

  plane.quarter_turns_are_exact(angle)
  plane.quarter_turns_are_exact((angle + 90) % 360)
  plane.quarter_turns_are_exact((angle + 180) % 360)
}

internal spec fn is_within(number: Int, limit: Int) -> Bool { -limit <= number <= limit }

// The gap that `each_touch` works out is the true one, but for a few raw units of rounding.
proof fn gap_is_true(along: Vec, offset: Vec) {
  require along.is_unit(), offset.is_near(plane.still, reach.raw)

  spec gap = offset.sub(nearest_point(along, offset))
  spec out = offset.along(along)

  claim is_within(gap.left_of(along) - offset.left_of(along), 65536)
  claim is_within(gap.along(along) - (out - min(max(out, 0), sail_length.raw * 65536)), 8 * 65536)

  products.bounded(offset.x.raw, reach.raw, along.x.raw, 65536)

  spec arm = min(max(offset.dot(along), fixed.zero), sail_length).raw
  rounded_gap(along, offset, arm, gap)
}

proof fn rounded_gap(along: Vec, offset: Vec, arm: Int, gap: Vec) {
  spec error_x = (offset.x.raw - gap.x.raw) * 65536 - along.x.raw * arm
  spec error_y = (offset.y.raw - gap.y.raw) * 65536 - along.y.raw * arm

  require along.is_unit(), 0 <= arm <= sail_length.raw
  require is_within(error_x, 32768), is_within(error_y, 32768)

  claim is_within(gap.left_of(along) - offset.left_of(along), 65536)
  claim is_within(gap.along(along) - offset.along(along) + arm * 65536, 7 * 65536)

  products.bounded(error_x, 32768, along.y.raw, 65536)
  products.bounded(error_y, 32768, along.y.raw, 65536)
  products.bounded(arm, sail_length.raw, along.square() - (1 << 32), 131_073)
}

// Pythagoras, along a sail and across it.
proof fn square_splits(vector: Vec, along: Vec) {
  spec out = vector.along(along)
  spec aside = vector.left_of(along)

  require along.is_unit()

  claim vector.square() * (65535 * 65535)
    <= out * out + aside * aside
    <= vector.square() * (65537 * 65537)

  prove out * out + aside * aside == vector.square() * along.square()
}

// Whether a point is in the rectangle that holds all that two opposite sails can touch.
internal spec fn is_beside(out: Int, aside: Int) -> Bool {
  is_within(out, (reach.raw + 16) * 65536) and is_within(aside, (contact.raw + 16) * 65536)
}

internal proof fn touch_is_beside(along: Vec, offset: Vec) {
  require along.is_unit(), offset.is_near(plane.still, reach.raw)

  claim if touches_sail(along, offset) { is_beside(offset.along(along), offset.left_of(along)) }

  if not touches_sail(along, offset) { return }
  spec gap = offset.sub(nearest_point(along, offset))
  gap_is_true(along, offset)
  products.squares_keep_order(gap.length().raw, contact.raw - 1)
  parts_are_shorter(gap, along, contact.raw)
}

proof fn parts_are_shorter(vector: Vec, along: Vec, length: Int) {
  require along.is_unit(), length >= 0, vector.square() <= length * length

  claim is_within(vector.along(along), length * 65537)
    and is_within(vector.left_of(along), length * 65537)

  square_splits(vector, along)
}

// This ties `touches` to the code that it describes.
pub fn finds_a_touch(angle: Degrees, point: Vec) -> Bool {
  claim result == touches(angle, point)

  var is_found = false
  each_touch(angle, point, _ => { is_found = true })
  is_found
}

// A step goes at most `long` along a sail or across it, and at most `short` in one of the two.
const long = 26_100
const short = 18_500

proof fn travel_is_short(along: Vec, from: Vec, to: Vec) {
  spec out = to.along(along) - from.along(along)
  spec aside = to.left_of(along) - from.left_of(along)

  require along.is_unit(), to.is_near(from, promised.longest_travel)

  claim is_within(out, long * 65536) and is_within(aside, long * 65536)
  claim is_within(out, short * 65536) or is_within(aside, short * 65536)

  spec travel = to.sub(from)
  prove travel.along(along) == out and travel.left_of(along) == aside
  products.squares_keep_order(travel.x.raw, promised.longest_travel)
  products.squares_keep_order(travel.y.raw, promised.longest_travel)
  square_splits(travel, along)
  products.squares_keep_order(out, long * 65536)
  products.squares_keep_order(aside, long * 65536)
  products.squares_keep_order(out, short * 65536)
  products.squares_keep_order(aside, short * 65536)
}

// If a step goes more than `short` in one of the two, no part of it does in the other.
proof fn part_way_is_short(along: Vec, from: Vec, to: Vec, part_way: Vec) {
  require along.is_unit(), to.is_near(from, promised.longest_travel), part_way.is_between(from, to)

  claim is_within(to.left_of(along) - from.left_of(along), short * 65536)
    or is_within(part_way.along(along) - from.along(along), short * 65536)
  claim is_within(to.along(along) - from.along(along), short * 65536)
    or is_within(part_way.left_of(along) - from.left_of(along), short * 65536)

  (travel, begun) = (to.sub(from), part_way.sub(from))
  prove travel.along(along) == to.along(along) - from.along(along)
  prove travel.left_of(along) == to.left_of(along) - from.left_of(along)
  prove begun.along(along) == part_way.along(along) - from.along(along)
  prove begun.left_of(along) == part_way.left_of(along) - from.left_of(along)
  one_sum_cancels(along, travel, begun)
}

// Each of these is a sum of two short products, and in one of each pair their signs differ.
proof fn one_sum_cancels(along: Vec, travel: Vec, begun: Vec) {
  require along.is_near(plane.still, 65536), travel.is_near(plane.still, promised.longest_travel)
  require begun.is_between(plane.still, travel)

  claim is_within(travel.left_of(along), short * 65536)
    or is_within(begun.along(along), short * 65536)
  claim is_within(travel.along(along), short * 65536)
    or is_within(begun.left_of(along), short * 65536)
}

proof fn turn_is_short(before: Vec, after: Vec, offset: Vec) {
  require after.is_near(before, 1200), offset.is_near(plane.still, reach.raw)

  claim is_within(offset.along(after) - offset.along(before), short * 65536)
  claim is_within(offset.left_of(after) - offset.left_of(before), short * 65536)
}

proof fn under_is_near(point: Vec, along: Vec) {
  require along.is_unit()

  claim if is_under_sails(point) {
    point.is_near(hub, sail_length.raw)
      and is_within(point.sub(hub).along(along), sail_length.raw * 65537)
      and is_within(point.sub(hub).left_of(along), sail_length.raw * 65537)
  }

  if not is_under_sails(point) { return }
  parts_are_shorter(point.sub(hub), along, sail_length.raw)
}

// Whether one step could take a point onto either of two opposite sails.
spec fn is_close(out: Int, aside: Int) -> Bool {
  tip = sail_length.raw * 65537
  (is_within(out, tip + short * 65536) and is_within(aside, long * 65536))
    or (is_within(out, tip + long * 65536) and is_within(aside, short * 65536))
}

proof fn close_is_touching(angle: Degrees, point: Vec) {
  spec out = point.sub(hub).along(sail(angle, 0))
  spec aside = point.sub(hub).left_of(sail(angle, 0))

  require point.is_near(hub, reach.raw - 1)

  claim if is_close(out, aside) or is_close(aside, out) { touches(angle, point) }

  sails_are_square(angle)

  // The point may be close to any of the four sails.
  close_touches_sail(sail(angle, 0), point.sub(hub))
  close_touches_sail(sail(angle, 1), point.sub(hub))
  close_touches_sail(sail(angle, 2), point.sub(hub))
  close_touches_sail(sail(angle, 3), point.sub(hub))
}

proof fn close_touches_sail(along: Vec, offset: Vec) {
  require along.is_unit(), offset.is_near(plane.still, reach.raw)

  claim if offset.along(along) >= 0 and is_close(offset.along(along), offset.left_of(along)) {
    touches_sail(along, offset)
  }

  if offset.along(along) < 0 or not is_close(offset.along(along), offset.left_of(along)) { return }
  gap_is_true(along, offset)
  short_parts_touch(offset.sub(nearest_point(along, offset)), along)
}

proof fn short_parts_touch(gap: Vec, along: Vec) {
  spec out = gap.along(along)
  spec aside = gap.left_of(along)

  require along.is_unit(),
    is_within(out, (long + 16) * 65536),
    is_within(aside, (long + 16) * 65536)
  require is_within(out, (short + 16) * 65536) or is_within(aside, (short + 16) * 65536)

  claim gap.length() < contact

  square_splits(gap, along)
}

spec fn are_on_one_side(a: Int, b: Int) -> Bool { (a > 0 and b > 0) or (a < 0 and b < 0) }

proof fn same_sides_pass_no_sail(angle: Degrees, from: Vec, to: Vec) {
  spec before = sail(angle, 0)
  spec after = sail((angle + 1) % 360, 0)

  require from.is_near(hub, reach.raw), to.is_near(hub, reach.raw)

  claim if are_on_one_side(from.sub(hub).along(before), to.sub(hub).along(after))
      and are_on_one_side(from.sub(hub).left_of(before), to.sub(hub).left_of(after)) {
    passes_no_sail(angle, from, to)
  }

  sails_are_square(angle)
  sails_are_square((angle + 1) % 360)
}
