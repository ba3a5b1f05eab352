// Why rounding can't put two keys in the wrong order, if they're `slack` apart.

part of tree

// The prover bounds each rounding, and knows that a larger F32 has larger bits. It doesn't know how
// far apart F32s are, so claims about the quick search have this as a condition.
// test/float_spacing.stet tries it on every one.
pub spec fn floats_are_spaced() -> Bool {
  opaque

  every value: F32 {
    if least_spaced <= value <= greatest_spaced { is_spaced(value) }
  }
}

pub const least_spaced: F32 = 0.5
pub const greatest_spaced: F32 = 1e19

pub fn is_spaced(value: F32) -> Bool { (value * 1.0000007).bits() <= Int(value.bits()) + max_drift }

// How far rounding may move a distance's bits.
const max_drift = 13

// A key without its lane.
spec fn block(key: Int) -> Int { key / 32 * 32 }

spec fn rounded_bits(square: Int) -> Int {
  opaque

  claim 0 <= result <= 0x5f80_0000

  if square <= 0 { return 0 }
  prove 0.5 <= F32(min(square, Int.max_value())) <= greatest_spaced
  prove greatest_spaced.bits() <= 0x5f80_0000
  F32(min(square, Int.max_value())).bits()
}

// What a distance's bits can come to, whichever two sides it's worked out from.
spec fn highest_key(square: Int) -> Int {
  opaque

  claim result <= 0x6000_0000

  if floats_are_spaced() { rounded_bits(square) + max_drift } else { 0x6000_0000 }
}

spec fn lowest_key(square: Int) -> Int {
  opaque

  if floats_are_spaced() { rounded_bits(square) - max_drift } else { 0 }
}

proof fn bits_rise(near: Int, far: Int) {
  require near <= far
  claim rounded_bits(near) <= rounded_bits(far)
  claim highest_key(near) <= highest_key(far)

  if near > 0 {
    prove 0.5 <= F32(min(near, Int.max_value())) <= F32(min(far, Int.max_value()))
  }
}

// The margin is wide enough. `key` is one place's, and the other's is at least `slack` above it.
proof fn slack_separates(key: Int, near: Int, far: Int) {
  require floats_are_spaced(),
    key >= 0,
    is_key_for(key, near),
    block(key + slack) <= highest_key(far)
  claim near < far

  if far <= near { bits_rise(far, near) }
}

proof fn rounding_is_small(across: i32, up: i32, square: Int) {
  require square == across * across + up * up, 1 <= square <= Int.max_value()
  claim 0.5 <= rounded_square(across, up) <= 1e19
  claim rounded_square(across, up) <= F32(square) * 1.0000007
  claim F32(square) <= rounded_square(across, up) * 1.0000007
}

proof fn key_is_close(across: u32, up: u32, lane: Lane, square: Int) {
  spec (x, y) = (i32.wrap(across), i32.wrap(up))

  require square == x * x + y * y, square <= Int.max_value()

  claim is_key_for(key_of(across, up, lane), square)

  if square == 0 { prove rounded_square(0, 0).bits() == 0 } else { rounding_is_small(x, y, square) }
}

// The sides may have wrapped, so each is only right apart from its sign.
proof fn sides_give_key(across: u32, up: u32, lane: Lane, long_across: Int, long_up: Int) {
  spec (x, y) = (Int(i32.wrap(across)).abs(), Int(i32.wrap(up)).abs())
  spec square = long_across * long_across + long_up * long_up

  require x <= long_across <= 1 << 31, y <= long_up < 1 << 31

  claim block(key_of(across, up, lane)) <= highest_key(square)
  claim if x == long_across and y == long_up { is_key_for(key_of(across, up, lane), square) }

  key_is_close(across, up, lane, x * x + y * y)
  bits_rise(x * x + y * y, square)
}

proof fn place_key_is_close(probe: Probe, query: Query, x: u32, y: u32, lane: Lane) {
  require probe.is_for(query), x < query.surface.size.width, y < geometry.max_height
  claim is_key_for(probe.key(x, y, lane), query.squared_distance(x, y))

  direct = gap_between(x, x, probe.x)
  across = geometry.columns_apart(query.from.x, x, query.surface.size.width)
  geometry.distance_has_sides(query.from, x, y, query.surface.size.width)
  sides_give_key(
    min(direct, probe.width -% direct),
    y -% probe.y,
    lane,
    across,
    (y - query.from.y).abs(),
  )
}

proof fn gap_key_is_low(
  probe: Probe,
  query: Query,
  node: Node,
  lane: Lane,
  direct: u32,
  around: u32,
  up: u32,
  key: u32,
) {
  require probe.is_for(query), node.is_on_map(lane, query.surface.size)
  require direct == gap_between(node.west[lane], node.east[lane], probe.x)
  require around == probe.width -% (node.east[lane] -% node.west[lane]) -% direct
  require up == gap_between(node.south[lane], node.north[lane], probe.y)
  require key == key_of(min(direct, around), up, lane)
  claim is_gap_key(key, node, lane, query)

  prove every point: Point {
    if node.west[lane] <= point.x <= node.east[lane]
        and node.south[lane] <= point.y <= node.north[lane] {
      block(key) <= highest_key(query.squared_distance(point.x, point.y))
    }
  } by {
    across = geometry.columns_apart(query.from.x, point.x, query.surface.size.width)
    geometry.distance_has_sides(query.from, point.x, point.y, query.surface.size.width)
    sides_give_key(min(direct, around), up, lane, across, (point.y - query.from.y).abs())
  }
}
