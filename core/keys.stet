// Keys, by which the quick search ranks 16 boxes or places at once.
//
// A key is the bits of a squared distance as an F32, with the lowest five replaced by a lane's
// number. Rounding moves a key by less than 14, and the lane by at most 31. So if one key is
// `slack` or more above another, its exact distance is greater too.

part of tree

const slack: u32 = 64
const lane_bits: u32 = 31

// For a lane that's empty, isn't important enough, or has been dealt with.
const no_key = u32.max_value()

// Far above every distance's key, and far below `no_key`.
const beyond: u32 = 0x7000_0000

// A query, in the lanes' type. Differences of x wrap, so the widest map's width can be 0.
type Probe { x: u32, y: u32, width: u32, least_importance: Importance }

inline fn Probe.new(query: Query) -> Probe {
  claim if query.surface.sphere is none { result.is_for(query) }

  Probe {
    x: u32(query.from.x),
    y: u32(query.from.y),
    width: u32.wrap(query.surface.size.width),
    least_importance: query.least_importance,
  }
}

spec fn Probe.is_for(self, query: Query) -> Bool {
  query.surface.sphere is none
    and @x == query.from.x
    and @y == query.from.y
    and @width == query.surface.size.width % (1 << 32)
    and @least_importance == query.least_importance
}

// Either distance may be negated. One of 2^31 is read as -2^31, which has the same square.
inline fn key_of(across: u32, up: u32, lane: Lane) -> u32 {
  claim result % 32 == lane
  claim block(result) == block(rounded_square(i32.wrap(across), i32.wrap(up)).bits())

  (rounded_square(i32.wrap(across), i32.wrap(up)).bits() & ~lane_bits) | u32(lane)
}

inline fn rounded_square(across: i32, up: i32) -> F32 {
  (x, y) = (F32(across), F32(up))
  x * x + y * y
}

inline fn lane_of(key: u32) -> Lane {
  claim result == key % 16

  Int(key & 15)
}

inline fn without(keys: Row, key: u32) -> Row {
  claim every lane in 0..lane_count {
    result[lane] == if lane == key % 16 { no_key } else { keys[lane] }
  }

  rows.of(lane => if u32(lane) == key & 15 { no_key } else { keys[lane] })
}

// Each key names its own lane, and only the first `count` lanes have one.
spec fn are_lanes(keys: Row, count: Int) -> Bool {
  every lane in 0..lane_count {
    keys[lane] == no_key or (keys[lane] % 16 == lane and lane < count)
  }
}

// It's the least of the keys, apart from their lanes.
spec fn is_least(key: u32, keys: Row, count: Int) -> Bool {
  (key == no_key or key % 16 < count)
    and every lane in 0..lane_count { block(key) <= block(keys[lane]) }
}

// No place that the query wants, in the lane's box, is nearer than the key says.
spec fn is_gap_key(key: u32, node: Node, lane: Lane, query: Query) -> Bool {
  opaque

  node.peak[lane] < query.least_importance or every point: Point {
    if node.west[lane] <= point.x <= node.east[lane]
        and node.south[lane] <= point.y <= node.north[lane] {
      block(key) <= highest_key(query.squared_distance(point.x, point.y))
    }
  }
}

// Returns the keys of the gaps to a node's children, and the least of them.
inline fn Probe.gaps(self, node: Node, count: LaneCount, query: ProofOnly<Query>) -> (Row, u32) {
  proved require @is_for(query)
  proved require every lane in 0..count { node.is_on_map(lane, query.surface.size) }
  claim never panics
  claim are_lanes(result.0, count) and is_least(result.1, result.0, count)
  claim every lane in 0..count { is_gap_key(result.0[lane], node, lane, query) }

  direct = rows.of(lane => gap_between(node.west[lane], node.east[lane], @x))
  around = rows.of(lane => @width -% (node.east[lane] -% node.west[lane]) -% direct[lane])
  up = rows.of(lane => gap_between(node.south[lane], node.north[lane], @y))

  // The peaks are a cache line of their own, which most queries needn't wait for.
  var left_out = rows.of(lane => if u32(lane) < u32(count) { 0 } else { no_key })
  if @least_importance > 0 {
    left_out =
      rows.of(lane => if node.peak[lane] < @least_importance { no_key } else { left_out[lane] })
  }

  prove every lane in 0..lane_count {
    left_out[lane] == if lane < count and node.peak[lane] >= @least_importance { 0 } else { no_key }
  }

  keys = rows.of(lane => key_of(min(direct[lane], around[lane]), up[lane], lane) | left_out[lane])
  prove every lane in 0..lane_count {
    keys[lane]
      == if left_out[lane] == 0 {
        key_of(min(direct[lane], around[lane]), up[lane], lane)
      } else {
        no_key
      }
  }

  prove every lane in 0..count { is_gap_key(keys[lane], node, lane, query) } by {
    if left_out[lane] == 0 {
      gap_key_is_low(self, query, node, lane, direct[lane], around[lane], up[lane], keys[lane])
    }
  }

  // A box that has the point is known much sooner than the least key is, and there usually is one.
  inside = masks.bitmask_x16(lane => direct[lane] | up[lane] | left_out[lane] == 0)
  if inside != 0 { return (keys, u32(inside.trailing_zeros())) }

  (keys, rows.least(keys))
}

inline fn gap_between(low: u32, high: u32, at: u32) -> u32 { max(low, at) -% min(high, at) }

// The key is this squared distance's, give or take rounding.
spec fn is_key_for(key: Int, square: Int) -> Bool {
  lowest_key(square) - lane_bits <= block(key) <= highest_key(square)
}

inline fn Probe.keys(self, places: Places, count: LaneCount, query: ProofOnly<Query>) -> Row {
  proved require @is_for(query)
  proved require every lane in 0..count {
    places.x[lane] < query.surface.size.width and places.y[lane] < geometry.max_height
  }

  // Just the places that are important enough get a key, and it's right even across the seam.
  claim every lane in 0..lane_count {
    if lane < count and places.importance[lane] >= query.least_importance {
      result[lane] % 32 == lane
        and is_key_for(result[lane], query.squared_distance(places.x[lane], places.y[lane]))
    } else {
      result[lane] == no_key
    }
  }

  prove every lane in 0..count {
    is_key_for(
      @key(places.x[lane], places.y[lane], lane),
      query.squared_distance(places.x[lane], places.y[lane]),
    )
  } by {
    place_key_is_close(self, query, places.x[lane], places.y[lane], lane)
  }

  rows.of(lane => {
    key = @key(places.x[lane], places.y[lane], lane)
    if u32(lane) < u32(count) and places.importance[lane] >= @least_importance {
      key
    } else {
      no_key
    }
  })
}

inline fn Probe.key(self, x: u32, y: u32, lane: Lane) -> u32 {
  direct = gap_between(x, x, @x)
  key_of(min(direct, @width -% direct), y -% @y, lane)
}
