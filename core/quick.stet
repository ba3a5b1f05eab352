// Answers most queries without leaving the vector registers, or else says that it isn't sure.
//
// It ranks boxes and places by a key, which is the bits of their squared distance as an F32, with
// the lowest five replaced by a lane's number. Rounding moves a key by at most 5, and the lane by
// at most 31. So if one key is over `slack` more than another, its exact distance is greater too.
// If two places that matter are any closer than that, the exact search has to rank them.

part of tree

const slack: u32 = 64
const lane_bits: u32 = 31

// For a lane that's empty, isn't important enough, or has been dealt with.
const no_key = u32.max_value()

// Far above every distance's key, and far below `no_key`.
const beyond: u32 = 0x7000_0000

// Every search clears a row for each level of nodes above the lowest, so there's room for only this
// many. That covers 2^32 places, and the exact search takes any more.
const max_upper_levels = 6
const max_quick_size = 1 << 32

// One more lane than this is needed, to be sure that the next place isn't close.
const max_quick_count = lane_count - 1

// Returns `make` of each place, the best first, or none if it isn't sure.
inline fn Tree.quick_search<T>(
  self,
  names: Str,
  query: Query,
  make: fn(take Answer) -> T,
) -> List<T>? {
  // A lane has to be able to say where a name is.
  if @size > max_quick_size or names.size > u32.max_value() { return none }

  match query.count {
    1 => @quick_one(names, query, make)
    count if 1 < count <= max_quick_count => @quick_few(names, query, make)
    else => none
  }
}

// A query, in the lanes' type. Differences of x wrap, so the widest map's width can be 0.
type Probe { x: u32, y: u32, width: u32, least_importance: Importance }

inline fn Probe.new(query: Query) -> Probe {
  Probe {
    x: u32(query.from.x),
    y: u32(query.from.y),
    width: u32.wrap(query.width),
    least_importance: query.least_importance,
  }
}

// Either distance may be negated. One of 2^31 is read as -2^31, which has the same square.
inline fn key_of(across: u32, up: u32, lane: Lane) -> u32 {
  (x, y) = (F32(i32.wrap(across)), F32(i32.wrap(up)))
  ((x * x + y * y).bits() & ~lane_bits) | u32(lane)
}

inline fn lane_of(key: u32) -> Lane { Int(key & 15) }

inline fn without(keys: Row, key: u32) -> Row {
  rows.of(lane => if u32(lane) == key & 15 { no_key } else { keys[lane] })
}

// Returns the keys of the gaps to a node's children, and the least of them.
inline fn Probe.gaps(self, node: Node, count: LaneCount) -> (Row, u32) {
  direct = rows.of(lane => max(node.west[lane], @x) -% min(node.east[lane], @x))
  around = rows.of(lane => @width -% (node.east[lane] -% node.west[lane]) -% direct[lane])
  up = rows.of(lane => max(node.south[lane], @y) -% min(node.north[lane], @y))

  // The peaks are a cache line of their own, which most queries needn't wait for.
  var left_out = rows.of(lane => if u32(lane) < u32(count) { 0 } else { no_key })
  if @least_importance > 0 {
    left_out =
      rows.of(lane => if node.peak[lane] < @least_importance { no_key } else { left_out[lane] })
  }

  keys = rows.of(lane => key_of(min(direct[lane], around[lane]), up[lane], lane) | left_out[lane])

  // A box that has the point is known much sooner than the least key is, and there usually is one.
  inside = masks.bitmask_x16(lane => direct[lane] | up[lane] | left_out[lane] == 0)
  if inside != 0 { return (keys, u32(inside.trailing_zeros())) }
  (keys, rows.least(keys))
}

// Unpacked places. A name is a range of the tree's names.
type Places { x: Row, y: Row, importance: Row, name_start: Row, name_end: Row }

const no_places = Places {
  x: [0; lane_count],
  y: [0; lane_count],
  importance: [0; lane_count],
  name_start: [0; lane_count],
  name_end: [0; lane_count],
}

inline fn Places.new(leaf: Leaf, names_start: u32) -> Places {
  (xs, ys, ends) = (leaf.x_offsets(), leaf.y_offsets(), leaf.name_ends())
  starts = rows.shifted(ends)
  Places {
    x: rows.of(lane => leaf.west +% xs[lane]),
    y: rows.of(lane => leaf.south +% ys[lane]),
    importance: leaf.importances(),
    name_start: rows.of(lane => names_start +% starts[lane]),
    name_end: rows.of(lane => names_start +% ends[lane]),
  }
}

// Makes each of the five rows from the same row of `a` and of `b`.
inline fn Places.combined(a: Places, b: Places, combine: fn(Row, Row) -> Row) -> Places {
  Places {
    x: combine(a.x, b.x),
    y: combine(a.y, b.y),
    importance: combine(a.importance, b.importance),
    name_start: combine(a.name_start, b.name_start),
    name_end: combine(a.name_end, b.name_end),
  }
}

inline fn Probe.keys(self, places: Places, count: LaneCount) -> Row {
  rows.of(lane => {
    direct = max(places.x[lane], @x) -% min(places.x[lane], @x)
    key = key_of(min(direct, @width -% direct), places.y[lane] -% @y, lane)
    if u32(lane) < u32(count) and places.importance[lane] >= @least_importance {
      key
    } else {
      no_key
    }
  })
}

inline fn Places.answer(self, names: Str, query: Query, lane: Lane) -> Answer {
  point = Point { x: @x[lane], y: @y[lane] }
  Answer {
    point,
    importance: @importance[lane],
    name: names[@name_start[lane]..@name_end[lane]],
    squared_distance: geometry.squared_distance(query.from, point, query.width),
  }
}

// Calls `visit` with each leaf's places and their keys, the nearest leaf first. It returns a bound,
// and from then on only boxes with a lower key are gone into.
inline fn Tree.walk(self, names: Str, probe: Probe, visit: fn(Places, Row) -> u32) {
  // For each node on the way down, the keys of the children that are left, and its first child.
  var waiting = [[u32(0); lane_count]; max_upper_levels], first_children = [0; max_upper_levels]
  var depth = 0, number: Size = 0, bound = beyond
  loop {
    if number >= @first_lowest() {
      bound = @walk_leaves(names, number, probe, bound, visit)
    } else {
      (keys, nearest) = probe.gaps(@nodes[number], @child_count(number))
      if nearest < bound {
        waiting[depth] = without(keys, nearest)
        first_children[depth] = @first_child(number)
        number = @first_child(number) + lane_of(nearest)
        depth += 1
        continue
      }
    }

    while depth > 0 and masks.bitmask_x16(lane => waiting[depth - 1][lane] < bound) == 0 {
      depth -= 1
    }

    if depth == 0 { return }

    next = rows.least(waiting[depth - 1])
    waiting[depth - 1] = without(waiting[depth - 1], next)
    number = first_children[depth - 1] + lane_of(next)
  }
}

// Does the same for the leaves of one node, and returns the last bound.
inline fn Tree.walk_leaves(
  self,
  names: Str,
  number: Size,
  probe: Probe,
  first_bound: u32,
  visit: fn(Places, Row) -> u32,
) -> u32 {
  @starts.prefetch(number - @first_lowest())
  starts = @starts[number - @first_lowest()]
  (gaps, first) = probe.gaps(@nodes[number], @child_count(number))

  var keys = copy gaps, nearest = first, bound = first_bound
  while nearest < bound {
    // On a large table all of these come from main memory, so they're asked for together.
    lane = lane_of(nearest)
    @prefetch_leaf(starts, lane)
    prefetch_names(names, starts, lane)
    keys = without(keys, nearest)
    nearest = rows.least(keys)
    @prefetch_leaf(starts, lane_of(nearest))

    leaf = @leaf(starts, lane)
    places = Places(leaf, u32(starts.names[lane]))
    bound = visit(places, probe.keys(places, leaf.count))
  }

  bound
}

simd fn Tree.quick_one<T>(self, names: Str, query: Query, make: fn(take Answer) -> T) -> List<T>? {
  var best = beyond, kept = no_places, is_sure = true
  @walk(names, Probe(query), (places, keys) => {
    least = rows.least(keys)
    is_better = least < best
    chosen = [u32(is_better); lane_count]
    kept = Places.combined(places, kept, (a, b) => {
      rows.of(lane => if chosen[lane] != 0 { a[lane] } else { b[lane] })
    })

    // Only the best itself may be close to the best.
    previous = replace(edit best, min(best, least))
    close = masks.bitmask_x16(lane => keys[lane] <= best +% slack).count_ones()
    is_sure = close + Int(previous <= best +% slack) == 1
    if is_sure { best +% slack } else { 0 }
  })

  if not is_sure { return none }
  if best == beyond { return List<T>() }
  some([make(kept.answer(names, query, lane_of(best)))])
}

// Marks the key of a place that's already kept, and not in the leaf being read.
const kept_bit: u32 = 16

// Keeps the nearest places so far in order, in one row.
simd fn Tree.quick_few<T>(self, names: Str, query: Query, make: fn(take Answer) -> T) -> List<T>? {
  require 1 <= query.count <= max_quick_count

  var best = [no_key; lane_count], kept = no_places, is_sure = true
  @walk(names, Probe(query), (places, keys) => {
    merged = rows.least_of_both(best, rows.sorted(keys))
    kept = Places.combined(places, kept, (fresh, earlier) => rows.of(lane => {
      source = lane_of(merged[lane])
      if merged[lane] & kept_bit != 0 { earlier[source] } else { fresh[source] }
    }))

    best = rows.of(lane => (merged[lane] & ~lane_bits) | kept_bit | u32(lane))
    next = rows.of(lane => merged[(lane + 1) & 15])
    close = masks.bitmask_x16(lane => (next[lane] < beyond) & (next[lane] -% merged[lane] <= slack))
    is_sure = close.trailing_zeros() >= query.count
    if is_sure { min(merged[query.count - 1], beyond) + slack } else { 0 }
  })

  if not is_sure { return none }
  count = min(query.count, masks.bitmask_x16(lane => best[lane] < beyond).count_ones())
  List.filled_by(count, lane => make(kept.answer(names, query, lane)))
}
