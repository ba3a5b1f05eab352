// Answers most queries without leaving the vector registers, or else says that it isn't sure.
//
// It ranks boxes and places by their keys (see keys.stet). If two places that matter are too close
// to call, the exact search has to rank them.

part of tree

// Every search clears a row for each level of nodes above the lowest, so there's room for only this
// many. That covers 2^32 places, and the exact search takes any more.
const max_upper_levels = 6
const max_quick_size = 1 << 32

// One more lane than this is needed, to be sure that the next place isn't close.
const max_quick_count = lane_count - 1

// Returns none if it isn't sure.
inline fn Tree.quick_search(self, names: Str, query: Query) -> List<Neighbor>? {
  // A lane has to be able to say where a name is.
  if @size > max_quick_size or names.size > u32.max_value() { return none }

  match query.count {
    1 => @quick_one(names, query)
    count if 1 < count <= max_quick_count => @quick_few(names, query)
    else => none
  }
}

// Unpacked places. A name is a range of the tree's names.
type Places { x: Row, y: Row, importance: Row, name_start: Row, name_end: Row }

const no_places = Places {
  x: [0; lane_count],
  y: [0; lane_count],
  importance: [0; lane_count],
  name_start: [0; lane_count],
  name_end: [0; lane_count],
}

inline fn Places.new(leaf: Leaf, names_start: u32) -> Places {
  (xs, ys, ends) = (leaf.x_offsets(), leaf.y_offsets(), leaf.name_ends())
  starts = rows.shifted(ends)
  Places {
    x: rows.of(lane => leaf.west +% xs[lane]),
    y: rows.of(lane => leaf.south +% ys[lane]),
    importance: leaf.importances(),
    name_start: rows.of(lane => names_start +% starts[lane]),
    name_end: rows.of(lane => names_start +% ends[lane]),
  }
}

// Makes each of the five rows from the same row of `a` and of `b`.
inline fn Places.combined(a: Places, b: Places, combine: fn(Row, Row) -> Row) -> Places {
  Places {
    x: combine(a.x, b.x),
    y: combine(a.y, b.y),
    importance: combine(a.importance, b.importance),
    name_start: combine(a.name_start, b.name_start),
    name_end: combine(a.name_end, b.name_end),
  }
}

inline fn Places.neighbor(self, names: Str, query: Query, lane: Lane) -> Neighbor {
  name = names[@name_start[lane]..@name_end[lane]]
  query.neighbor(name, Point { x: @x[lane], y: @y[lane] }, @importance[lane])
}

// Calls `visit` with each leaf's places and their keys, the nearest leaf first. It returns a bound,
// and from then on only boxes with a lower key are gone into.
inline fn Tree.walk(self, names: Str, query: Query, visit: fn(Places, Row) -> u32) {
  // For each node on the way down, the keys of the children that are left, and its first child.
  var waiting = [[u32(0); lane_count]; max_upper_levels], first_children = [0; max_upper_levels]
  var depth = 0, number: Size = 0, bound = beyond
  loop {
    if number >= @first_lowest() {
      bound = @walk_leaves(names, number, query, bound, visit)
    } else {
      (keys, nearest) = Probe(query).gaps(@nodes[number], @child_count(number), proof_only(query))
      if nearest < bound {
        waiting[depth] = without(keys, nearest)
        first_children[depth] = @first_child(number)
        number = @first_child(number) + lane_of(nearest)
        depth += 1
        continue
      }
    }

    while depth > 0 and masks.bitmask_x16(lane => waiting[depth - 1][lane] < bound) == 0 {
      depth -= 1
    }

    if depth == 0 { return }

    next = rows.least(waiting[depth - 1])
    waiting[depth - 1] = without(waiting[depth - 1], next)
    number = first_children[depth - 1] + lane_of(next)
  }
}

// Does the same for the leaves of one node, and returns the last bound.
inline fn Tree.walk_leaves(
  self,
  names: Str,
  number: Size,
  query: Query,
  first_bound: u32,
  visit: fn(Places, Row) -> u32,
) -> u32 {
  @starts.prefetch(number - @first_lowest())
  starts = @starts[number - @first_lowest()]
  (gaps, first) = Probe(query).gaps(@nodes[number], @child_count(number), proof_only(query))

  var keys = copy gaps, nearest = first, bound = first_bound
  while nearest < bound {
    // On a large table all of these come from main memory, so they're asked for together.
    lane = lane_of(nearest)
    @prefetch_leaf(starts, lane)
    prefetch_names(names, starts, lane)
    keys = without(keys, nearest)
    nearest = rows.least(keys)
    @prefetch_leaf(starts, lane_of(nearest))

    leaf = @leaf(starts, lane)
    places = Places(leaf, u32(starts.names[lane]))
    bound = visit(places, Probe(query).keys(places, leaf.count, proof_only(query)))
  }

  bound
}

simd fn Tree.quick_one(self, names: Str, query: Query) -> List<Neighbor>? {
  var best = beyond, kept = no_places, is_sure = true
  @walk(names, query, (places, keys) => {
    least = rows.least(keys)
    is_better = least < best
    chosen = [u32(is_better); lane_count]
    kept = Places.combined(places, kept, (a, b) => {
      rows.of(lane => if chosen[lane] != 0 { a[lane] } else { b[lane] })
    })

    // Only the best itself may be close to the best.
    previous = replace(edit best, min(best, least))
    close = masks.bitmask_x16(lane => keys[lane] <= best +% slack).count_ones()
    is_sure = close + Int(previous <= best +% slack) == 1
    if is_sure { best +% slack } else { 0 }
  })

  if not is_sure { return none }
  if best == beyond { return List<Neighbor>() }
  some([kept.neighbor(names, query, lane_of(best))])
}

// Marks the key of a place that's already kept, and not in the leaf being read.
const kept_bit: u32 = 16

// Keeps the nearest places so far in order, in one row.
simd fn Tree.quick_few(self, names: Str, query: Query) -> List<Neighbor>? {
  require 1 <= query.count <= max_quick_count

  var best = [no_key; lane_count], kept = no_places, is_sure = true
  @walk(names, query, (places, keys) => {
    merged = rows.least_of_both(best, rows.sorted(keys))
    kept = Places.combined(places, kept, (fresh, earlier) => rows.of(lane => {
      source = lane_of(merged[lane])
      if merged[lane] & kept_bit != 0 { earlier[source] } else { fresh[source] }
    }))

    best = rows.of(lane => (merged[lane] & ~lane_bits) | kept_bit | u32(lane))
    next = rows.of(lane => merged[(lane + 1) & 15])
    close = masks.bitmask_x16(lane => (next[lane] < beyond) & (next[lane] -% merged[lane] <= slack))
    is_sure = close.trailing_zeros() >= query.count
    if is_sure { min(merged[query.count - 1], beyond) + slack } else { 0 }
  })

  if not is_sure { return none }
  count = min(query.count, masks.bitmask_x16(lane => best[lane] < beyond).count_ones())
  List.filled_by(count, lane => kept.neighbor(names, query, lane))
}
