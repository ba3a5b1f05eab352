// Answers most queries without leaving the vector registers, or else says that it isn't sure.
//
// It ranks boxes and places by their keys (see keys.stet). If two places that matter are too close
// to call, the exact search has to rank them.

part of tree

// One more lane than this is needed, to be sure that the next place isn't close.
const max_quick_count = lane_count - 1

// Returns none if it isn't sure.
inline fn Tree.quick_search(self, names: Str, query: Query) -> List<Neighbor>? {
  proved require @scene(names, query).is_sound(), query.within is none
  claim never panics
  claim if floats_are_spaced() and result is some(found) { query.is_answer(@spots(names), found) }

  // Its keys are for a flat map.
  if query.surface.sphere is not none { return none }

  // A lane has to be able to say where a name is.
  if @size > max_quick_size or names.size > u32.max_value() { return none }

  match query.count {
    1 => @quick_one(names, query)
    count if 1 < count <= max_quick_count => @quick_few(names, query)
    else => none
  }
}

const no_places = Places {
  x: [0; lane_count],
  y: [0; lane_count],
  importance: [0; lane_count],
  name_start: [0; lane_count],
  name_end: [0; lane_count],
}

// Makes each of the five rows from the same row of `a` and of `b`.
inline fn Places.combined(a: Places, b: Places, combine: fn(Row, Row) -> Row) -> Places {
  Places {
    x: combine(a.x, b.x),
    y: combine(a.y, b.y),
    importance: combine(a.importance, b.importance),
    name_start: combine(a.name_start, b.name_start),
    name_end: combine(a.name_end, b.name_end),
  }
}

inline fn Places.neighbor(self, names: Str, query: Query, lane: Lane) -> Neighbor {
  proved require @is_whole(names, query, lane), query.surface.sphere is none
  claim never panics
  claim query.is_neighbor(result, @spot(names, lane))

  name = names[@name_start[lane]..@name_end[lane]]
  point = Point { x: @x[lane], y: @y[lane] }
  squared_distance = geometry.squared_distance(query.from, point, query.surface.size.width)
  query.neighbor(name, point, @importance[lane], squared_distance)
}

simd fn Tree.quick_one(self, names: Str, query: Query) -> List<Neighbor>? {
  spec scene = @scene(names, query)

  proved require scene.suits_quick_search(), query.count == 1
  claim never panics
  claim if floats_are_spaced() and result is some(found) { query.is_answer(@spots(names), found) }

  var one = Nearest {}
  @walk(names, query, edit one)
  if not one.is_sure { return none }

  proof if one.best != beyond {
    kept_is_whole(scene, one.position, one.best, one.kept, one.best % 16)
  }

  found: List<Neighbor> = if one.best == beyond {
    []
  } else {
    [one.kept.neighbor(names, query, lane_of(one.best))]
  }

  proof if floats_are_spaced() { nearest_is_answer(scene, one, found) }
  found
}

// The nearest place so far. It's kept with the rest of its leaf.
type Nearest {
  best: u32 = beyond,
  kept: Places = no_places,
  is_sure: Bool = true,
  position: ProofOnly<Int> = proof_only(0),
}

Nearest is Keeper {
  spec fn is_right(self, scene: Scene) -> Bool {
    @best == beyond or scene.is_kept(@position, @best, @kept, @best % 16)
  }

  spec fn has_settled(self, scene: Scene, position: Int) -> Bool {
    not @is_sure
      or (@best < beyond and position == @position)
      or scene.may_have_key(position, @best + slack)
  }

  inline fn visit(
    edit self,
    places: Places,
    keys: Row,
    scene: ProofOnly<Scene>,
    number: ProofOnly<Int>,
  ) -> u32 {
    least = rows.least(keys)
    is_better = least < @best
    chosen = [u32(is_better); lane_count]
    @kept = Places.combined(places, @kept, (a, b) => {
      rows.of(lane => if chosen[lane] != 0 { a[lane] } else { b[lane] })
    })

    @position = proof_only(if is_better { lane_count * number + least % 16 } else { @position })

    // Only the best itself may be close to the best.
    previous = replace(edit @best, min(@best, least))
    close = masks.bitmask_x16(lane => keys[lane] <= @best +% slack)
    @is_sure = @is_sure & (close.count_ones() + Int(previous <= @best +% slack) == 1)
    proof few_bits(close)
    proof nearest_is_settled(scene, old self, self, number, places, keys, least, close)
    if @is_sure { @best +% slack } else { 0 }
  }
}

simd fn Tree.quick_few(self, names: Str, query: Query) -> List<Neighbor>? {
  spec scene = @scene(names, query)

  require 1 <= query.count <= max_quick_count
  proved require scene.suits_quick_search()
  claim never panics
  claim if floats_are_spaced() and result is some(found) { query.is_answer(@spots(names), found) }

  var few = NearestFew { count: query.count }
  @walk(names, query, edit few)
  if not few.is_sure { return none }

  filled = masks.bitmask_x16(lane => few.best[lane] < beyond)
  proof rows.first_bits_are_counted(filled)
  count = min(query.count, filled.count_ones())
  prove every lane in 0..count { few.kept.is_whole(names, query, lane) } by {
    kept_is_whole(scene, few.positions.items[lane], few.best[lane], few.kept, lane)
  }

  found = List.filled_by(count, lane => few.kept.neighbor(names, query, lane))
  proof if floats_are_spaced() { few_are_answer(scene, few, found) }
  found
}

// Marks the key of a place that's already kept, and not in the leaf being read.
const kept_bit: u32 = 16

// The nearest places so far in order, in one row.
type NearestFew {
  count: Lane,
  best: Row = [no_key; lane_count],
  kept: Places = no_places,
  is_sure: Bool = true,
  positions: ProofOnly<Positions> = proof_only(Positions { items: range_list(0, lane_count) }),
} where count > 0

NearestFew is Keeper {
  spec fn is_right(self, scene: Scene) -> Bool {
    @count == scene.query.count
      and rows.is_sorted(@best)
      and @keeps_its_places(scene)
      and (not @is_sure or are_apart(@best, @count))
  }

  spec fn has_settled(self, scene: Scene, position: Int) -> Bool {
    not @is_sure or @has(position) or scene.may_have_key(position, @best[@count - 1] + slack)
  }

  inline fn visit(
    edit self,
    places: Places,
    keys: Row,
    scene: ProofOnly<Scene>,
    number: ProofOnly<Int>,
  ) -> u32 {
    merged = merged_keys(@best, keys)
    @kept = gathered(merged, places, @kept)
    @positions = proof_only(Positions { items: moved_positions(merged, number, @positions.items) })
    @best = renumbered(merged)
    @is_sure = @is_sure & is_spread(merged, @count)
    proof few_are_settled(scene, old self, self, number, places, keys, merged)
    if @is_sure { min(merged[@count - 1], beyond) + slack } else { 0 }
  }
}

inline fn merged_keys(best: Row, keys: Row) -> Row {
  proved require rows.is_sorted(best)
  claim is_merge(result, best, keys)

  rows.least_of_both(best, rows.sorted(keys))
}

// Puts each place in the lane that its key has moved to.
inline fn gathered(merged: Row, fresh: Places, earlier: Places) -> Places {
  claim every lane in 0..lane_count {
    result.has_lane(
      lane,
      if merged[lane] % 32 >= kept_bit { earlier } else { fresh },
      merged[lane] % 16,
    )
  }

  Places.combined(fresh, earlier, (a, b) => gathered_row(merged, a, b))
}

inline fn gathered_row(merged: Row, fresh: Row, earlier: Row) -> Row {
  claim every lane in 0..lane_count {
    result[lane]
      == if merged[lane] % 32 >= kept_bit {
        earlier[merged[lane] % 16]
      } else {
        fresh[merged[lane] % 16]
      }
  }

  rows.of(lane => {
    source = lane_of(merged[lane])
    if merged[lane] & kept_bit != 0 { earlier[source] } else { fresh[source] }
  })
}

inline fn renumbered(merged: Row) -> Row {
  claim every lane in 0..lane_count { result[lane] == block(merged[lane]) + kept_bit + lane }

  rows.of(lane => (merged[lane] & ~lane_bits) | kept_bit | u32(lane))
}

// Whether each of the first `count` keys is far enough below the next.
inline fn is_spread(merged: Row, count: Lane) -> Bool {
  proved require rows.is_sorted(merged)
  claim if result { are_apart(merged, count) }

  next = rows.of(lane => merged[(lane + 1) & 15])
  close = masks.bitmask_x16(lane => (next[lane] < beyond) & (next[lane] -% merged[lane] <= slack))
  proof low_bits_are_clear(close)
  close.trailing_zeros() >= count
}
