// Why the quick search passes over no place, and why what it keeps is the answer.

part of tree

spec fn Scene.suits_quick_search(self) -> Bool {
  @is_sound()
    and @tree.size <= max_quick_size
    and @names.size <= u32.max_value()
    and @query.surface.sphere is none
    and @query.within is none
}

// The place's key could be this one, or a greater one.
spec fn Scene.may_have_key(self, position: Int, key: Int) -> Bool {
  block(key) <= @highest(position)
}

spec fn Scene.highest(self, position: Int) -> Int {
  opaque

  claim result <= 0x6000_0000

  highest_key(@squared_distance(position))
}

// The place is under one of the node's lanes, whose key isn't too high for it.
spec fn Scene.has_gap(self, node: Int, keys: Row, position: Int) -> Bool {
  opaque

  @lane(node, position) >= 0 and @may_have_key(position, keys[@lane(node, position)])
}

proof fn gap_keys_are_gaps(scene: Scene, node: Int, keys: Row) {
  require scene.is_sound(), 0 <= node < scene.tree.nodes.size
  require every lane in 0..child_count_of(scene.tree.root_child_count, node) {
    is_gap_key(keys[lane], scene.tree.nodes[node], lane, scene.query)
  }

  claim every position in 0..scene.end() {
    if scene.wants(position) and scene.lane(node, position) >= 0 {
      scene.has_gap(node, keys, position)
    }
  } by {
    lane_covers_spot(scene, node, position)
  }
}

proof fn all_too_far(scene: Scene, node: Int, keys: Row, bound: u32) {
  require every lane in 0..lane_count { block(bound) <= block(keys[lane]) }
  claim every position in 0..scene.end() {
    if scene.has_gap(node, keys, position) { scene.may_have_key(position, bound) }
  }
}

proof fn one_gap_less(scene: Scene, node: Int, keys: Row, left: Row, taken: Int) {
  require every lane in 0..lane_count { lane == taken or left[lane] == keys[lane] }
  claim every position in 0..scene.end() {
    if scene.has_gap(node, keys, position) {
      scene.has_gap(node, left, position) or scene.lane(node, position) == taken
    }
  }
}

type Firsts = [Int; max_upper_levels]
type Waiting = [Row; max_upper_levels]

spec fn Scene.parent(self, id: Int) -> Int { parent_id(@tree.root_child_count, id) }

// These are the first child and the keys of a node above the lowest, at least `level` levels down.
spec fn Scene.is_level(self, level: Int, first: Int, keys: Row) -> Bool {
  opaque

  (root_child_count, node) = (@tree.root_child_count, @parent(first))
  first == first_child_of(root_child_count, node)
    and level_start(root_child_count, level) <= node < @tree.nodes.size - @tree.starts.size
    and are_lanes(keys, child_count_of(root_child_count, node))
}

spec fn Scene.is_waiting(
  self,
  position: Int,
  firsts: Firsts,
  waiting: Waiting,
  depth: Int,
) -> Bool {
  opaque

  claim depth > 0 or not result

  any level in 0..min(depth, max_upper_levels) {
    @has_gap(@parent(firsts[level]), waiting[level], position)
  }
}

proof fn going_down(
  scene: Scene,
  node: Int,
  keys: Row,
  taken: Int,
  old_firsts: Firsts,
  old_waiting: Waiting,
  firsts: Firsts,
  waiting: Waiting,
  depth: Int,
) {
  spec root_child_count = scene.tree.root_child_count

  require scene.is_sound(), 0 <= depth < max_upper_levels, 0 <= taken
  require level_start(root_child_count, depth)
    <= node
    < scene.tree.nodes.size - scene.tree.starts.size
  require are_lanes(keys, child_count_of(root_child_count, node))
  require every level in 0..depth {
    firsts[level] == old_firsts[level] and waiting[level] == old_waiting[level]
  }

  require firsts[depth] == first_child_of(root_child_count, node)
  require every lane in 0..lane_count {
    waiting[depth][lane] == if lane == taken { no_key } else { keys[lane] }
  }

  claim scene.is_level(depth, firsts[depth], waiting[depth])
  claim level_start(root_child_count, depth + 1) <= firsts[depth]
  claim every position in 0..scene.end() {
    if scene.is_waiting(position, old_firsts, old_waiting, depth)
        or scene.has_gap(node, keys, position) {
      scene.is_waiting(position, firsts, waiting, depth + 1) or scene.lane(node, position) == taken
    }
  }
}

proof fn going_up(scene: Scene, firsts: Firsts, waiting: Waiting, depth: Int, bound: u32) {
  require 0 < depth <= max_upper_levels,
    every lane in 0..lane_count { bound <= waiting[depth - 1][lane] }
  claim every position in 0..scene.end() {
    if scene.is_waiting(position, firsts, waiting, depth) {
      scene.is_waiting(position, firsts, waiting, depth - 1) or scene.may_have_key(position, bound)
    }
  }
}

proof fn going_across(
  scene: Scene,
  firsts: Firsts,
  old_waiting: Waiting,
  waiting: Waiting,
  depth: Int,
  key: u32,
) {
  spec (top, taken) = (depth - 1, key % 16)

  require scene.is_sound(),
    0 < depth <= max_upper_levels,
    scene.is_level(top, firsts[top], old_waiting[top])
  require key != no_key, rows.has(old_waiting[top], key)
  require every level in 0..top { waiting[level] == old_waiting[level] }
  require every lane in 0..lane_count {
    waiting[top][lane] == if lane == taken { no_key } else { old_waiting[top][lane] }
  }

  claim scene.is_level(top, firsts[top], waiting[top])
  claim level_start(scene.tree.root_child_count, depth)
    <= firsts[top] + taken
    < scene.tree.nodes.size
  claim every position in 0..scene.end() {
    if scene.is_waiting(position, firsts, old_waiting, depth) {
      scene.is_waiting(position, firsts, waiting, depth)
        or scene.lane(firsts[top] + taken, position) >= 0
    }
  }

  lane_has_node(scene, scene.parent(firsts[top]), taken)
}

// The lane has the slot's place, but for any wrapping.
spec fn Places.is_slot(self, slot: Lane, bytes: [u8], names_start: Int) -> Bool {
  @x[slot] == x_in(bytes, slot) % (1 << 32)
    and @y[slot] == y_in(bytes, slot) % (1 << 32)
    and @importance[slot] == importance_in(bytes, slot)
    and @name_start[slot] == (names_start + names_before(bytes, slot)) % (1 << 32)
    and @name_end[slot] == (names_start + names_before(bytes, slot + 1)) % (1 << 32)
}

spec fn Places.spot(self, names: [u8], lane: Lane) -> Spot {
  named_spot(names, @x[lane], @y[lane], @importance[lane], @name_start[lane], @name_end[lane])
}

spec fn named_spot(names: [u8], x: Int, y: Int, importance: Int, start: Int, end: Int) -> Spot {
  opaque

  Spot {
    x,
    y,
    importance,
    name: if 0 <= start <= end <= names.size { names[start..end] } else { [] },
  }
}

spec fn Places.has_lane(self, lane: Lane, other: Places, source: Lane) -> Bool {
  @x[lane] == other.x[source]
    and @y[lane] == other.y[source]
    and @importance[lane] == other.importance[source]
    and @name_start[lane] == other.name_start[source]
    and @name_end[lane] == other.name_end[source]
}

spec fn Scene.has_block(self, position: Int, key_block: Int) -> Bool {
  opaque

  claim if result { key_block <= @highest(position) }

  is_key_for(key_block, @squared_distance(position)) and key_block <= @highest(position)
}

// The lane has a place that the query wants, and this is its key.
spec fn Scene.is_kept(self, position: Int, key: Int, places: Places, lane: Lane) -> Bool {
  @wants(position)
    and @has_block(position, block(key))
    and places.spot(@names, lane) == @spot(position)
    and is_name(@names, places.name_start[lane], places.name_end[lane])
}

// A Neighbor can be made of the lane.
spec fn Places.is_whole(self, names: [u8], query: Query, lane: Lane) -> Bool {
  query.fits(@x[lane], @y[lane]) and is_name(names, @name_start[lane], @name_end[lane])
}

proof fn kept_is_whole(scene: Scene, position: Int, key: Int, places: Places, lane: Lane) {
  require scene.is_sound(), scene.is_kept(position, key, places, lane)
  claim places.is_whole(scene.names, scene.query, lane)

  wanted_is_whole(scene, position)
}

spec fn Scene.is_keyed(self, position: Int, places: Places, keys: Row, slot: Lane) -> Bool {
  if @wants(position) {
    keys[slot] % 32 == slot and @is_kept(position, keys[slot], places, slot)
  } else {
    keys[slot] == no_key
  }
}

spec fn Scene.are_keys(self, number: Int, places: Places, keys: Row) -> Bool {
  opaque

  every slot in 0..lane_count { @is_keyed(lane_count * number + slot, places, keys, slot) }
}

proof fn slot_is_keyed(scene: Scene, number: Int, places: Places, keys: Row, slot: Lane) {
  spec (bytes, position) = (leaf_bytes(scene.tree.leaves, number), lane_count * number + slot)

  require scene.suits_quick_search(), 0 <= number < scene.tree.leaf_total()
  require places.is_slot(slot, bytes, names_offset(scene.tree.leaves, number))
  require if slot < count_in(bytes) and places.importance[slot] >= scene.query.least_importance {
    keys[slot] % 32 == slot
      and is_key_for(keys[slot], scene.query.squared_distance(places.x[slot], places.y[slot]))
  } else {
    keys[slot] == no_key
  }

  claim scene.is_keyed(position, places, keys, slot)

  if scene.wants(position) {
    leaf_is_sound(scene.tree, scene.names.size, number)
    name_is_whole(scene.tree, scene.names, number, slot)
  }
}

// What a keeper owes the walk for a leaf, which it answers with a bound.
spec fn is_visit<K: Keeper>(before: K, after: K, scene: Scene, number: Int, bound: Int) -> Bool {
  allows_bound(after, scene, bound) and every position in 0..scene.end() {
    if scene.wants(position)
        and (before.has_settled(scene, position) or position / lane_count == number) {
      after.has_settled(scene, position)
    }
  }
}

proof fn few_bits(bits: u16) {
  claim bits.count_ones() != 0 or bits == 0 by bits
  claim every a in 0..16 {
    every b in 0..16 {
      if has_bit(bits, a) and has_bit(bits, b) and a != b { bits.count_ones() > 1 }
    }
  } by bits
}

proof fn low_bits_are_clear(bits: u16) {
  claim every lane in 0..16 { lane >= bits.trailing_zeros() or not has_bit(bits, lane) } by bits
}

proof fn nearest_is_settled(
  scene: Scene,
  before: Nearest,
  after: Nearest,
  number: Int,
  places: Places,
  keys: Row,
  least: u32,
  close: u16,
) {
  spec is_better = least < before.best

  require before.is_right(scene), scene.are_keys(number, places, keys)
  require rows.has(keys, least), after.best == min(before.best, least)
  require after.position
    == if is_better { lane_count * number + least % 16 } else { before.position }
  require after.kept.has_lane(
    after.best % 16,
    if is_better { places } else { before.kept },
    after.best % 16,
  )
  require every lane in 0..lane_count { has_bit(close, lane) == (keys[lane] <= after.best + slack) }
  require if after.is_sure {
    before.is_sure and close.count_ones() + Int(before.best <= after.best + slack) == 1
  }

  claim after.is_right(scene)
  claim is_visit(before, after, scene, number, if after.is_sure { after.best + slack } else { 0 })

  if is_better {
    prove keys[least % 16] == least and scene.is_keyed(after.position, places, keys, least % 16)
  }

  prove every position in 0..scene.end() {
    if scene.wants(position) and position / lane_count == number {
      after.has_settled(scene, position)
    }
  }
}

// A place whose key is `slack` or more above another's ranks after it.
proof fn far_ranks_after(scene: Scene, near: Int, key: u32, far: Int) {
  require floats_are_spaced(),
    scene.has_block(near, block(key)),
    scene.may_have_key(far, key + slack)
  claim near != far and not scene.query.outranks(scene.spot(far), scene.spot(near))

  slack_separates(block(key), scene.squared_distance(near), scene.squared_distance(far))
}

proof fn nearest_is_answer(scene: Scene, one: Nearest, found: [Neighbor]) {
  require floats_are_spaced(),
    scene.is_sound(),
    scene.query.count == 1,
    one.is_sure,
    one.is_right(scene)
  require every position in 0..scene.end() {
    if scene.wants(position) { one.has_settled(scene, position) }
  }

  require found.size == Int(one.best != beyond)
  require every neighbor in found {
    scene.query.is_neighbor(neighbor, one.kept.spot(scene.names, one.best % 16))
  }

  claim scene.query.is_answer(scene.tree.spots(scene.names), found)

  if one.best == beyond {
    choice_is_answer(scene, [], found)
  } else {
    prove every position in 0..scene.end() {
      if scene.wants(position) and position != one.position {
        not scene.query.outranks(scene.spot(position), scene.spot(one.position))
      }
    } by {
      far_ranks_after(scene, one.position, one.best, position)
    }

    choice_is_answer(scene, [one.position], found)
  }
}

// Each of the first `count` keys is at least `slack` below the next, if there is a next.
spec fn are_apart(keys: Row, count: Lane) -> Bool {
  every lane in 0..count {
    keys[lane + 1] >= beyond or block(keys[lane]) + slack <= block(keys[lane + 1])
  }
}

spec fn NearestFew.keeps_lane(self, scene: Scene, lane: Lane) -> Bool {
  @positions.items.size == lane_count
    and (@best[lane] >= beyond
      or (@best[lane] % 32 == kept_bit + lane
        and scene.is_kept(@positions.items[lane], @best[lane], @kept, lane)))
}

spec fn NearestFew.keeps_its_places(self, scene: Scene) -> Bool {
  every lane in 0..lane_count { @keeps_lane(scene, lane) }
}

spec fn NearestFew.has(self, position: Int) -> Bool {
  opaque

  any lane in 0..@count {
    @best[lane] < beyond and @positions.items.get(lane) == position
  }
}

spec fn is_merge(merged: Row, best: Row, keys: Row) -> Bool {
  opaque

  claim if result { rows.is_sorted(merged) }

  rows.is_sorted(merged) and every lane in 0..lane_count {
    merged[lane] <= best[lane]
      and (rows.has(best, merged[lane]) or rows.has(keys, merged[lane]))
      and (rows.has(merged, best[lane]) or merged[15] <= best[lane])
      and (rows.has(merged, keys[lane]) or merged[15] <= keys[lane])
  }
}

// The position of the place that has this key.
spec fn source_of(key: u32, number: Int, positions: [Int]) -> Int {
  if key % 32 >= kept_bit { positions.get(key % 16) else 0 } else { lane_count * number + key % 16 }
}

spec fn moved_positions(merged: Row, number: Int, positions: [Int]) -> [Int] {
  opaque

  claim result.size == lane_count
  claim every lane in 0..lane_count { result[lane] == source_of(merged[lane], number, positions) }

  range_list(0, lane_count).map(lane => source_of(merged[lane], number, positions))
}

// `after` has taken in `merged`.
spec fn has_taken(before: NearestFew, after: NearestFew, number: Int, merged: Row) -> Bool {
  after.count == before.count
    and after.positions.items == moved_positions(merged, number, before.positions.items)
    and (not after.is_sure or (before.is_sure and are_apart(merged, before.count)))
    and every lane in 0..lane_count { after.best[lane] == block(merged[lane]) + kept_bit + lane }
}

proof fn lane_is_kept(
  scene: Scene,
  before: NearestFew,
  after: NearestFew,
  number: Int,
  places: Places,
  keys: Row,
  merged: Row,
  lane: Lane,
) {
  spec (key, source) = (merged[lane], merged[lane] % 16)

  require before.keeps_its_places(scene), scene.are_keys(number, places, keys)
  require rows.has(before.best, key) or rows.has(keys, key),
    has_taken(before, after, number, merged)
  require after.kept.has_lane(lane, if key % 32 >= kept_bit { before.kept } else { places }, source)

  claim after.keeps_lane(scene, lane)
}

// A key that went into the merge is among the first, or else is well above the last of those.
proof fn key_is_settled(
  scene: Scene,
  before: NearestFew,
  after: NearestFew,
  number: Int,
  merged: Row,
  key: u32,
  position: Int,
) {
  require has_taken(before, after, number, merged), rows.is_sorted(merged)
  require rows.has(merged, key) or merged[15] <= key
  require scene.may_have_key(position, key),
    position == source_of(key, number, before.positions.items)
  claim after.has_settled(scene, position)
}

proof fn few_are_settled(
  scene: Scene,
  before: NearestFew,
  after: NearestFew,
  number: Int,
  places: Places,
  keys: Row,
  merged: Row,
) {
  require before.is_right(scene), scene.are_keys(number, places, keys)
  require is_merge(merged, before.best, keys), has_taken(before, after, number, merged)
  require every lane in 0..lane_count {
    after.kept.has_lane(
      lane,
      if merged[lane] % 32 >= kept_bit { before.kept } else { places },
      merged[lane] % 16,
    )
  }

  claim after.is_right(scene)
  claim is_visit(
    before,
    after,
    scene,
    number,
    if after.is_sure { min(merged[after.count - 1], beyond) + slack } else { 0 },
  )

  prove every lane in 0..lane_count { after.keeps_lane(scene, lane) } by {
    lane_is_kept(scene, before, after, number, places, keys, merged, lane)
  }

  prove every position in 0..scene.end() {
    if scene.wants(position) and position / lane_count == number {
      after.has_settled(scene, position)
    }
  } by {
    slot = position % lane_count

    key_is_settled(scene, before, after, number, merged, keys[slot], position)
  }

  prove every position in 0..scene.end() {
    if before.has_settled(scene, position) { after.has_settled(scene, position) }
  } by {
    stays_settled(scene, before, after, number, keys, merged, position)
  }
}

proof fn stays_settled(
  scene: Scene,
  before: NearestFew,
  after: NearestFew,
  number: Int,
  keys: Row,
  merged: Row,
  position: Int,
) {
  require before.keeps_its_places(scene), before.has_settled(scene, position)
  require is_merge(merged, before.best, keys), has_taken(before, after, number, merged)
  claim after.has_settled(scene, position)

  if before.has(position) { unfold before.has(position) }
}

proof fn few_are_answer(scene: Scene, few: NearestFew, found: [Neighbor]) {
  require floats_are_spaced(), scene.is_sound(), few.is_sure, few.is_right(scene)
  require every position in 0..scene.end() {
    if scene.wants(position) { few.has_settled(scene, position) }
  }

  require found.size <= few.count,
    every lane in 0..few.count { (lane < found.size) == (few.best[lane] < beyond) }
  require every lane, neighbor in found {
    scene.query.is_neighbor(neighbor, few.kept.spot(scene.names, lane))
  }

  claim scene.query.is_answer(scene.tree.spots(scene.names), found)

  prove few.keeps_lane(scene, 0)

  chosen = few.positions.items[..found.size]
  prove every lane in 0..found.size { scene.is_kept(chosen[lane], few.best[lane], few.kept, lane) }

  prove every later in 0..found.size {
    every earlier in 0..later {
      chosen[earlier] != chosen[later]
        and not scene.query.outranks(scene.spot(chosen[later]), scene.spot(chosen[earlier]))
    }
  } by {
    far_ranks_after(scene, chosen[earlier], few.best[earlier], chosen[later])
  }

  prove every position in 0..scene.end() {
    if scene.wants(position) and not chosen.has(position) {
      found.size == few.count and scene.may_have_key(position, few.best[few.count - 1] + slack)
    }
  }

  choice_is_answer(scene, chosen, found)
}
