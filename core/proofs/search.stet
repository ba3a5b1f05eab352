// Why the exact search keeps just the best places.
//
// A node, a leaf and a single place are all searched alike here. Each is given as a list of
// `lanes`, which says for every position which of its lanes that's in, or has -1.

part of tree

spec fn Scene.lanes_of(self, node: Int) -> [Int] {
  opaque

  claim result.size == max(@end(), 0)
  claim every position, lane in result { lane == @lane(node, position) }

  range_list(0, @end()).map(position => @lane(node, position))
}

spec fn Scene.slots_of(self, number: Int) -> [Int] {
  opaque

  claim result.size == max(@end(), 0)
  claim every position, slot in result {
    slot == if position / lane_count == number { position % lane_count } else { -1 }
  }

  range_list(0, @end())
    .map(position => if position / lane_count == number { position % lane_count } else { -1 })
}

spec fn Scene.just(self, only: Int) -> [Int] {
  opaque

  claim result.size == max(@end(), 0)
  claim every position, lane in result {
    lane == if position == only { 0 } else { -1 }
  }

  range_list(0, @end()).map(position => if position == only { 0 } else { -1 })
}

spec fn Found.ranks_before(self, other: Found) -> Bool {
  ranks_before(@squared_distance, @record.spot(), other.squared_distance, other.record.spot())
}

proof fn finds_are_ordered(a: Found, b: Found, c: Found) {
  claim not (is_better(a, b) and is_better(b, a))
  claim not is_better(a, c) or is_better(a, b) or is_better(b, c)
}

proof fn ranking_is_order(items: [Found]) {
  claim is_strict_weak_order(items, is_better) and is_strict_weak_order(items, is_worse)
}

spec fn Scene.is_found(self, found: Found) -> Bool {
  @wants(found.position)
    and found.record.spot() == @spot(found.position)
    and found.squared_distance == @squared_distance(found.position)
}

spec fn times_in(items: [Found], position: Int) -> Int {
  items.count(found => found.position == position)
}

spec fn Search.times_kept(self, position: Int) -> Int {
  opaque

  claim result >= 0

  times_in(@best.items(), position)
}

spec fn Search.has_cutoff(self) -> Bool {
  items = @best.items()
  if items.size > 0 and items.size == @query.count {
    @cutoff.squared_distance == items[0].squared_distance
      and @cutoff.importance == items[0].record.importance
  } else {
    @cutoff.squared_distance == @query.squared_reach() and @cutoff.importance == 0
  }
}

spec fn Search.is_right(self, scene: Scene) -> Bool {
  opaque

  claim if result { @query == scene.query and @names == scene.names }

  items = @best.items()
  @query == scene.query
    and @names == scene.names
    and 0 < @query.count
    and items.size <= @query.count
    and is_heap(items, is_worse)
    and @has_cutoff()
    and (every found in items { scene.is_found(found) })
    and every position in 0..scene.end() { @times_kept(position) <= 1 }
}

// The place is kept, or else there are enough, and it's no better than the worst of them.
// Nothing is promised if a gap can be too large.
spec fn Search.has_settled(self, scene: Scene, position: Int) -> Bool {
  opaque

  items = @best.items()
  not scene.query.surface.has_low_gaps()
    or @times_kept(position) > 0
    or (items.size > 0 and items.size == @query.count and not scene.beats(position, items[0]))
}

spec fn Scene.beats(self, position: Int, found: Found) -> Bool {
  ranks_before(
    @squared_distance(position),
    @spot(position),
    found.squared_distance,
    found.record.spot(),
  )
}

spec fn Search.has_none_in(self, lanes: [Int]) -> Bool {
  opaque

  every position, lane in lanes { lane < 0 or @times_kept(position) == 0 }
}

// Every place in the lanes is now settled, and no other has been taken or lost.
spec fn is_searched(before: Search, after: Search, scene: Scene, lanes: [Int]) -> Bool {
  opaque

  every position, lane in lanes {
    (lane >= 0 or after.times_kept(position) <= before.times_kept(position))
      and if scene.wants(position) and (lane >= 0 or before.has_settled(scene, position)) {
        after.has_settled(scene, position)
      }
  }
}

// The place is no nearer than its lane's gap, and no more important than its peak.
spec fn Scene.is_within(self, position: Int, lane: Int, squares: Squares, peaks: Row) -> Bool {
  0 <= lane < lane_count
    and squares[lane] != dealt_with
    and (squares[lane] <= @squared_distance(position) or not @query.surface.has_low_gaps())
    and @spot(position).importance <= peaks[lane]
}

spec fn Scene.is_all_within(self, lanes: [Int], squares: Squares, peaks: Row) -> Bool {
  opaque

  every position, lane in lanes {
    lane < lane_count
      and if lane >= 0 and @wants(position) { @is_within(position, lane, squares, peaks) }
  }
}

// The same as `is_searched`, for just the lanes that have been dealt with.
spec fn is_part_searched(
  before: Search,
  after: Search,
  scene: Scene,
  lanes: [Int],
  squares: Squares,
  peaks: Row,
) -> Bool {
  opaque

  every position, lane in lanes {
    is_on_course(before, after, scene, position, lane, squares, peaks)
  }
}

spec fn is_on_course(
  before: Search,
  after: Search,
  scene: Scene,
  position: Int,
  lane: Int,
  squares: Squares,
  peaks: Row,
) -> Bool {
  if lane >= lane_count { return false }
  if lane < 0 {
    after.times_kept(position) <= before.times_kept(position)
      and if scene.wants(position) and before.has_settled(scene, position) {
        after.has_settled(scene, position)
      }
  } else if squares[lane] == dealt_with {
    not scene.wants(position) or after.has_settled(scene, position)
  } else {
    after.times_kept(position) == 0
      and (not scene.wants(position) or scene.is_within(position, lane, squares, peaks))
  }
}

proof fn dropping_loses_nothing(
  before: Search,
  after: Search,
  scene: Scene,
  lanes: [Int],
  old_squares: Squares,
  squares: Squares,
  peaks: Row,
) {
  require after.is_right(scene), is_part_searched(before, after, scene, lanes, old_squares, peaks)
  require every lane in 0..lane_count {
    squares[lane]
      == if after.wants(old_squares[lane], peaks[lane]) { old_squares[lane] } else { dealt_with }
  }

  claim is_part_searched(before, after, scene, lanes, squares, peaks)
}

// The inner lanes have just the positions of this one of the outer lanes.
spec fn fills_lane(inner: [Int], lanes: [Int], taken: Int) -> Bool {
  opaque

  inner.size == lanes.size
    and every position, lane in lanes { (lane == taken) == (inner[position] >= 0) }
}

proof fn cutoff_is_in_reach(search: Search, scene: Scene, squared_distance: Int) {
  require search.is_right(scene), squared_distance <= search.cutoff.squared_distance
  claim scene.query.reaches(squared_distance)
}

// No point in the lane's box is nearer than this.
spec fn Node.is_squared_gap(self, lane: Lane, query: Query, square: Int) -> Bool {
  opaque

  not query.surface.has_low_gaps() or every point: Point {
    if @west[lane] <= point.x <= @east[lane] and @south[lane] <= point.y <= @north[lane] {
      square <= query.squared_distance(point.x, point.y)
    }
  }
}

spec fn Node.squared_gap_on(self, sphere: Sphere, lane: Lane, from: Point) -> Int {
  metres = sphere.gap(@west[lane], @east[lane], @south[lane], @north[lane], from)
  metres * metres
}

proof fn gaps_are_low(scene: Scene, number: Int, squares: Squares) {
  require scene.is_sound(), 0 <= number < scene.tree.nodes.size
  require every lane in 0..child_count_of(scene.tree.root_child_count, number) {
    squares[lane] != dealt_with
      and scene.tree.nodes[number].is_squared_gap(lane, scene.query, squares[lane])
  }

  claim scene.is_all_within(scene.lanes_of(number), squares, scene.tree.nodes[number].peak)

  node = scene.tree.nodes[number]
  prove every position, lane in scene.lanes_of(number) {
    if lane >= 0 and scene.wants(position) { scene.is_within(position, lane, squares, node.peak) }
  } by {
    lane_covers_spot(scene, number, position)
  }
}

proof fn node_is_in_lane(scene: Scene, node: Int, lane: Int) {
  spec child = first_child_of(scene.tree.root_child_count, node) + lane

  require scene.is_sound(), 0 <= node < scene.tree.nodes.size - scene.tree.starts.size
  require 0 <= lane < child_count_of(scene.tree.root_child_count, node)

  claim child < scene.tree.nodes.size
    and fills_lane(scene.lanes_of(child), scene.lanes_of(node), lane)

  lane_has_node(scene, node, lane)
}

// This is the leaf's number, its bytes and where its names start.
spec fn Scene.is_leaf(self, number: Int, bytes: [u8], names_start: Int) -> Bool {
  0 <= number < @tree.leaf_total()
    and bytes == leaf_bytes(@tree.leaves, number)
    and names_start == names_offset(@tree.leaves, number)
}

proof fn leaf_is_in_lane(scene: Scene, node: Int, lane: Int) {
  spec index = node - (scene.tree.nodes.size - scene.tree.starts.size)
  spec number = lane_count * index + lane

  require scene.is_sound(), 0 <= index < scene.tree.starts.size
  require 0 <= lane < child_count_of(scene.tree.root_child_count, node)

  claim fills_lane(scene.slots_of(number), scene.lanes_of(node), lane)
  claim scene.is_leaf(
    number,
    from_byte(
      scene.tree.leaves,
      scene.tree.starts[index].first_leaf + scene.tree.starts[index].leaf_offsets[lane],
    ),
    scene.tree.starts[index].names[lane],
  )

  leaf_is_sound(scene.tree, scene.names.size, number)
}

// Nothing is kept yet from the node or the leaf in a lane that hasn't been dealt with.
proof fn child_is_fresh(
  before: Search,
  after: Search,
  scene: Scene,
  node: Int,
  squares: Squares,
  lane: Lane,
) {
  spec (tree, lanes) = (scene.tree, scene.lanes_of(node))
  spec index = node - (tree.nodes.size - tree.starts.size)
  spec inner = if index < 0 {
    scene.lanes_of(first_child_of(tree.root_child_count, node) + lane)
  } else {
    scene.slots_of(lane_count * index + lane)
  }

  require scene.is_sound(), 0 <= node < tree.nodes.size
  require lane < child_count_of(tree.root_child_count, node), squares[lane] != dealt_with
  require is_part_searched(before, after, scene, lanes, squares, tree.nodes[node].peak)

  claim fills_lane(inner, lanes, lane) and after.has_none_in(inner)

  if index < 0 { node_is_in_lane(scene, node, lane) } else { leaf_is_in_lane(scene, node, lane) }
}

spec fn is_leaf_on_map(bytes: [u8], query: Query) -> Bool {
  is_readable(bytes)
    and every slot in 0..count_in(bytes) { query.surface.has(x_in(bytes, slot), y_in(bytes, slot)) }
}

proof fn leaf_is_on_map(scene: Scene, number: Int) {
  require scene.is_sound(), 0 <= number < scene.tree.leaf_total()
  claim is_leaf_on_map(leaf_bytes(scene.tree.leaves, number), scene.query)
  claim names_offset(scene.tree.leaves, number) <= scene.names.size

  leaf_is_sound(scene.tree, scene.names.size, number)
}

spec fn is_slot_square(bytes: [u8], slot: Int, query: Query, square: Int) -> Bool {
  slot < count_in(bytes)
    and square < dealt_with
    and square == query.squared_distance(x_in(bytes, slot), y_in(bytes, slot))
}

proof fn distances_are_low(scene: Scene, number: Int, squares: Squares, importances: Row) {
  spec bytes = leaf_bytes(scene.tree.leaves, number)

  require every slot in 0..lane_count {
    importances[slot] == importance_in(bytes, slot)
      and (slot >= count_in(bytes) or is_slot_square(bytes, slot, scene.query, squares[slot]))
  }

  claim scene.is_all_within(scene.slots_of(number), squares, importances)
}

// The heap has taken the place if there was room, or else in place of a worse one.
spec fn is_offered(items: [Found], kept: [Found], count: Int, found: Found) -> Bool {
  if items.size < count { return is_permutation(kept, items + [found]) }
  if items.size > 0 and found.ranks_before(items[0]) {
    is_permutation(kept, items.with_item_at(0, found))
  } else {
    identical(kept, items)
  }
}

proof fn offer_counts(items: [Found], kept: [Found], count: Int, found: Found, position: Int) {
  require is_offered(items, kept, count, found)
  claim if items.size < count {
    times_in(kept, position) == times_in(items, position) + Int(found.position == position)
  } else if items.size > 0 and found.ranks_before(items[0]) {
    times_in(kept, position)
      == times_in(items, position)
        + Int(found.position == position)
        - Int(items[0].position == position)
  } else {
    times_in(kept, position) == times_in(items, position)
  }
}

proof fn worst_is_first(items: [Found]) {
  require is_heap(items, is_worse)
  claim every item in items { not items[0].ranks_before(item) }
}

proof fn keeping_is_right(scene: Scene, before: Search, after: Search, found: Found) {
  spec (items, kept, count) = (before.best.items(), after.best.items(), before.query.count)

  require before.is_right(scene),
    scene.is_found(found),
    before.has_none_in(scene.just(found.position))
  require after.query == before.query, after.names == before.names, after.has_cutoff()
  require is_heap(kept, is_worse), is_offered(items, kept, count, found)

  claim after.is_right(scene) and is_searched(before, after, scene, scene.just(found.position))

  prove every position in 0..scene.end() {
    after.times_kept(position) <= before.times_kept(position) + Int(position == found.position)
  } by {
    offer_counts(items, kept, count, found, position)
  }

  // The worst gets no worse.
  if items.size == count {
    worst_is_first(items)
    finds_are_ordered(found, items[0], items[0])
    prove not items[0].ranks_before(kept[0])
  }

  prove every position in 0..scene.end() {
    if position == found.position or before.has_settled(scene, position) {
      after.has_settled(scene, position)
    }
  }
}

proof fn twice_is_counted(items: [Found], earlier: Int, later: Int) {
  require 0 <= earlier < later < items.size, items[earlier].position == items[later].position
  claim times_in(items, items[later].position) > 1
}

// A Neighbor can be made of it.
spec fn Found.is_whole(self, query: Query) -> Bool {
  query.fits(@record.point.x, @record.point.y)
    and is_utf8(@record.name)
    and @squared_distance == query.squared_distance(@record.point.x, @record.point.y)
}

proof fn kept_are_whole(scene: Scene, search: Search, best: [Found]) {
  require scene.is_sound(), search.is_right(scene), is_permutation(best, search.best.items())
  claim every found in best { found.is_whole(scene.query) } by {
    wanted_is_whole(scene, found.position)
  }
}

proof fn kept_are_answer(scene: Scene, search: Search, best: [Found], neighbors: [Neighbor]) {
  spec items = search.best.items()

  require scene.is_sound(), search.is_right(scene), is_permutation(best, items)
  require scene.query.surface.has_low_gaps()
  require every position in 0..scene.end() {
    if scene.wants(position) { search.has_settled(scene, position) }
  }

  require every later in 0..best.size {
    every earlier in 0..later { not is_better(best[later], best[earlier]) }
  }

  require neighbors.size == best.size
  require every at, neighbor in neighbors {
    scene.query.is_neighbor(neighbor, best[at].record.spot())
  }

  claim scene.query.is_answer(scene.tree.spots(scene.names), neighbors)

  worst_is_first(items)
  chosen = best.map(found => Int(found.position))
  prove every found in best { scene.is_found(found) and not items[0].ranks_before(found) }
  prove every position in 0..scene.end() { times_in(best, position) == search.times_kept(position) }

  prove every later in 0..best.size {
    every earlier in 0..later { chosen[earlier] != chosen[later] }
  } by {
    twice_is_counted(best, earlier, later)
  }

  prove every position in 0..scene.end() {
    if scene.wants(position) and not chosen.has(position) {
      items.size == scene.query.count and not scene.beats(position, items[0])
    }
  }

  choice_is_answer(scene, chosen, neighbors)
}
