// Finds the nearest records, by going into the nearest of each node's boxes first.

part of tree

data Found { record: Record, squared_distance: Int, position: ProofOnly<Int> = proof_only(0) }

// What a place has to match to be worth a closer look: the worst of the places that are kept.
type Cutoff { squared_distance: Int, importance: Importance }

fn Cutoff.new(worst: Found) -> Cutoff {
  Cutoff { squared_distance: worst.squared_distance, importance: worst.record.importance }
}

// A tie is let through, since a name may decide it. This serves for a box too, given its gap and
// its peak.
inline fn Cutoff.admits(self, squared_distance: Int, importance: Importance) -> Bool {
  (squared_distance < @squared_distance)
    | ((squared_distance == @squared_distance) & (importance >= @importance))
}

type Search {
  query: Query,
  names: [u8],
  // The worst is first, ready to be replaced.
  best: Heap<Found> = Heap(),
  // Until `best` is full, it admits everything within the query's reach.
  cutoff: Cutoff,
}

// Returns the best first.
pub inline fn Tree.nearest(self, names: Str, query: Query) -> List<Neighbor> {
  proved require @is_finished(names), @suits(query)
  claim never panics except ["deep recursion"]
  claim if floats_are_spaced() and query.surface.has_low_gaps() {
    query.is_answer(@spots(names), result)
  }

  // The quick search can't tell just where a limit falls, and finds too few places to need one.
  var neighbors = @quick_search(names, query.unlimited()) else return @exact_search(names, query)
  spec unlimited = neighbors
  if query.within is not none { query.drop_too_far(edit neighbors) }
  proof if floats_are_spaced() {
    answers.near_part_is_answer(query, @spots(names), unlimited, neighbors)
  }

  neighbors
}

fn Tree.exact_search(self, names: Str, query: Query) -> List<Neighbor> {
  spec scene = @scene(names, query)

  proved require scene.is_sound()
  claim never panics except ["deep recursion"]
  claim if query.surface.has_low_gaps() { query.is_answer(@spots(names), result) }

  if query.count == 0 { return [] }

  cutoff = Cutoff { squared_distance: query.squared_reach(), importance: 0 }
  var search = Search { query, names: names.bytes, cutoff }
  proof root_has_all(scene)

  search.visit(self, 0, proof_only(scene))

  spec finished = search
  var best = (take search.best).into_list()
  proof ranking_is_order(best)
  best.sort_with(is_better)
  proof kept_are_whole(scene, finished, best)
  neighbors = List.filled_by(best.size, at => best[at].neighbor(query))
  proof if query.surface.has_low_gaps() { kept_are_answer(scene, finished, best, neighbors) }
  neighbors
}

inline fn Found.neighbor(self, query: Query) -> Neighbor {
  proved require @is_whole(query)
  claim never panics
  claim query.is_neighbor(result, @record.spot())

  query.neighbor(@record.text(), @record.point, @record.importance, @squared_distance)
}

// The squared gaps to a node's boxes, or the squared distances to a leaf's places.
type Squares = [Int; lane_count]

// Stands for the square of a box or a place that has been dealt with. No real one is this large.
const dealt_with = Int.max_value()

// Searches the boxes of a node, the nearest first.
// allow(may-not-terminate): each call goes down a level, and there are at most 13.
simd fn Search.visit(edit self, tree: Tree, number: Size, scene: ProofOnly<Scene>) {
  spec lanes = scene.lanes_of(number)

  proved require scene.is_sound(), identical(tree, scene.tree), number < tree.nodes.size
  proved require @is_right(scene), @has_none_in(lanes)
  claim never panics except ["deep recursion"]
  claim @is_right(scene) and is_searched(old self, self, scene, lanes)

  node = tree.nodes[number]
  var squares = node.squared_gaps(tree.child_count(number), @query)
  proof gaps_are_low(scene, number, squares)
  loop {
    // A place in a box that has been dealt with is kept, or can't be among the best.
    invariant @is_right(scene)
      and is_part_searched(old self, self, scene, lanes, squares, node.peak)
    invariant every lane in tree.child_count(number)..lane_count { squares[lane] == dealt_with }

    lane = @pick_nearest(edit squares, node.peak) else return
    proof child_is_fresh(old self, self, scene, number, squares, lane)
    squares[lane] = dealt_with

    if @can_pass_over_pile(tree, number, lane, scene) { continue }
    if number < tree.first_lowest() {
      @visit(tree, tree.first_child(number) + lane, scene)
    } else {
      @visit_leaf(tree, number, lane, nearest_lane(squares), scene)
    }
  }
}

// Returns the nearest box or place that's still wanted. The cutoff may have tightened since the
// last one, so this first marks those that aren't as dealt with.
inline fn Search.pick_nearest(self, edit squares: Squares, peaks: Row) -> Lane? {
  claim never panics
  claim every lane in 0..lane_count {
    squares[lane]
      == if @wants((old squares)[lane], peaks[lane]) { (old squares)[lane] } else { dealt_with }
  }

  claim match result {
    some(lane) => squares[lane] != dealt_with
    none => every lane in 0..lane_count { squares[lane] == dealt_with }
  }

  for lane in 0..lane_count {
    squares[lane] = if @wants(squares[lane], peaks[lane]) { squares[lane] } else { dealt_with }
  }

  nearest = nearest_lane(squares)
  if squares[nearest] == dealt_with { none } else { nearest }
}

// Whether the box in this lane of a node is a pile whose leader wouldn't be kept (see piles.stet).
inline fn Search.can_pass_over_pile(
  self,
  tree: Tree,
  number: Size,
  lane: Lane,
  scene: ProofOnly<Scene>,
) -> Bool {
  proved require scene.is_sound(), identical(tree, scene.tree), @is_right(scene)
  proved require number < tree.nodes.size, lane < tree.child_count(number)
  claim never panics
  claim if result { @has_settled_lane(scene, number, lane) }

  child = tree.first_child(number) + lane
  some(some(leader)) = tree.leaders.get(child) else return false
  proof leader_is_on_map(scene, child, leader)
  if @would_keep(tree.record(@names, leader), scene) { return false }

  proof passing_loses_nothing(self, scene, number, lane, leader)
  true
}

// Fetches and scans the leaf in this lane of a node. The one in `next_lane` is fetched meanwhile.
inline fn Search.visit_leaf(
  edit self,
  tree: Tree,
  number: Size,
  lane: Lane,
  next_lane: Lane,
  scene: ProofOnly<Scene>,
) {
  spec leaf_number = lane_count * (number - tree.first_lowest()) + lane
  spec slots = scene.slots_of(leaf_number)

  proved require scene.is_sound(), identical(tree, scene.tree), @is_right(scene)
  proved require tree.first_lowest() <= number < tree.nodes.size, lane < tree.child_count(number)
  proved require @has_none_in(slots)
  claim never panics
  claim @is_right(scene) and is_searched(old self, self, scene, slots)

  starts = tree.starts[number - tree.first_lowest()]
  tree.prefetch_leaf(starts, lane)
  prefetch_names(@names, starts, lane)
  tree.prefetch_leaf(starts, next_lane)

  proof leaf_is_in_lane(scene, number, lane)
  proof leaf_is_on_map(scene, leaf_number)
  prove is_readable(tree.leaves[starts.leaf(lane)..])
  @scan(tree.leaf(starts, lane), starts.names[lane], scene, proof_only(leaf_number))
}

inline fn Node.squared_gaps(self, count: LaneCount, query: Query) -> Squares {
  proved require every lane in 0..count { @is_on_map(lane, query.surface.size) }
  claim never panics
  claim every lane in 0..lane_count { (result[lane] == dealt_with) == (lane >= count) }
  claim every lane in 0..count { @is_squared_gap(lane, query, result[lane]) }

  if query.surface.sphere is some(sphere) { return @squared_gaps_on(sphere, count, query.from) }

  var squares = [dealt_with; lane_count]
  for lane in 0..count { squares[lane] = @squared_gap(lane, query) }

  squares
}

// This and `squared_distances_on` measure the unused lanes too, since a whole row is faster than
// part of one.
simd fn Node.squared_gaps_on(self, sphere: Sphere, count: LaneCount, from: Point) -> Squares {
  claim never panics
  claim every lane in 0..lane_count { (result[lane] == dealt_with) == (lane >= count) }
  claim every lane in 0..count { result[lane] == @squared_gap_on(sphere, lane, from) }

  var squares = [dealt_with; lane_count]
  for lane in 0..lane_count {
    metres = sphere.gap(@west[lane], @east[lane], @south[lane], @north[lane], from)
    squares[lane] = if lane < count { metres * metres } else { dealt_with }
  }

  squares
}

inline fn Node.squared_gap(self, lane: Lane, query: Query) -> Int {
  proved require @is_on_map(lane, query.surface.size), query.surface.sphere is none
  claim never panics
  claim result < dealt_with and @is_squared_gap(lane, query, result)

  @rect(lane).squared_gap(query.from, query.surface.size.width)
}

inline fn nearest_lane(squares: Squares) -> Lane {
  claim never panics
  claim every lane in 0..lane_count { squares[result] <= squares[lane] }

  var least = dealt_with
  for lane in 0..lane_count { least = min(least, squares[lane]) }
  masks.bitmask_x16(lane => squares[lane] == least).trailing_zeros()
}

inline fn Search.scan(
  edit self,
  leaf: Leaf,
  names_start: Size,
  scene: ProofOnly<Scene>,
  number: ProofOnly<Int>,
) {
  spec slots = scene.slots_of(number)

  proved require scene.is_sound(),
    scene.is_leaf(number, leaf.bytes, names_start),
    @is_right(scene),
    @has_none_in(slots)
  claim never panics
  claim @is_right(scene) and is_searched(old self, self, scene, slots)

  proof leaf_is_on_map(scene, number)
  importances = leaf.importances()
  var squares = squared_distances(leaf, @query)
  proof distances_are_low(scene, number, squares, importances)

  // Taking the nearest first tightens the cutoff soonest, so that fewer are kept only to be
  // replaced.
  loop {
    // A place that has been dealt with is kept, or can't be among the best.
    invariant @is_right(scene)
      and is_part_searched(old self, self, scene, slots, squares, importances)
    invariant every slot in 0..lane_count {
      squares[slot] == dealt_with or is_slot_square(leaf.bytes, slot, scene.query, squares[slot])
    }

    spec all_squares = squares
    nearest = @pick_nearest(edit squares, importances) else return
    proof dropping_loses_nothing(old self, self, scene, slots, all_squares, squares, importances)

    squared_distance = squares[nearest]
    squares[nearest] = dealt_with
    proof slot_is_sound(scene.tree, scene.names.size, number, nearest)
    record = leaf.record(nearest, @names[names_start..])
    found = Found { record, squared_distance, position: proof_only(lane_count * number + nearest) }
    proof cutoff_is_in_reach(self, scene, squared_distance)
    @keep(found, scene)
  }
}

inline fn squared_distances(leaf: Leaf, query: Query) -> Squares {
  proved require is_leaf_on_map(leaf.bytes, query)
  claim never panics
  claim every slot in 0..lane_count {
    if slot < leaf.count {
      is_slot_square(leaf.bytes, slot, query, result[slot])
    } else {
      result[slot] == dealt_with
    }
  }

  if query.surface.sphere is some(sphere) { return squared_distances_on(sphere, leaf, query.from) }

  (xs, ys) = (leaf.x_offsets(), leaf.y_offsets())
  var squares = [dealt_with; lane_count]
  for slot in 0..leaf.count {
    point = Point { x: leaf.west + xs[slot], y: leaf.south + ys[slot] }
    squares[slot] = geometry.squared_distance(query.from, point, query.surface.size.width)
  }

  squares
}

simd fn squared_distances_on(sphere: Sphere, leaf: Leaf, from: Point) -> Squares {
  proved require is_readable(leaf.bytes)
  proved require every slot in 0..leaf.count {
    x_in(leaf.bytes, slot) < geometry.max_width and y_in(leaf.bytes, slot) < geometry.max_height
  }

  claim never panics
  claim every slot in 0..lane_count {
    result[slot]
      == if slot < leaf.count {
        sphere.squared_metres(from, x_in(leaf.bytes, slot), y_in(leaf.bytes, slot))
      } else {
        dealt_with
      }
  }

  (xs, ys) = (leaf.x_offsets(), leaf.y_offsets())
  var squares = [dealt_with; lane_count]
  for slot in 0..lane_count {
    metres = sphere.metres(from, leaf.west +% xs[slot], leaf.south +% ys[slot])
    squares[slot] = if slot < leaf.count { metres * metres } else { dealt_with }
  }

  squares
}

inline fn Search.wants(self, squared_distance: Int, importance: Importance) -> Bool {
  (importance >= @query.least_importance) & @cutoff.admits(squared_distance, importance)
}

fn Search.would_keep(self, record: Record, scene: ProofOnly<Scene>) -> Bool {
  proved require @is_right(scene), @query.surface.has(record.point.x, record.point.y)
  claim never panics
  claim result or @rejects(record.spot())

  // This is the usual case in a large pile, and saves a globe's trigonometry.
  is_full = @best.size == @query.count
  if is_full and record.point == @worst().record.point { return wins_tie(record, @worst().record) }

  // Its box's gap won't do, since on a globe that can be a metre short.
  squared_distance = @query.surface.squared_distance(@query.from, record.point)
  @wants(squared_distance, record.importance)
    and (not is_full or is_better(Found { record, squared_distance }, @worst()))
}

fn Search.keep(edit self, found: Found, scene: ProofOnly<Scene>) {
  from found
  proved require @is_right(scene), scene.is_found(found), @has_none_in(scene.just(found.position))
  claim never panics
  claim @is_right(scene) and is_searched(old self, self, scene, scene.just(found.position))

  spec items = @best.items()
  proof {
    ranking_is_order(items + [found])
    if items.size > 0 { ranking_is_order(items.with_item_at(0, found)) }
  }

  if @best.size < @query.count {
    @best.push(found, is_worse)
  } else if is_better(found, @worst()) {
    @best.replace_first(found, is_worse)
  }

  if @best.size == @query.count { @cutoff = Cutoff(@worst()) }
  proof keeping_is_right(scene, old self, self, found)
}

fn Search.worst(self) -> Found {
  claim @best.size > 0 and identical(result, @best.items()[0])

  @best.peek() else panic("a query asks for at least one place")
}

inline fn is_worse(a: Found, b: Found) -> Bool { is_better(b, a) }

inline fn is_better(a: Found, b: Found) -> Bool {
  claim result == a.ranks_before(b)

  // Nothing comes ahead of a nearer place, or of one that's as near and more important.
  claim if a.squared_distance != b.squared_distance {
    result == (a.squared_distance < b.squared_distance)
  }

  claim if a.squared_distance == b.squared_distance and a.record.importance != b.record.importance {
    result == (a.record.importance > b.record.importance)
  }

  if a.squared_distance != b.squared_distance { return a.squared_distance < b.squared_distance }
  wins_tie(a.record, b.record)
}

fn wins_tie(a: Record, b: Record) -> Bool {
  if a.importance != b.importance { return a.importance > b.importance }
  (a.name, a.point.x, a.point.y) < (b.name, b.point.x, b.point.y)
}
