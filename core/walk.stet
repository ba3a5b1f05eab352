// Takes the quick search to each leaf that could have a better place, the nearest first.

part of tree

// Every search clears a row for each level of nodes above the lowest, so there's room for only this
// many. That covers 2^32 places, and the exact search takes any more.
const max_upper_levels = 6
const max_quick_size = 1 << 32

// Unpacked places. A name is a range of the tree's names.
type Places { x: Row, y: Row, importance: Row, name_start: Row, name_end: Row }

// Keeps the best places that it has been shown.
trait Keeper {
  spec is_right(self, scene: Scene) -> Bool

  // The place is kept, or it's sure not to be among the best, or the keeper has given up.
  spec has_settled(self, scene: Scene, position: Int) -> Bool

  // Takes a leaf's places and their keys. From then on, only boxes with a key below the result are
  // gone into.
  visit(
    edit self,
    places: Places,
    keys: Row,
    scene: ProofOnly<Scene>,
    number: ProofOnly<Int>,
  ) -> u32
    proved require @is_right(scene), scene.are_keys(number, places, keys)
    claim never panics
    claim @is_right(scene) and is_visit(old self, self, scene, number, result)
}

// The keeper has no use for a place whose key is at the bound or above.
spec fn allows_bound<K: Keeper>(keeper: K, scene: Scene, bound: Int) -> Bool {
  every position in 0..scene.end() {
    if scene.wants(position) and scene.may_have_key(position, bound) {
      keeper.has_settled(scene, position)
    }
  }
}

inline fn Tree.walk<K: Keeper>(self, names: Str, query: Query, edit keeper: K) {
  spec scene = @scene(names, query)

  proved require scene.suits_quick_search(), keeper.is_right(scene)
  claim never panics
  claim keeper.is_right(scene)

  // No place is passed over.
  claim every position in 0..scene.end() {
    if scene.wants(position) { keeper.has_settled(scene, position) }
  }

  // For each node on the way down, the keys of the children that are left, and its first child.
  var waiting = [[u32(0); lane_count]; max_upper_levels], first_children = [0; max_upper_levels]
  var depth = 0, number: Size = 0, bound = beyond
  proof root_has_all(scene)
  loop {
    invariant 0 <= depth <= max_upper_levels
      and level_start(@root_child_count, depth) <= number < @nodes.size
    invariant every level in 0..depth {
      scene.is_level(level, first_children[level], waiting[level])
    }

    // Each place is settled, or is under this node, or is under a box that's waiting.
    invariant keeper.is_right(scene) and allows_bound(keeper, scene, bound)
    invariant every position in 0..scene.end() {
      if scene.wants(position) {
        keeper.has_settled(scene, position)
          or scene.lane(number, position) >= 0
          or scene.is_waiting(position, first_children, waiting, depth)
      }
    }

    if number >= @first_lowest() {
      bound = @walk_leaves(names, number, query, bound, edit keeper)
    } else {
      (keys, nearest) = @gaps(number, query, proof_only(scene))
      if nearest < bound {
        // There's always room for another level.
        prove depth < max_upper_levels
        proof lane_has_node(scene, number, lane_of(nearest))
        spec (old_firsts, old_waiting) = (first_children, waiting)
        waiting[depth] = without(keys, nearest)
        first_children[depth] = @first_child(number)
        proof going_down(
          scene,
          number,
          keys,
          lane_of(nearest),
          old_firsts,
          old_waiting,
          first_children,
          waiting,
          depth,
        )
        number = @first_child(number) + lane_of(nearest)
        depth += 1
        continue
      }

      proof all_too_far(scene, number, keys, bound)
    }

    while depth > 0 and masks.bitmask_x16(lane => waiting[depth - 1][lane] < bound) == 0 {
      invariant every position in 0..scene.end() {
        if scene.wants(position) {
          keeper.has_settled(scene, position)
            or scene.is_waiting(position, first_children, waiting, depth)
        }
      }

      proof going_up(scene, first_children, waiting, depth, bound)
      depth -= 1
    }

    if depth == 0 { return }

    next = rows.least(waiting[depth - 1])
    spec old_waiting = waiting
    waiting[depth - 1] = without(waiting[depth - 1], next)
    proof going_across(scene, first_children, old_waiting, waiting, depth, next)
    number = first_children[depth - 1] + lane_of(next)
  }
}

// Does the same for the leaves of one node, and returns the last bound.
inline fn Tree.walk_leaves<K: Keeper>(
  self,
  names: Str,
  number: Size,
  query: Query,
  first_bound: u32,
  edit keeper: K,
) -> u32 {
  spec scene = @scene(names, query)

  proved require scene.suits_quick_search(), @first_lowest() <= number < @nodes.size
  proved require keeper.is_right(scene), allows_bound(keeper, scene, first_bound)
  claim never panics
  claim keeper.is_right(scene) and allows_bound(keeper, scene, result)
  claim every position in 0..scene.end() {
    if scene.wants(position)
        and ((old keeper).has_settled(scene, position) or scene.lane(number, position) >= 0) {
      keeper.has_settled(scene, position)
    }
  }

  @starts.prefetch(number - @first_lowest())
  starts = @starts[number - @first_lowest()]
  (gaps, first) = @gaps(number, query, proof_only(scene))

  var keys = copy gaps, nearest = first, bound = first_bound
  while nearest < bound {
    invariant are_lanes(keys, @child_count(number))
      and is_least(nearest, keys, @child_count(number))
    invariant every position in 0..scene.end() {
      if scene.wants(position)
          and ((old keeper).has_settled(scene, position) or scene.lane(number, position) >= 0) {
        keeper.has_settled(scene, position) or scene.has_gap(number, keys, position)
      }
    }

    // On a large table all of these come from main memory, so they're asked for together.
    lane = lane_of(nearest)
    @prefetch_leaf(starts, lane)
    prefetch_names(names, starts, lane)
    spec old_keys = keys
    keys = without(keys, nearest)
    nearest = rows.least(keys)
    @prefetch_leaf(starts, lane_of(nearest))

    spec leaf_number = lane_count * (number - @first_lowest()) + lane
    proof {
      lane_has_leaf(scene, number, lane)
      one_gap_less(scene, number, old_keys, keys, lane)
    }

    (places, place_keys) =
      @keyed_places(starts, lane, query, proof_only(scene), proof_only(leaf_number))
    bound = keeper.visit(places, place_keys, proof_only(scene), proof_only(leaf_number))
  }

  proof all_too_far(scene, number, keys, bound)
  bound
}

// Returns the keys of the gaps to a node's children, and the least of them.
inline fn Tree.gaps(self, number: Size, query: Query, scene: ProofOnly<Scene>) -> (Row, u32) {
  proved require identical(scene, @scene(scene.names, query)),
    scene.suits_quick_search(),
    number < @nodes.size
  claim never panics
  claim are_lanes(result.0, @child_count(number))
    and is_least(result.1, result.0, @child_count(number))
  claim every position in 0..scene.end() {
    if scene.wants(position) and scene.lane(number, position) >= 0 {
      scene.has_gap(number, result.0, position)
    }
  }

  (keys, nearest) = Probe(query).gaps(@nodes[number], @child_count(number), proof_only(query))
  proof gap_keys_are_gaps(scene, number, keys)
  (keys, nearest)
}

// Unpacks a leaf, and returns its places and their keys.
inline fn Tree.keyed_places(
  self,
  starts: Starts,
  lane: Lane,
  query: Query,
  scene: ProofOnly<Scene>,
  number: ProofOnly<Int>,
) -> (Places, Row) {
  proved require identical(scene, @scene(scene.names, query)), scene.suits_quick_search()
  proved require 0 <= number < @leaf_total(),
    lane == number % lane_count,
    starts == @starts[number / lane_count]
  claim never panics
  claim scene.are_keys(number, result.0, result.1)

  proof leaf_is_sound(self, scene.names.size, number)

  leaf = @leaf(starts, lane)
  places = Places(leaf, u32(starts.names[lane]))
  keys = Probe(query).keys(places, leaf.count, proof_only(query))
  prove every slot in 0..lane_count {
    scene.is_keyed(lane_count * number + slot, places, keys, slot)
  } by {
    slot_is_keyed(scene, number, places, keys, slot)
  }

  (places, keys)
}

inline fn Places.new(leaf: Leaf, names_start: u32) -> Places {
  proved require is_readable(leaf.bytes), names_size_of(leaf.bytes) <= u32.max_value()
  claim never panics
  claim every slot in 0..lane_count { result.is_slot(slot, leaf.bytes, names_start) }

  (xs, ys, ends) = (leaf.x_offsets(), leaf.y_offsets(), leaf.name_ends())
  starts = rows.shifted(ends)
  prove every slot in 0..lane_count { starts[slot] == names_before(leaf.bytes, slot) }
  Places {
    x: rows.of(lane => leaf.west +% xs[lane]),
    y: rows.of(lane => leaf.south +% ys[lane]),
    importance: leaf.importances(),
    name_start: rows.of(lane => names_start +% starts[lane]),
    name_end: rows.of(lane => names_start +% ends[lane]),
  }
}
