// A k-d tree that's only the order of its records.
//
// Each box is cut at its median, across its longer side, until the boxes hold at most 16 places.
// Those are the leaves, and they're all at one depth. So the tree's shape follows from the number
// of places, and all that's saved is the leaves, in order. Their names are kept beside the tree,
// end to end in the same order, and are passed to the methods that need them.
//
// The boxes above the leaves are worked out from the places when a tree is made or loaded. They're
// kept for every fourth level, so that a node has 16 children, which a search can measure at once.
// The root has whatever levels are left over. Nodes are numbered level by level from the root, and
// a box's peak is the highest importance in it.

part builder, indexing, keys, piles, quick, search, soundness, walk
part proofs/builder, proofs/names, proofs/paths, proofs/piles, proofs/quick, proofs/rounding
part proofs/scene, proofs/search

import cursor { Cursor }
import leb128
import masks
import parallel
import sorted
import ./answers { Neighbor, Place, Query, ranks_before }
import ./geometry { MapSize, Point, Rect }
import ./jobs
import ./leaf {
  Importance, Leaf, Record, Spot, count_in, is_run, run_spots, has_ordered_names, importance_in,
  is_readable, max_leaf_bytes, names_before, names_size_of, size_of, x_in, y_in,
}
import ./rows { Lane, LaneCount, Row, lane_count }
import ./sphere { Sphere }

// The smallest box around each child's places, and its peak.
type Node { west: Row, east: Row, south: Row, north: Row, peak: Row }

// Where the leaves of a node at the lowest level start, and where their names do. They vary in
// length, so that can't be found by multiplying.
type Starts { first_leaf: Size, leaf_offsets: [u16; lane_count], names: [Size; lane_count] }

pub type Tree {
  pub readonly size: Size,
  pub readonly map_size: MapSize,
  root_child_count: LaneCount,
  nodes: List<Node>,
  // One for each of the last nodes.
  starts: List<Starts>,
  // These end with `rows.padding` zeros.
  leaves: List<u8>,
  // For each node and then each leaf, the position of its leader if it's a pile (see piles.stet).
  // It's empty if there are no piles.
  leaders: List<Size?>,
}

// Every tree is made here, whether its leaves were just packed or were loaded.
fn Tree.new(take index: LeafIndex, take leaves: List<u8>, names: [u8]) -> Tree {
  proved require index.is_for(leaves, names)
  claim never panics
  claim result.is_finished(names)
  claim result.size == old index.size and result.map_size == old index.map_size
  claim result.leaves == old leaves and result.leaf_total() == (old index).leaf_total()

  LeafIndex { size, map_size, root_child_count, nodes, starts } = take index
  var tree = Tree { size, map_size, root_child_count, nodes, starts, leaves, leaders: [] }
  if tree.has_pile() { tree.leaders = tree.find_leaders(names) }
  tree
}

// The most is for the largest Size.
type Depth = Int where 0 <= it <= 52

// How many times the places are halved.
fn depth_for(place_count: Size) -> Depth {
  claim never panics
  claim place_count <= lane_count << result
  claim result == 0 or place_count > lane_count << (result - 1)

  var depth: Depth = 0
  while place_count > lane_count << depth { depth += 1 }
  depth
}

// The nodes from this one on have leaves as their children.
inline fn Tree.first_lowest(self) -> Int { @nodes.size - @starts.size }

inline fn Tree.child_count(self, node: Size) -> LaneCount { child_count(@root_child_count, node) }

inline fn Tree.first_child(self, node: Size) -> Int { first_child(@root_child_count, node) }

inline fn child_count(root_child_count: LaneCount, node: Size) -> LaneCount {
  if node == 0 { root_child_count } else { lane_count }
}

// A leaf has a number here too, counting on from the last node's.
inline fn first_child(root_child_count: LaneCount, node: Size) -> Int {
  max(1, 1 + root_child_count + lane_count * (node - 1))
}

inline fn Node.rect(self, lane: Lane) -> Rect {
  Rect { west: @west[lane], east: @east[lane], south: @south[lane], north: @north[lane] }
}

inline fn Starts.leaf(self, lane: Lane) -> Int { @first_leaf + @leaf_offsets[lane] }

inline fn Tree.leaf(self, starts: Starts, lane: Lane) -> Leaf {
  from self

  Leaf(@leaves[starts.leaf(lane)..])
}

// A leaf is about two cache lines. The lines on each side are fetched too, since unpacking reads
// past a leaf's end, and the leaves beside it in memory are usually beside it on the map.
inline fn Tree.prefetch_leaf(self, starts: Starts, lane: Lane) {
  for line in -2..4 { @leaves.prefetch(starts.leaf(lane) + 64 * line) }
}

inline fn prefetch_names(names: [u8], starts: Starts, lane: Lane) {
  for line in 0..5 { names.prefetch(starts.names[lane] + 64 * line) }
}

pub fn Tree.leaf_count(self) -> Size {
  proved require @has_shape()
  claim never panics
  claim result == @leaf_total()

  if @first_lowest() == 0 { @root_child_count } else { lane_count * @starts.size }
}

inline fn Tree.numbered_leaf(self, number: Size, names: ProofOnly<List<u8>>) -> Leaf {
  from self
  proved require @is_sound(names.size), number < @leaf_total()
  claim never panics
  claim result.bytes == leaf_bytes(@leaves, number) and is_readable(result.bytes)

  proof leaf_is_sound(self, names.size, number)

  @leaf(@starts[number / lane_count], number % lane_count)
}

// A place's position is 16 times its leaf's number, plus its slot in the leaf.
pub inline fn Tree.record(self, names: [u8], position: Size) -> Record {
  from names
  proved require @is_sound(names.size), @has_position(position)
  claim never panics
  claim result.spot() == @spot_at(names, position)

  number = position / lane_count
  proof leaf_is_sound(self, names.size, number)

  names_start = @starts[number / lane_count].names[number % lane_count]
  @numbered_leaf(number, proof_only(names)).record(position % lane_count, names[names_start..])
}

// Returns every place in the tree's order, on a map whose corner is at (`west`, `south`).
pub fn Tree.places(self, names: Str, west: Int, south: Int) -> List<Place> {
  proved require @is_finished(names)
  proved require west + @map_size.width <= Int.max_value(),
    south + @map_size.height <= Int.max_value()
  claim never panics
  claim result.map(place => answers.spot_of(place, west, south)) == @spots(names)

  var places = List<Place>()
  places.reserve(@size)
  for number in 0..@leaf_count() {
    invariant places.map(place => answers.spot_of(place, west, south))
        + @spots_at(names, @positions_from(number))
      == @spots_at(names, @positions_from(0))

    first = lane_count * number
    spec before = places.map(place => answers.spot_of(place, west, south))
    for slot in 0..@numbered_leaf(number, proof_only(names.bytes)).count {
      invariant places.map(place => answers.spot_of(place, west, south))
        == before + @spots_at(names, range_list(first, first + slot))

      proof spot_is_whole(self, names, first + slot)
      record = @record(names, first + slot)
      (x, y) = (west + record.point.x, south + record.point.y)
      places.push(Place { name: record.text(), x, y, importance: record.importance })
      prove range_list(first, first + slot + 1) == range_list(first, first + slot) + [first + slot]
    }
  }

  proof positions_give_spots(self, names, 0)

  places
}

pub simd fn Tree.importances(self, names: ProofOnly<List<u8>>) -> List<Importance> {
  proved require @is_sound(names.size)

  var found = List<Importance>()
  found.reserve(@size)
  for number in 0..@leaf_count() {
    leaf = @numbered_leaf(number, names)
    found.extend(leaf.importances()[..leaf.count])
  }

  found
}

// For each leaf, returns a mask of the slots whose places have this importance or more.
pub fn Tree.slots_at_least(self, least: Importance, names: ProofOnly<List<u8>>) -> List<u16> {
  proved require @is_sound(names.size)
  claim never panics
  claim result.size == @leaf_total()
  claim every number, mask in result { @is_mask(names, number, least, mask) }

  var slots = List.filled(@leaf_count(), u16(0))
  slots.parallel_chunks(lane_count * nodes_per_job * 4, (first, edit chunk) => {
    @mark_slots(first, edit chunk, least, names)
  })

  slots
}

simd fn Tree.mark_slots(
  self,
  first_leaf: Size,
  edit slots: [u16],
  least: Importance,
  names: ProofOnly<List<u8>>,
) {
  proved require @is_sound(names.size), first_leaf + slots.size <= @leaf_total()
  claim never panics
  claim every at, mask in slots { @is_mask(names, first_leaf + at, least, mask) }

  for at, edit mask in slots { mask = @mask_of(first_leaf + at, least, names) }
}

inline fn Tree.mask_of(self, number: Size, least: Importance, names: ProofOnly<List<u8>>) -> u16 {
  proved require @is_sound(names.size), number < @leaf_total()
  claim never panics
  claim @is_mask(names, number, least, result)

  leaf = @numbered_leaf(number, names)
  importances = leaf.importances()
  mask = masks.bitmask_x16(slot => (u32(slot) < u32(leaf.count)) & (importances[slot] >= least))
  prove every slot in 0..lane_count {
    has_bit(mask, slot) == @has_at_least(names, lane_count * number + slot, least)
  } by {
    unfold @spot_at(names, lane_count * number + slot)
  }

  mask
}

// Appends the number of places as a varint, and then the leaves and their padding, after their
// length as a varint.
pub fn Tree.write(self, edit out: List<u8>) {
  leb128.put(edit out, u64(@size))
  cursor.put_length_prefixed(edit out, @leaves)
}

// Returns none unless the bytes hold a tree of these names, on a map of this size.
pub fn Tree.read(edit input: Cursor, names: [u8], map_size: MapSize) -> Tree? {
  claim never panics
  claim if succeeds and result is some(tree) {
    tree.is_finished(names) and tree.map_size == map_size
  }

  size = input.varint_size()
  bytes = input.length_prefixed()
  (leaves, index) =
    jobs.both(bytes.size, () => bytes.list(), () => index_leaves(map_size, size, bytes, names))
  Tree(try index, leaves, names)
}
