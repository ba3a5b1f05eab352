// A k-d tree that's only the order of its records.
//
// Each box is cut at its median, across its longer side, until the boxes hold at most 16 places.
// Those are the leaves, and they're all at one depth. So the tree's shape follows from the number
// of places, and all that's saved is the leaves, in order. Their names are kept beside the tree,
// end to end in the same order, and are passed to the methods that need them.
//
// The boxes above the leaves are worked out from the places when a tree is made or loaded. They're
// kept for every fourth level, so that a node has 16 children, which a search can measure at once.
// The root has whatever levels are left over. Nodes are numbered level by level from the root, and
// a box's peak is the highest importance in it.

part builder
part indexing
part keys
part quick
part search
part soundness
part walk
part proofs/paths
part proofs/quick
part proofs/rounding
part proofs/scene, proofs/search

import cursor { Cursor }
import leb128
import masks
import parallel
import sorted
import ./answers { Neighbor, Query, ranks_before }
import ./geometry { MapSize, Point, Rect }
import ./jobs
import ./leaf {
  Importance, Leaf, Record, Spot, count_in, has_ordered_names, importance_in, is_readable,
  max_leaf_size, names_before, names_size_of, size_of, x_in, y_in,
}
import ./rows { Lane, LaneCount, Row, lane_count }

// The smallest box around each child's places, and its peak.
type Node { west: Row, east: Row, south: Row, north: Row, peak: Row }

// Where the leaves of a node at the lowest level start, and where their names do. They vary in
// length, so that can't be found by multiplying.
type Starts { first_leaf: Size, leaf_offsets: [u16; lane_count], names: [Size; lane_count] }

pub type Tree {
  pub readonly size: Size,
  pub readonly map_size: MapSize,
  root_child_count: LaneCount,
  nodes: List<Node>,
  // One for each of the last nodes.
  starts: List<Starts>,
  // These end with `rows.padding` zeros.
  leaves: List<u8>,
}

// The most is for the largest Size.
type Depth = Int where 0 <= it <= 52

// How many times the places are halved.
fn depth_for(place_count: Size) -> Depth {
  claim never panics
  claim place_count <= lane_count << result
  claim result == 0 or place_count > lane_count << (result - 1)

  var depth: Depth = 0
  while place_count > lane_count << depth { depth += 1 }
  depth
}

// The nodes from this one on have leaves as their children.
inline fn Tree.first_lowest(self) -> Int { @nodes.size - @starts.size }

inline fn Tree.child_count(self, node: Size) -> LaneCount {
  if node == 0 { @root_child_count } else { lane_count }
}

inline fn Tree.first_child(self, node: Size) -> Int {
  max(1, 1 + @root_child_count + lane_count * (node - 1))
}

inline fn Node.rect(self, lane: Lane) -> Rect {
  Rect { west: @west[lane], east: @east[lane], south: @south[lane], north: @north[lane] }
}

inline fn Starts.leaf(self, lane: Lane) -> Int { @first_leaf + @leaf_offsets[lane] }

inline fn Tree.leaf(self, starts: Starts, lane: Lane) -> Leaf {
  from self

  Leaf(@leaves[starts.leaf(lane)..])
}

// A leaf is about two cache lines. The lines on each side are fetched too, since unpacking reads
// past a leaf's end, and the leaves beside it in memory are usually beside it on the map.
inline fn Tree.prefetch_leaf(self, starts: Starts, lane: Lane) {
  for line in -2..4 { @leaves.prefetch(starts.leaf(lane) + 64 * line) }
}

inline fn prefetch_names(names: [u8], starts: Starts, lane: Lane) {
  for line in 0..5 { names.prefetch(starts.names[lane] + 64 * line) }
}

pub fn Tree.leaf_count(self) -> Size { @starts.size * @child_count(@first_lowest()) }

inline fn Tree.numbered_leaf(self, number: Size) -> Leaf {
  @leaf(@starts[number / lane_count], number % lane_count)
}

// A place's position is 16 times its leaf's number, plus its slot in the leaf.
pub inline fn Tree.record(self, names: [u8], position: Size) -> Record {
  from names

  number = position / lane_count
  names_start = @starts[number / lane_count].names[number % lane_count]
  @numbered_leaf(number).record(position % lane_count, names[names_start..])
}

// Returns `make` of every place, in the tree's order.
pub fn Tree.map<T>(self, names: [u8], make: fn(Record) -> T) -> List<T> {
  var made = List<T>()
  made.reserve(@size)
  for number in 0..@leaf_count() {
    first = lane_count * number
    for slot in 0..@numbered_leaf(number).count { made.push(make(@record(names, first + slot))) }
  }

  made
}

pub simd fn Tree.importances(self) -> List<Importance> {
  var found = List<Importance>()
  found.reserve(@size)
  for number in 0..@leaf_count() {
    leaf = @numbered_leaf(number)
    found.extend(leaf.importances()[..leaf.count])
  }

  found
}

// For each leaf, returns a mask of the slots whose places have this importance or more.
pub fn Tree.slots_at_least(self, least: Importance) -> List<u16> {
  var slots = List.filled(@leaf_count(), u16(0))
  slots.parallel_chunks(
    lane_count * nodes_per_job * 4,
    (first, edit chunk) => @mark_slots(first, edit chunk, least),
  )
  slots
}

simd fn Tree.mark_slots(self, first_leaf: Size, edit slots: [u16], least: Importance) {
  for at, edit mask in slots {
    leaf = @numbered_leaf(first_leaf + at)
    importances = leaf.importances()
    mask = masks.bitmask_x16(slot => (u32(slot) < u32(leaf.count)) & (importances[slot] >= least))
  }
}

// Appends the number of places as a varint, and then the leaves and their padding, after their
// length as a varint.
pub fn Tree.write(self, edit out: List<u8>) {
  leb128.put(edit out, u64(@size))
  cursor.put_length_prefixed(edit out, @leaves)
}

// Returns none unless the bytes hold a tree of these names, on a map of this size.
pub fn Tree.read(edit input: Cursor, names: [u8], map_size: MapSize) -> Tree? {
  claim never panics
  claim if succeeds and result is some(tree) {
    tree.is_sound(names.size) and tree.map_size == map_size
  }

  size = input.varint_size()
  bytes = input.length_prefixed()
  (leaves, indexed) =
    jobs.both(bytes.size, () => bytes.list(), () => Tree.index(map_size, size, bytes, names))
  Tree { ..try indexed, leaves }
}
