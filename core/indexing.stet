// Works out a tree's nodes from leaves and names that can't be trusted.
//
// Each box is measured from the places that are in it, so no order of the places can make a search
// miss one. A bad order only makes it slow.

part of tree

// A core takes this many nodes' leaves at a time.
const nodes_per_job = 32

// How many bytes ahead to prefetch, in a pass over the leaves or the names.
const read_ahead = 2048

type Unsound {}

// Returns none unless there are `size` places, on the largest map, and each has a whole name. The
// tree doesn't have its leaves yet, so that the caller can be copying them meanwhile.
fn Tree.index(size: Size, leaves: [u8], names: [u8]) -> Tree? {
  leaf_count = 1 << depth_for(size)
  starts = try find_starts(size, leaf_count, leaves, names.size)

  // How many nodes each level has, from the lowest up to the root.
  var level_sizes: List<Size> = [starts.size], root_child_count = min(leaf_count, lane_count)
  while level_sizes.last() is some(below) and below > 1 {
    root_child_count = min(below, lane_count)
    level_sizes.push(below / root_child_count)
  }

  var tree = Tree { size, root_child_count, nodes: [], starts, leaves: [] }
  var nodes = List.filled(level_sizes.sum(), Node.empty())
  first_lowest = nodes.size - tree.starts.size
  nodes[first_lowest..].parallel_chunks(nodes_per_job, (first, edit lowest) => {
    for index, edit node in lowest {
      measured = lowest_node(tree.starts[first + index], min(leaf_count, lane_count), leaves, names)
      node = measured else fail Unsound {}
    }
  }) catch _ {
    return none
  }

  for number in reverse 0..first_lowest {
    first = tree.first_child(number)
    nodes[number] = parent_of(nodes[first..first + tree.child_count(number)])
  }

  tree.nodes = nodes
  tree
}

simd fn find_starts(size: Size, leaf_count: Size, leaves: [u8], names_size: Size) -> List<Starts>? {
  var found = List<Starts>(), at: Size = 0, name_at: Size = 0, place_count = 0
  for _ in 0..leaf_count.ceil_div(lane_count) {
    var starts = Starts { first_leaf: at, leaf_offsets: [0; lane_count], names: [0; lane_count] }
    for lane in 0..min(leaf_count, lane_count) {
      leaves.prefetch(at + read_ahead)
      leaf = try Leaf.checked(leaves[at..])
      if leaf.names_size() > names_size - name_at { return none }
      starts.leaf_offsets[lane] = u16(at - starts.first_leaf)
      starts.names[lane] = name_at
      at += leaf.size()
      name_at += leaf.names_size()
      place_count += leaf.count
    }

    found.push(starts)
  }

  if place_count != size or at + rows.padding != leaves.size or name_at != names_size {
    return none
  }

  found
}

simd fn lowest_node(starts: Starts, leaf_count: LaneCount, leaves: [u8], names: [u8]) -> Node? {
  var node = Node.empty()
  for lane in 0..leaf_count {
    leaf = Leaf(leaves[starts.leaf(lane)..])
    for line in 0..2 { leaves.prefetch(starts.leaf(lane) + read_ahead + 64 * line) }
    for line in 0..4 { names.prefetch(starts.names[lane] + read_ahead + 64 * line) }
    if not has_whole_names(leaf, names[starts.names[lane]..]) { return none }

    east = try geometry.X.of(Int(leaf.west) + rows.greatest(leaf.x_offsets(), leaf.count))
    north = try geometry.Y.of(Int(leaf.south) + rows.greatest(leaf.y_offsets(), leaf.count))
    rect = Rect { west: leaf.west, east, south: leaf.south, north }
    node.set(lane, rect, rows.greatest(leaf.importances(), leaf.count))
  }

  node
}

// Whether the names' ends are in order, and none is in the middle of a character.
inline fn has_whole_names(leaf: Leaf, names: [u8]) -> Bool {
  size = leaf.names_size()
  if size < min(names.size, 1 << 32) {
    unpacked = leaf.name_ends()
    ends = rows.of(lane => if u32(lane) < u32(leaf.count) { unpacked[lane] } else { u32(size) })
    previous = rows.shifted(ends)
    if masks.bitmask_x16(lane => ends[lane] < previous[lane]) != 0 { return false }

    // As signed numbers, the bytes that continue a character are the lowest.
    var lowest: i8 = 0
    for end in ends { lowest = min(lowest, i8.wrap(names[end])) }
    return lowest >= i8.wrap(0xc0)
  }

  // This is for the last name, which has no byte after it, and for names too long for a lane.
  var previous = 0
  for slot in 0..leaf.count {
    end = leaf.name_end(slot)
    if end < previous or names.get(end) is some(0x80..=0xbf) { return false }
    previous = end
  }

  true
}

simd fn parent_of(children: [Node]) -> Node {
  var node = Node.empty()
  for lane, child in children {
    (rect, peak) = child.cover(lane_count)
    node.set(lane, rect, peak)
  }

  node
}

inline fn Node.empty() -> Node {
  zeros = [u32(0); lane_count]
  Node { west: zeros, east: zeros, south: zeros, north: zeros, peak: zeros }
}

inline fn Node.set(edit self, lane: Lane, rect: Rect, peak: Importance) {
  (@west[lane], @east[lane]) = (u32(rect.west), u32(rect.east))
  (@south[lane], @north[lane]) = (u32(rect.south), u32(rect.north))
  @peak[lane] = peak
}

// Returns the box around the first `count` children, and its peak.
inline fn Node.cover(self, count: LaneCount) -> (Rect, Importance) {
  rect = Rect {
    west: rows.least(rows.of(lane => if lane < count { @west[lane] } else { @west[0] })),
    east: rows.greatest(@east, count),
    south: rows.least(rows.of(lane => if lane < count { @south[lane] } else { @south[0] })),
    north: rows.greatest(@north, count),
  }

  (rect, rows.greatest(@peak, count))
}
