// Works out a tree's nodes from leaves and names that can't be trusted.
//
// Each box is measured from the places that are in it, so no order of the places can make a search
// miss one. A bad order only makes it slow.

part of tree

// A core takes this many nodes' leaves at a time.
const nodes_per_job = 32

// How many bytes ahead to prefetch, in a pass over the leaves or the names.
const read_ahead = 2048

// What `Tree.new` needs to know about a tree's leaves. Its fields become the tree's.
type LeafIndex {
  size: Size,
  map_size: MapSize,
  root_child_count: LaneCount,
  nodes: List<Node>,
  starts: List<Starts>,
}

// Returns none unless there are `size` places, all on the map, and each has a whole name. It only
// borrows the leaves, so that another core can be copying them meanwhile.
fn index_leaves(map_size: MapSize, size: Size, leaves: [u8], names: [u8]) -> LeafIndex? {
  claim never panics
  claim if result is some(index) {
    index.is_for(leaves, names)
      and index.size == size
      and index.map_size == map_size
      and index.leaf_total() == 1 << depth_for(size)
  }

  Shape { root_child_count, first_lowest, lowest_count, leaves_per_node } = Shape(size)
  starts = try find_starts(size, lowest_count, leaves_per_node, leaves, names.size)

  var nodes = List.filled(first_lowest + lowest_count, Node.empty())
  if not measure_lowest(
    edit nodes[first_lowest..],
    starts,
    leaves_per_node,
    map_size,
    leaves,
    names,
  ) {
    return none
  }

  spec lowest = nodes[first_lowest..]

  proof all_names_are_whole(leaves, names, lowest_count, leaves_per_node)
  for number in reverse 0..first_lowest {
    invariant nodes.size == first_lowest + lowest_count and nodes[first_lowest..] == lowest
    invariant every done in number..nodes.size {
      nodes[done].is_all_on_map(child_count_of(root_child_count, done), map_size)
    }

    invariant every done in number..first_lowest {
      covers_its_children(nodes, root_child_count, done)
    }

    first = first_child(root_child_count, number)
    end = first + child_count(root_child_count, number)
    nodes[number] = parent_of(nodes[first..end], proof_only(map_size))
  }

  LeafIndex { size, map_size, root_child_count, nodes, starts }
}

// How many nodes there are, and how many children they have.
type Shape {
  root_child_count: LaneCount,
  first_lowest: Size,
  lowest_count: Size,
  leaves_per_node: LaneCount,
}

fn Shape.new(size: Size) -> Shape {
  claim never panics
  claim is_shape(size, result.root_child_count, result.first_lowest, result.lowest_count)
  claim result.leaves_per_node == child_count_of(result.root_child_count, result.first_lowest)
  claim result.lowest_count * result.leaves_per_node == 1 << depth_for(size)

  depth = depth_for(size)
  if depth <= 4 {
    leaf_count = 1 << depth
    return Shape {
      root_child_count: leaf_count,
      first_lowest: 0,
      lowest_count: 1,
      leaves_per_node: leaf_count,
    }
  }

  // The levels below the root have 16 times as many nodes as each other.
  (root_child_count, lowest_count) = (2 << ((depth - 1) % 4), 1 << (depth - 4))
  first_lowest = 1 + (lowest_count - root_child_count) / (lane_count - 1)
  prove is_shape(size, root_child_count, first_lowest, lowest_count) by {
    unfold level_start(root_child_count, max_upper_levels) 7
    cases depth
  }

  Shape { root_child_count, first_lowest, lowest_count, leaves_per_node: lane_count }
}

simd fn find_starts(
  size: Size,
  node_count: Size,
  leaves_per_node: LaneCount,
  leaves: [u8],
  names_size: Size,
) -> List<Starts>? {
  proved require leaves_per_node == lane_count or (leaves_per_node > 0 and node_count == 1)
  claim never panics
  claim if result is some(found) {
    found.size == node_count and node_count <= leaves.size / 13 and every index, starts in found {
      are_starts(starts, lane_count * index, leaves_per_node, leaves, names_size)
    }
  }

  var found = List<Starts>(), at: Size = 0, name_at: Size = 0, place_count = 0
  for index in 0..node_count {
    invariant found.size == index and 13 * index <= at <= leaves.size and name_at <= names_size
    invariant 0 <= place_count <= 2 * at
    invariant index == node_count or at == leaf_offset(leaves, lane_count * index)
    invariant index == node_count or name_at == names_offset(leaves, lane_count * index)
    invariant every done, starts in found {
      are_starts(starts, lane_count * done, leaves_per_node, leaves, names_size)
    }

    var starts = Starts { first_leaf: at, leaf_offsets: [0; lane_count], names: [0; lane_count] }
    for lane in 0..leaves_per_node {
      invariant 13 * (index + lane) <= at <= leaves.size and name_at <= names_size
      invariant 0 <= place_count <= 2 * at
      invariant 0 <= at - starts.first_leaf <= lane * max_leaf_bytes
      invariant at == leaf_offset(leaves, lane_count * index + lane)
      invariant name_at == names_offset(leaves, lane_count * index + lane)
      invariant every done in 0..lane {
        is_start(starts, done, lane_count * index + done, leaves, names_size)
      }

      leaves.prefetch(at + read_ahead)
      leaf = try Leaf.checked(leaves[at..])
      if leaf.names_size() > names_size - name_at { return none }
      prove leaf.bytes == leaf_bytes(leaves, lane_count * index + lane)
      spec before = starts
      starts.leaf_offsets[lane] = u16(at - starts.first_leaf)
      starts.names[lane] = name_at
      prove every done in 0..lane + 1 {
        is_start(starts, done, lane_count * index + done, leaves, names_size)
      } by {
        unfold is_start(before, done, lane_count * index + done, leaves, names_size)
        unfold is_start(starts, done, lane_count * index + done, leaves, names_size)
      }

      at += leaf.size()
      name_at += leaf.names_size()
      place_count += leaf.count
    }

    found.push(starts)
  }

  if place_count != size or at + rows.padding != leaves.size or name_at != names_size {
    return none
  }

  found
}

// Returns false if a place is off the map, or a name isn't whole.
fn measure_lowest(
  edit nodes: [Node],
  starts: [Starts],
  leaf_count: LaneCount,
  map_size: MapSize,
  leaves: [u8],
  names: [u8],
) -> Bool {
  proved require nodes.size == starts.size
  proved require every index, each in starts {
    are_starts(each, lane_count * index, leaf_count, leaves, names.size)
  }

  claim never panics
  claim if result {
    every index, node in nodes { node.is_lowest(index, leaf_count, map_size, leaves, names) }
  }

  nodes.parallel_chunks(nodes_per_job, (first, edit chunk) => {
    invariant every done, node in nodes {
      done >= first
        or node.is_refused()
        or node.is_lowest(done, leaf_count, map_size, leaves, names)
    }

    for at, edit node in chunk {
      node =
        lowest_node(starts, first + at, leaf_count, map_size, leaves, names) else Node.refused()
    }
  })

  not nodes.any(node => node.is_refused())
}

// Its first box is inside out, which no real one is.
fn Node.refused() -> Node { Node { ..Node.empty(), west: [1; lane_count] } }

fn Node.is_refused(self) -> Bool { @west[0] > @east[0] }

simd fn lowest_node(
  all_starts: [Starts],
  index: Size,
  leaf_count: LaneCount,
  map_size: MapSize,
  leaves: [u8],
  names: [u8],
) -> Node? {
  spec first = lane_count * index

  proved require index < all_starts.size
  proved require are_starts(all_starts[index], first, leaf_count, leaves, names.size)
  claim never panics
  claim if result is some(node) { node.is_lowest(index, leaf_count, map_size, leaves, names) }

  starts = all_starts[index]
  var node = Node.empty()
  for lane in 0..leaf_count {
    invariant every done in 0..lane { node.is_on_map(done, map_size) }
    invariant every done in 0..lane { node.covers_leaf(done, leaf_bytes(leaves, first + done)) }
    invariant every done in 0..lane { has_whole_leaf_names(leaves, names, first + done) }
    invariant every done in 0..lane { has_ordered_names(leaf_bytes(leaves, first + done)) }

    leaf = Leaf(leaves[starts.leaf(lane)..])
    for line in 0..2 { leaves.prefetch(starts.leaf(lane) + read_ahead + 64 * line) }
    for line in 0..4 { names.prefetch(starts.names[lane] + read_ahead + 64 * line) }
    if not leaf.has_whole_names(names[starts.names[lane]..]) { return none }

    (rect, peak) = try leaf.cover(map_size)
    node.set(lane, rect, peak)
  }

  node
}

simd fn parent_of(children: [Node], map_size: ProofOnly<MapSize>) -> Node {
  proved require children.size <= lane_count
  proved require every child in children { child.is_all_on_map(lane_count, map_size) }
  claim never panics
  claim result.is_all_on_map(children.size, map_size) and result.covers_nodes(children)

  var node = Node.empty()
  for lane, child in children {
    (rect, peak) = child.cover(map_size)
    node.set(lane, rect, peak)
  }

  node
}

inline fn Node.empty() -> Node {
  zeros = [u32(0); lane_count]
  Node { west: zeros, east: zeros, south: zeros, north: zeros, peak: zeros }
}

inline fn Node.set(edit self, lane: Lane, rect: Rect, peak: Importance) {
  (@west[lane], @east[lane]) = (u32(rect.west), u32(rect.east))
  (@south[lane], @north[lane]) = (u32(rect.south), u32(rect.north))
  @peak[lane] = peak
}

// Returns the box around all 16 children, and its peak.
inline fn Node.cover(self, map_size: ProofOnly<MapSize>) -> (Rect, Importance) {
  proved require every lane in 0..lane_count { @is_on_map(lane, map_size) }
  claim never panics
  claim result.0.east < map_size.width and result.0.north < map_size.height
  claim every lane in 0..lane_count {
    result.0.west <= @west[lane]
      and @east[lane] <= result.0.east
      and result.0.south <= @south[lane]
      and @north[lane] <= result.0.north
      and @peak[lane] <= result.1
  }

  rect = Rect {
    west: rows.least(@west),
    east: rows.greatest(@east, lane_count),
    south: rows.least(@south),
    north: rows.greatest(@north, lane_count),
  }

  (rect, rows.greatest(@peak, lane_count))
}
