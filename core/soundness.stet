// What a tree's leaves hold, and what its nodes have to say about them. This is all for claims.
//
// The leaves are numbered on from the nodes here, so that a child of either kind has an id.

part of tree

// All that a query relies on. It's so of every tree that `Tree.new` returns.
pub spec fn Tree.is_finished(self, names: [u8]) -> Bool {
  @is_sound(names.size) and @has_whole_names(names) and @has_right_leaders(names)
}

// Where a leaf starts, found by stepping over those before it.
spec fn leaf_offset(leaves: [u8], number: Int) -> Int {
  decreases number
  claim result >= 0

  if number <= 0 { return 0 }
  before = leaf_offset(leaves, number - 1)
  before + size_of(from_byte(leaves, before))
}

spec fn names_offset(leaves: [u8], number: Int) -> Int {
  decreases number
  claim result >= 0

  if number <= 0 { return 0 }
  names_offset(leaves, number - 1) + names_size_of(leaf_bytes(leaves, number - 1))
}

spec fn from_byte(bytes: [u8], start: Int) -> [u8] {
  if 0 <= start <= bytes.size { bytes[start..] } else { [] }
}

spec fn leaf_bytes(leaves: [u8], number: Int) -> [u8] {
  opaque

  from_byte(leaves, leaf_offset(leaves, number))
}

spec fn first_child_of(root_child_count: Int, node: Int) -> Int {
  if node <= 0 { 1 } else { 1 + root_child_count + lane_count * (node - 1) }
}

// The first node that's this many levels down.
spec fn level_start(root_child_count: Int, level: Int) -> Int {
  decreases level
  claim if root_child_count >= 0 { result >= 0 }

  if level <= 0 {
    0
  } else {
    first_child_of(root_child_count, level_start(root_child_count, level - 1))
  }
}

// The children of the last `lowest_count` nodes come just after all of the nodes. A tree that the
// quick search takes has no more levels than it has room for.
spec fn is_shape(size: Int, root_child_count: Int, first_lowest: Int, lowest_count: Int) -> Bool {
  1 <= root_child_count <= lane_count
    and first_lowest >= 0
    and lowest_count >= 1
    and first_child_of(root_child_count, first_lowest) == first_lowest + lowest_count
    and (size > max_quick_size or first_lowest <= level_start(root_child_count, max_upper_levels))
}

spec fn is_start(starts: Starts, lane: Int, number: Int, leaves: [u8], names_size: Int) -> Bool {
  opaque

  0 <= lane < lane_count
    and starts.first_leaf + starts.leaf_offsets[lane] == leaf_offset(leaves, number)
    and leaf_offset(leaves, number) <= leaves.size
    and leaf_bytes(leaves, number) == leaves[leaf_offset(leaves, number)..]
    and is_readable(leaf_bytes(leaves, number))
    and starts.names[lane] == names_offset(leaves, number)
    and starts.names[lane] + names_size_of(leaf_bytes(leaves, number)) <= names_size
}

// These are the starts of `count` leaves, from number `first` on.
spec fn are_starts(starts: Starts, first: Int, count: Int, leaves: [u8], names_size: Int) -> Bool {
  opaque

  every lane in 0..count { is_start(starts, lane, first + lane, leaves, names_size) }
}

spec fn Node.is_on_map(self, lane: Int, map_size: MapSize) -> Bool {
  0 <= lane < lane_count
    and @west[lane] <= @east[lane] < map_size.width
    and @south[lane] <= @north[lane] < map_size.height
}

// The place is in the lane's box, and isn't above its peak.
spec fn Node.covers_place(self, lane: Int, bytes: [u8], slot: Int) -> Bool {
  0 <= lane < lane_count
    and @west[lane] <= x_in(bytes, slot) <= @east[lane]
    and @south[lane] <= y_in(bytes, slot) <= @north[lane]
    and importance_in(bytes, slot) <= @peak[lane]
}

spec fn Node.covers_leaf(self, lane: Int, bytes: [u8]) -> Bool {
  every slot in 0..count_in(bytes) { @covers_place(lane, bytes, slot) }
}

spec fn Node.covers_node(self, lane: Int, child: Node) -> Bool {
  0 <= lane < lane_count and every inner in 0..lane_count {
    @west[lane] <= child.west[inner]
      and child.east[inner] <= @east[lane]
      and @south[lane] <= child.south[inner]
      and child.north[inner] <= @north[lane]
      and child.peak[inner] <= @peak[lane]
  }
}

spec fn Node.is_all_on_map(self, count: Int, map_size: MapSize) -> Bool {
  opaque

  every lane in 0..count { @is_on_map(lane, map_size) }
}

// Its children are `count` leaves, from number `first` on.
spec fn Node.covers_leaves(self, first: Int, count: Int, leaves: [u8]) -> Bool {
  opaque

  every lane in 0..count {
    @covers_leaf(lane, leaf_bytes(leaves, first + lane))
      and has_ordered_names(leaf_bytes(leaves, first + lane))
  }
}

spec fn has_whole_leaf_names(leaves: [u8], names: [u8], number: Int) -> Bool {
  leaf.has_whole_ends(leaf_bytes(leaves, number), from_byte(names, names_offset(leaves, number)))
}

// It's so of `count` leaves, from number `first` on.
spec fn are_whole_names(leaves: [u8], names: [u8], first: Int, count: Int) -> Bool {
  opaque

  every lane in 0..count { has_whole_leaf_names(leaves, names, first + lane) }
}

spec fn Node.is_lowest(
  self,
  index: Int,
  count: Int,
  map_size: MapSize,
  leaves: [u8],
  names: [u8],
) -> Bool {
  @is_all_on_map(count, map_size)
    and @covers_leaves(lane_count * index, count, leaves)
    and are_whole_names(leaves, names, lane_count * index, count)
}

spec fn Node.covers_nodes(self, children: [Node]) -> Bool {
  opaque

  every lane, child in children { @covers_node(lane, child) }
}

spec fn child_count_of(root_child_count: Int, node: Int) -> Int {
  if node == 0 { root_child_count } else { lane_count }
}

spec fn covers_its_children(nodes: [Node], root_child_count: Int, number: Int) -> Bool {
  first = first_child_of(root_child_count, number)
  end = first + child_count_of(root_child_count, number)
  0 <= number < nodes.size
    and 0 <= first <= end <= nodes.size
    and nodes[number].covers_nodes(nodes[first..end])
}

spec fn is_index(
  nodes: [Node],
  starts: [Starts],
  root_child_count: Int,
  map_size: MapSize,
  leaves: [u8],
  names_size: Int,
) -> Bool {
  opaque

  first_lowest = nodes.size - starts.size
  per_node = child_count_of(root_child_count, first_lowest)
  first_lowest >= 0
    and (every number, node in nodes {
      node.is_all_on_map(child_count_of(root_child_count, number), map_size)
    })
    and (every number in 0..first_lowest { covers_its_children(nodes, root_child_count, number) })
    and every index, each in starts {
      are_starts(each, lane_count * index, per_node, leaves, names_size)
        and nodes[first_lowest + index].covers_leaves(lane_count * index, per_node, leaves)
    }
}

spec fn leaf_total_of(nodes: [Node], starts: [Starts], root_child_count: Int) -> Int {
  if nodes.size == starts.size { root_child_count } else { lane_count * starts.size }
}

spec fn LeafIndex.leaf_total(self) -> Int { leaf_total_of(@nodes, @starts, @root_child_count) }

spec fn LeafIndex.is_for(self, leaves: [u8], names: [u8]) -> Bool {
  is_shape(@size, @root_child_count, @nodes.size - @starts.size, @starts.size)
    and is_index(@nodes, @starts, @root_child_count, @map_size, leaves, names.size)
    and are_whole_names(leaves, names, 0, @leaf_total())
}

pub spec fn Tree.has_shape(self) -> Bool {
  is_shape(@size, @root_child_count, @nodes.size - @starts.size, @starts.size)
}

// Every leaf can be read, and each box and peak covers what's directly under it.
pub spec fn Tree.is_sound(self, names_size: Int) -> Bool {
  @has_shape() and is_index(@nodes, @starts, @root_child_count, @map_size, @leaves, names_size)
}

pub spec fn Tree.leaf_total(self) -> Int { leaf_total_of(@nodes, @starts, @root_child_count) }

// No name ends in the middle of a character.
spec fn Tree.has_whole_names(self, names: [u8]) -> Bool {
  are_whole_names(@leaves, names, 0, @leaf_total())
}

// The places in the tree's leaves, in order. It doesn't look at the nodes.
pub spec fn Tree.spots(self, names: [u8]) -> [Spot] {
  leaf.run_spots(@leaves, names, @leaf_total())
}

// Whether there's a place at this position.
pub spec fn Tree.has_position(self, position: Int) -> Bool {
  0 <= position < lane_count * @leaf_total()
    and position % lane_count < count_in(leaf_bytes(@leaves, position / lane_count))
}

pub spec fn Tree.spot_at(self, names: [u8], position: Int) -> Spot {
  opaque

  number = position / lane_count
  leaf.spot_in(
    leaf_bytes(@leaves, number),
    from_byte(names, names_offset(@leaves, number)),
    position % lane_count,
  )
}

pub spec fn Tree.spots_at(self, names: [u8], positions: [Int]) -> [Spot] {
  positions.map(position => @spot_at(names, position))
}

// There's a place at the position, of this importance or more.
pub spec fn Tree.has_at_least(self, names: [u8], position: Int, least: Int) -> Bool {
  @has_position(position) and @spot_at(names, position).importance >= least
}

pub spec fn Tree.is_mask(self, names: [u8], number: Int, least: Int, mask: u16) -> Bool {
  opaque

  every slot in 0..lane_count {
    has_bit(mask, slot) == @has_at_least(names, lane_count * number + slot, least)
  }
}

// The query is for the tree's map.
pub spec fn Tree.suits(self, query: Query) -> Bool {
  query.surface.size == @map_size
    and query.west + @map_size.width <= Int.max_value()
    and query.south + @map_size.height <= Int.max_value()
}
