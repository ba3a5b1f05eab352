// Why every box on the way down to a leaf covers that leaf's places.

part of tree

spec fn parent_id(root_child_count: Int, id: Int) -> Int {
  if id <= root_child_count { 0 } else { (id - 1 - root_child_count) / lane_count + 1 }
}

// Which of a node's lanes leads to a node or a leaf, or -1 if that isn't under it.
spec fn lane_toward(root_child_count: LaneCount, node: Int, id: Int) -> Int {
  decreases id
  claim -1 <= result < lane_count
  claim if result >= 0 {
    0 <= node <= parent_id(root_child_count, id) and result < child_count_of(root_child_count, node)
  }

  if id <= 0 or root_child_count == 0 { return -1 }
  parent = parent_id(root_child_count, id)
  if parent == node {
    id - first_child_of(root_child_count, node)
  } else {
    lane_toward(root_child_count, node, parent)
  }
}

proof fn root_is_above_all(root_child_count: LaneCount, id: Int) {
  require root_child_count > 0, id > 0
  decreases id
  claim lane_toward(root_child_count, 0, id) >= 0

  if parent_id(root_child_count, id) > 0 {
    root_is_above_all(root_child_count, parent_id(root_child_count, id))
  }
}

// A lane leads to its own child, and to just what's under that.
proof fn lane_leads_down(root_child_count: LaneCount, node: Int, lane: Int, id: Int) {
  spec child = first_child_of(root_child_count, node) + lane

  require root_child_count > 0, node >= 0, 0 <= lane < child_count_of(root_child_count, node)
  decreases id

  claim (lane_toward(root_child_count, node, id) == lane)
    == (id == child or lane_toward(root_child_count, child, id) >= 0)

  if id > 0 {
    lane_leads_down(root_child_count, node, lane, parent_id(root_child_count, id))
  }
}

proof fn leaf_is_sound(tree: Tree, names_size: Int, number: Int) {
  spec (index, lane) = (number / lane_count, number % lane_count)
  spec first_lowest = tree.nodes.size - tree.starts.size

  require tree.is_sound(names_size), 0 <= number < tree.leaf_total()

  claim is_start(tree.starts[index], lane, number, tree.leaves, names_size)
  claim has_ordered_names(leaf_bytes(tree.leaves, number))
  claim tree.nodes[first_lowest + index].covers_leaf(lane, leaf_bytes(tree.leaves, number))
  claim tree.nodes[first_lowest + index].is_on_map(lane, tree.map_size)
}

// Each box and peak covers every place that's under it, however far down.
proof fn box_covers_place(tree: Tree, names_size: Int, node: Int, number: Int, slot: Int) {
  spec lane = lane_toward(tree.root_child_count, node, tree.nodes.size + number)

  require tree.is_sound(names_size), 0 <= number < tree.leaf_total(), lane >= 0
  require 0 <= slot < count_in(leaf_bytes(tree.leaves, number))
  decreases tree.nodes.size - node

  claim node < tree.nodes.size
    and tree.nodes[node].covers_place(lane, leaf_bytes(tree.leaves, number), slot)

  id = tree.nodes.size + number
  child = first_child_of(tree.root_child_count, node) + lane
  lane_leads_down(tree.root_child_count, node, lane, id)
  if child == id {} else { box_covers_place(tree, names_size, child, number, slot) }
}

// Every position that has a place, in order, in the leaves from this one on.
spec fn Tree.positions_from(self, number: Int) -> [Int] {
  decreases @leaf_total() - number

  if number >= @leaf_total() { return [] }
  range_list(lane_count * number, lane_count * number + count_in(leaf_bytes(@leaves, number)))
    + @positions_from(number + 1)
}

spec fn is_rising(positions: [Int]) -> Bool {
  every later in 0..positions.size {
    every earlier in 0..later { positions[earlier] < positions[later] }
  }
}

proof fn positions_are_listed(tree: Tree, names_size: Int, number: Int) {
  spec positions = tree.positions_from(number)

  require tree.is_sound(names_size), number >= 0
  decreases tree.leaf_total() - number

  claim is_rising(positions)
  claim every position in positions {
    tree.has_position(position) and position >= lane_count * number
  }

  claim every position in lane_count * number..lane_count * tree.leaf_total() {
    if tree.has_position(position) { positions.has(position) }
  }

  if number < tree.leaf_total() {
    leaf_is_sound(tree, names_size, number)
    positions_are_listed(tree, names_size, number + 1)
    prove every position in lane_count * number..lane_count * (number + 1) {
      if tree.has_position(position) { positions.has(position) }
    } by {
      prove positions[position - lane_count * number] == position
    }
  }
}

proof fn positions_give_spots(tree: Tree, names: [u8], number: Int) {
  spec own_names = from_byte(names, names_offset(tree.leaves, number))

  require tree.is_sound(names.size), 0 <= number <= tree.leaf_total()
  decreases tree.leaf_total() - number

  claim tree.positions_from(number).map(position => tree.spot_at(names, position))
    == leaf.run_spots(leaf_bytes(tree.leaves, number), own_names, tree.leaf_total() - number)

  if number < tree.leaf_total() {
    leaf_is_sound(tree, names.size, number)
    unfold leaf_bytes(tree.leaves, number + 1)
    positions_give_spots(tree, names, number + 1)
  }
}

proof fn slot_is_sound(tree: Tree, names_size: Int, number: Int, slot: Int) {
  spec (bytes, names_start) = (leaf_bytes(tree.leaves, number), names_offset(tree.leaves, number))

  require tree.is_sound(names_size), 0 <= number < tree.leaf_total(), 0 <= slot < count_in(bytes)

  claim leaf.is_sound_slot(bytes, slot, names_size - names_start)

  leaf_is_sound(tree, names_size, number)
}
