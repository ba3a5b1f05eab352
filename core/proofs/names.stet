// Why every place's name is a whole text.

part of tree

proof fn all_names_are_whole(leaves: [u8], names: [u8], node_count: Int, per_node: LaneCount) {
  spec total = if node_count == 1 { per_node } else { lane_count * node_count }

  require node_count == 1 or per_node == lane_count
  require every index in 0..node_count {
    are_whole_names(leaves, names, lane_count * index, per_node)
  }

  claim are_whole_names(leaves, names, 0, total)

  prove every number in 0..total { has_whole_leaf_names(leaves, names, number) } by {
    first = lane_count * (number / lane_count)
    unfold are_whole_names(leaves, names, first, per_node)
  }
}

// This range of the names can be sliced out as a Str.
spec fn is_name(names: [u8], start: Int, end: Int) -> Bool {
  opaque

  claim if result {
    0 <= start <= end <= names.size
      and not is_continuation_byte(names, start)
      and not is_continuation_byte(names, end)
  }

  0 <= start <= end <= names.size
    and not is_continuation_byte(names, start)
    and not is_continuation_byte(names, end)
}

// A name starts where the one before it ended, which may have been in an earlier leaf.
proof fn name_starts_whole(tree: Tree, names: [u8], number: Int, slot: Int) {
  spec (bytes, first) = (leaf_bytes(tree.leaves, number), names_offset(tree.leaves, number))

  require tree.is_sound(names.size), tree.has_whole_names(names), is_utf8(names)
  require 0 <= number < tree.leaf_total(), 0 <= slot <= count_in(bytes)
  decreases number

  claim not is_continuation_byte(names, first + names_before(bytes, slot))

  if slot > 0 {} else if number > 0 {
    name_starts_whole(tree, names, number - 1, count_in(leaf_bytes(tree.leaves, number - 1)))
  }
}

proof fn name_is_whole(tree: Tree, names: [u8], number: Int, slot: Int) {
  spec (bytes, first) = (leaf_bytes(tree.leaves, number), names_offset(tree.leaves, number))

  require tree.is_sound(names.size), tree.has_whole_names(names), is_utf8(names)
  require 0 <= number < tree.leaf_total(), 0 <= slot < count_in(bytes)

  claim is_name(names, first + names_before(bytes, slot), first + names_before(bytes, slot + 1))

  slot_is_sound(tree, names.size, number, slot)
  name_starts_whole(tree, names, number, slot)
}

// The place is on the map, and its name is a text.
proof fn spot_is_whole(tree: Tree, names: [u8], position: Int) {
  spec spot = tree.spot_at(names, position)

  require tree.is_sound(names.size),
    tree.has_whole_names(names),
    is_utf8(names),
    tree.has_position(position)

  claim 0 <= spot.x < tree.map_size.width
    and 0 <= spot.y < tree.map_size.height
    and is_utf8(spot.name)

  (number, slot) = (position / lane_count, position % lane_count)
  leaf_is_sound(tree, names.size, number)
  name_is_whole(tree, names, number, slot)
}
