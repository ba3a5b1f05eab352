// Why a tier has every place that's important enough.

part of tiers

spec fn is_marked(slots: [u16], position: Int) -> Bool {
  0 <= position < lane_count * slots.size
    and has_bit(slots[position / lane_count], position % lane_count)
}

spec fn are_masks(parent: Tree, names: [u8], least: Int, slots: [u16]) -> Bool {
  slots.size == parent.leaf_total()
    and every number, mask in slots { parent.is_mask(names, number, least, mask) }
}

// Each marked position is listed once, and no other is.
spec fn is_listing(positions: [Int], slots: [u16]) -> Bool {
  tree.are_distinct(positions)
    and (every position in positions { is_marked(slots, position) })
    and every position in 0..lane_count * slots.size {
      if is_marked(slots, position) { positions.has(position) }
    }
}

proof fn marks_are_places(parent: Tree, names: [u8], least: Int, slots: [u16]) {
  require are_masks(parent, names, least, slots)
  claim every position in 0..lane_count * slots.size {
    is_marked(slots, position) == parent.has_at_least(names, position, least)
  }
}

proof fn listed_places_agree(
  parent: Tree,
  names: [u8],
  least: Int,
  slots: [u16],
  positions: [Int],
) {
  require parent.is_sound(names.size),
    are_masks(parent, names, least, slots),
    is_listing(positions, slots)
  claim agree_from(least, parent.spots_at(names, positions), parent.spots(names))

  marks_are_places(parent, names, least, slots)
  prove every spot: Spot {
    if spot.importance >= least {
      parent.spots_at(names, positions).count_of(spot) == parent.spots(names).count_of(spot)
    }
  } by {
    tree.counts_in_tree(parent, names, positions, spot)
  }
}

// A tier's answer is the whole table's.
pub proof fn same_answer(query: Query, tier: [Spot], whole: [Spot], neighbors: [Neighbor]) {
  require query.is_answer(tier, neighbors), agree_from(query.least_importance, tier, whole)
  claim query.is_answer(whole, neighbors)
}
