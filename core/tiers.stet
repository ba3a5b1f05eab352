// The tree of every place, and ever smaller trees of the more important ones.
//
// A query for important places could skip its way through the whole tree, but each leaf that it
// read would come from main memory for the sake of one place. A small tree stays in the cache.
//
// A tier holds copies of all the places in the tree before it that are important enough. It's saved
// as only their order, so it can't disagree with that tree:
//
//   varint         its least importance
//   packed fields  each place's position in the tree before, which is 16 times its leaf's number
//                  plus its slot. They're as wide as that tree's last position needs.

part proofs/tiers

import cursor { Cursor }
import leb128
import masks
import sorted
import ./answers { Neighbor, Query }
import ./geometry { MapSize }
import ./jobs
import ./leaf { Importance, Record, Spot }
import ./rows { FieldWidth, lane_count }
import ./tree { Source, Tree }

// The first tier has at most this share of the places, and each later one of the tier before. A
// larger first tier was no faster to search than the whole tree, and took longer to load.
const first_shrink = 32
const later_shrink = 4

// The tier of every place has a least importance of 0, and no order.
pub type Tier {
  least_importance: Importance = 0,
  order: List<u8> = [],
  pub readonly tree: Tree,
  pub readonly names: Text,
}
  claim @tree.is_finished(@names)

pub spec fn Tier.spots(self) -> [Spot] { @tree.spots(@names) }

pub type Tiers { pub readonly whole: Tier, smaller: List<Tier> }
  claim are_tiers(@whole.spots(), @whole.tree.map_size, @smaller)

// Both lists have the same places of this importance or more, and as many of each.
pub spec fn agree_from(least_importance: Int, a: [Spot], b: [Spot]) -> Bool {
  every spot: Spot {
    if spot.importance >= least_importance { a.count_of(spot) == b.count_of(spot) }
  }
}

// Each tier has every place of the one before that's important enough.
spec fn are_tiers(whole: [Spot], map_size: MapSize, smaller: [Tier]) -> Bool {
  every at, tier in smaller {
    tier.is_top_of(if at == 0 { whole } else { smaller[at - 1].spots() }, map_size)
  }
}

spec fn Tier.is_top_of(self, parent: [Spot], map_size: MapSize) -> Bool {
  opaque

  claim if result { @tree.map_size == map_size }

  @tree.map_size == map_size and agree_from(@least_importance, @spots(), parent)
}

pub fn Tiers.new<S: Source>(map_size: MapSize, source: S) -> Tiers {
  claim result.whole.tree.map_size == map_size
    and is_permutation(result.whole.spots(), source.spots())

  claim result.whole.tree.size == source.spots().size

  (all, names) = tree.build(map_size, source)
  whole = Tier { tree: all, names: text_of(names) }
  var smaller = List<Tier>()
  loop {
    next = if smaller.last() is some(parent) {
      parent.top(parent.tree.size / later_shrink)
    } else {
      whole.top(whole.tree.size / first_shrink)
    }

    smaller.push(next else break)
  }

  Tiers { whole, smaller }
}

fn text_of(take names: List<u8>) -> Text {
  claim result.bytes == old names

  names.into_text() else panic("each name is a Text")
}

// Returns the smallest tier that has every place of this importance or more.
pub inline fn Tiers.tier_for(self, least_importance: Importance) -> read Tier {
  claim result.tree.map_size == @whole.tree.map_size
  claim agree_from(least_importance, result.spots(), @whole.spots())

  var count = 0
  while @smaller.get(count) is some(tier) and tier.least_importance <= least_importance {
    invariant count == 0
      or agree_from(least_importance, @smaller[count - 1].spots(), @whole.spots())

    count += 1
  }

  if count == 0 { @whole } else { @smaller[count - 1] }
}

// Makes the next tier, of at most `limit` places, unless it would be too small to matter.
fn Tier.top(self, limit: Size) -> Tier? {
  claim if result is some(tier) { tier.is_top_of(@spots(), @tree.map_size) }

  if limit < lane_count { return none }

  var importances = @tree.importances(proof_only(@names.bytes))
  sorted.select_nth(edit importances, limit, (a, b) => a > b)
  least_importance = try importances[limit].checked_add(1)

  slots = @tree.slots_at_least(least_importance, proof_only(@names.bytes))
  positions = marked_positions(slots)
  if positions.is_empty() { return none }

  proof marks_are_places(@tree, @names, least_importance, slots)
  listed = Listed { parent: @tree, names: @names, positions }
  records = List.filled_by(positions.size, index => listed.record(index))
  entries = tree.arrangement(records.size, index => records[index])
  var order = List<u8>()
  rows.pack(edit order, entries.map(entry => u64(positions[entry.index])), position_width(@tree))
  Tier.from_order(@tree, @names, least_importance, slots, entries.size, order) else {
    panic("the order lists each of those places once")
  }
}

fn marked_positions(slots: [u16]) -> List<Size> {
  claim every position in result { is_marked(slots, position) }

  var positions = List<Size>()
  for number, mask in slots {
    var left = u64(mask)
    while left != 0 {
      invariant left & mask == left

      positions.push(lane_count * number + masks.first_set_bit(left))
      left = masks.clear_first_set_bit(left)
    }
  }

  positions
}

// Makes a tier of the `size` places that `order` lists. It returns none unless those are just the
// ones that `slots` marks, each once.
fn Tier.from_order(
  parent: Tree,
  parent_names: [u8],
  least_importance: Importance,
  take slots: List<u16>,
  size: Size,
  order: [u8],
) -> Tier? {
  proved require parent.is_sound(parent_names.size),
    are_masks(parent, parent_names, least_importance, slots)
  proved require order.size == rows.packed_size(size, position_width(parent))
  claim never panics
  claim if result is some(tier) { tier.is_top_of(parent.spots(parent_names), parent.map_size) }

  width = position_width(parent)
  padded = rows.padded(order)
  positions = List.filled_by(size, at => Size(rows.field(padded, 0, width, at)))
  spec marks = slots
  if not lists_each_once(positions, slots) { return none }

  proof marks_are_places(parent, parent_names, least_importance, marks)

  // While a table is loading, another core may still be checking the parent's names.
  (top, names) = try tree.pack(parent.map_size, Listed { parent, names: parent_names, positions })
  proof listed_places_agree(parent, parent_names, least_importance, marks, positions)
  Tier { least_importance, order, tree: top, names: try names.into_text() }
}

// The places at some of a tree's positions.
type Listed { parent: read Tree, names: [u8], positions: [Size] }
  claim @parent.is_sound(@names.size)
  claim every position in @positions { @parent.has_position(position) }

Listed is Source {
  spec fn spots(self) -> [Spot] { @parent.spots_at(@names, @positions) }

  inline fn size(self) -> Size { @positions.size }

  inline fn record(self, index: Size) -> Record { @parent.record(@names, @positions[index]) }
}

fn lists_each_once(positions: [Size], take slots: List<u16>) -> Bool {
  claim never panics
  claim if result { is_listing(positions, old slots) }

  spec marks = slots
  for at, position in positions {
    invariant slots.size == marks.size and tree.are_distinct(positions[..at])
    invariant every listed in positions[..at] { is_marked(marks, listed) }
    invariant every other in 0..lane_count * slots.size {
      is_marked(slots, other) == (is_marked(marks, other) and not positions[..at].has(other))
    }

    (number, bit) = (position / lane_count, u16(1) << (position % lane_count))
    if number >= slots.size or slots[number] & bit == 0 { return false }

    slots[number] ^= bit
  }

  // The caller counted them, so this only saves a proof from doing that too.
  slots.all(mask => mask == 0)
}

fn position_width(parent: Tree) -> FieldWidth {
  proved require parent.has_shape()
  claim never panics

  (lane_count * parent.leaf_count() - 1).bit_width()
}

// Appends every place's name after their length as a varint, the whole tree, the number of smaller
// tiers as a varint, and those tiers.
pub fn Tiers.write(self, edit out: List<u8>) {
  cursor.put_length_prefixed(edit out, @whole.names)
  @whole.tree.write(edit out)
  leb128.put(edit out, u64(@smaller.size))
  for tier in @smaller {
    leb128.put(edit out, tier.least_importance)
    out.extend(tier.order)
  }
}

// Returns none unless the bytes hold a tree on a map of this size, and tiers that match it.
pub fn Tiers.read(bytes: [u8], map_size: MapSize) -> Tiers? {
  claim never panics
  claim if succeeds and result is some(tiers) { tiers.whole.tree.map_size == map_size }

  var input = cursor.new(bytes)
  names = input.length_prefixed()
  (text, trees) = jobs.both(
    bytes.size,
    () => names.utf8().map(checked => Text(checked)),
    () => read_trees(input.rest, names, map_size),
  )
  (whole, smaller) = try trees
  Tiers { whole: Tier { tree: whole, names: try text }, smaller }
}

fn read_trees(bytes: [u8], names: [u8], map_size: MapSize) -> (Tree, List<Tier>)? {
  claim never panics
  claim if succeeds and result is some((whole, smaller)) {
    whole.is_finished(names)
      and whole.map_size == map_size
      and are_tiers(whole.spots(names), map_size, smaller)
  }

  var input = cursor.new(bytes)
  whole = try Tree.read(edit input, names, map_size)

  var smaller = List<Tier>()
  for _ in 0..input.varint_size() {
    tier = try if smaller.last() is some(parent) {
      read_tier(edit input, parent.tree, parent.names)
    } else {
      read_tier(edit input, whole, names)
    }

    smaller.push(tier)
  }

  if not input.is_at_end() { return none }
  (whole, smaller)
}

fn read_tier(edit input: Cursor, parent: Tree, parent_names: [u8]) -> Tier? {
  proved require parent.is_sound(parent_names.size)
  claim never panics
  claim if succeeds and result is some(tier) {
    tier.is_top_of(parent.spots(parent_names), parent.map_size)
  }

  least_importance = try u32.of(input.varint())
  slots = parent.slots_at_least(least_importance, proof_only(parent_names))
  size = slots.sum(mask => mask.count_ones())

  // Otherwise a small file could ask for any number of copies of its names.
  if not (0 < size <= parent.size / later_shrink) { return none }

  order = input.bytes(rows.packed_size(size, position_width(parent)))
  Tier.from_order(parent, parent_names, least_importance, slots, size, order)
}
