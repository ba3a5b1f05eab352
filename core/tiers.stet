// The tree of every place, and ever smaller trees of the more important ones.
//
// A query for important places could skip its way through the whole tree, but each leaf that it
// read would come from main memory for the sake of one place. A small tree stays in the cache.
//
// A tier holds copies of all the places in the tree before it that are important enough. It's saved
// as only their order, so it can't disagree with that tree:
//
//   varint         its least importance
//   packed fields  each place's position in the tree before, which is 16 times its leaf's number
//                  plus its slot. They're as wide as that tree's last position needs.

import cursor { Cursor }
import leb128
import masks
import sorted
import ./geometry { MapSize }
import ./jobs
import ./leaf { Importance, Record }
import ./rows { FieldWidth, lane_count }
import ./tree { Tree }

// The first tier has at most this share of the places, and each later one of the tier before. A
// larger first tier was no faster to search than the whole tree, and took longer to load.
const first_shrink = 32
const later_shrink = 4

// The tier of every place has a least importance of 0, and no order.
pub type Tier {
  least_importance: Importance = 0,
  order: List<u8> = [],
  pub readonly tree: Tree,
  pub readonly names: Text,
}

pub type Tiers { pub readonly whole: Tier, smaller: List<Tier> }

pub fn Tiers.new(map_size: MapSize, size: Size, record_at: pure fn(Size) -> Record) -> Tiers {
  (whole, names) = tree.build(map_size, size, record_at)
  var tiers = Tiers { whole: Tier { tree: whole, names: text_of(names) }, smaller: [] }
  loop {
    parent = tiers.tier_for(Importance.max_value())
    shrink = if tiers.smaller.is_empty() { first_shrink } else { later_shrink }
    tier = parent.top(parent.tree.size / shrink) else break
    tiers.smaller.push(tier)
  }

  tiers
}

fn text_of(take names: List<u8>) -> Text { names.into_text() else panic("each name is a Text") }

// Returns the smallest tier that has every place of this importance or more.
pub inline fn Tiers.tier_for(self, least_importance: Importance) -> read Tier {
  var count = 0
  while @smaller.get(count) is some(tier) and tier.least_importance <= least_importance {
    count += 1
  }

  if count == 0 { @whole } else { @smaller[count - 1] }
}

// Makes the next tier, of at most `limit` places, unless it would be too small to matter.
fn Tier.top(self, limit: Size) -> Tier? {
  if limit < lane_count { return none }

  var importances = @tree.importances()
  sorted.select_nth(edit importances, limit, (a, b) => a > b)
  least_importance = try importances[limit].checked_add(1)

  var positions = List<Size>()
  for number, slots in @tree.slots_at_least(least_importance) {
    var left = u64(slots)
    while left != 0 {
      positions.push(lane_count * number + masks.first_set_bit(left))
      left = masks.clear_first_set_bit(left)
    }
  }

  if positions.is_empty() { return none }

  records = positions.map(position => @tree.record(@names, position))
  entries = tree.arrangement(records.size, index => records[index])
  (top, names) = tree.pack(@tree.map_size, entries.size, at => records[entries[at].index])

  var order = List<u8>()
  rows.pack(edit order, entries.map(entry => u64(positions[entry.index])), position_width(@tree))
  Tier { least_importance, order, tree: top, names: text_of(names) }
}

fn position_width(parent: Tree) -> FieldWidth { (lane_count * parent.leaf_count() - 1).bit_width() }

// Appends every place's name after their length as a varint, the whole tree, the number of smaller
// tiers as a varint, and those tiers.
pub fn Tiers.write(self, edit out: List<u8>) {
  cursor.put_length_prefixed(edit out, @whole.names)
  @whole.tree.write(edit out)
  leb128.put(edit out, u64(@smaller.size))
  for tier in @smaller {
    leb128.put(edit out, tier.least_importance)
    out.extend(tier.order)
  }
}

// Returns none unless the bytes hold a tree on a map of this size, and tiers that match it.
pub fn Tiers.read(bytes: [u8], map_size: MapSize) -> Tiers? {
  var input = cursor.new(bytes)
  names = input.length_prefixed()
  (text, trees) = jobs.both(
    bytes.size,
    () => names.utf8().map(checked => Text(checked)),
    () => read_trees(input.rest, names, map_size),
  )
  (whole, smaller) = try trees
  Tiers { whole: Tier { tree: whole, names: try text }, smaller }
}

fn read_trees(bytes: [u8], names: [u8], map_size: MapSize) -> (Tree, List<Tier>)? {
  var input = cursor.new(bytes)
  whole = try Tree.read(edit input, names, map_size)

  var smaller = List<Tier>()
  for _ in 0..input.varint_size() {
    tier = try if smaller.last() is some(parent) {
      read_tier(edit input, parent.tree, parent.names)
    } else {
      read_tier(edit input, whole, names)
    }

    smaller.push(tier)
  }

  if not input.is_at_end() { return none }
  (whole, smaller)
}

fn read_tier(edit input: Cursor, parent: Tree, parent_names: [u8]) -> Tier? {
  least_importance = try u32.of(input.varint())
  var unlisted = parent.slots_at_least(least_importance)
  size = unlisted.sum(slots => slots.count_ones())

  // Otherwise a small file could ask for any number of copies of its names.
  if not (0 < size <= parent.size / later_shrink) { return none }

  // The order has to list each of those places once.
  width = position_width(parent)
  order = input.bytes(rows.packed_size(size, width))
  positions = rows.padded(order)
  for at in 0..size {
    position = rows.field(positions, 0, width, at)
    slot = u16(1) << (position % lane_count)
    if unlisted[position / lane_count] & slot == 0 { return none }
    unlisted[position / lane_count] ^= slot
  }

  // Another core may still be checking the parent's names.
  (top, names) = try tree.checked_pack(
    parent.map_size,
    size,
    at => parent.record(parent_names, rows.field(positions, 0, width, at)),
  )
  Tier { least_importance, order, tree: top, names: try names.into_text() }
}
