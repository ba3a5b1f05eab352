// The tree of every place, and ever smaller trees of the more important ones.
//
// A query for important places could skip its way through the whole tree, but each leaf that it
// read would come from main memory for the sake of one place. A small tree stays in the cache.
//
// A tier holds copies of all the places in the tree before it that are important enough. It's saved
// as only their order, so it can't disagree with that tree:
//
//   varint         its least importance
//   packed fields  each place's position in the tree before, which is 16 times its leaf's number
//                  plus its slot. They're as wide as that tree's last position needs.

import cursor { Cursor }
import leb128
import masks
import sorted
import ./geometry { Height, Width }
import ./leaf { Importance }
import ./rows { FieldWidth, lane_count }
import ./tree { Tree }

// The first tier has at most this share of the places, and each later one of the tier before.
const first_shrink = 16
const later_shrink = 4

// Its `order` ends with `rows.padding` zeros.
type Tier { least_importance: Importance, order: List<u8>, tree: Tree }

pub type Tiers { pub readonly whole: Tree, smaller: List<Tier> = [] }

pub fn Tiers.new(take whole: Tree) -> Tiers {
  var tiers = Tiers { whole }
  loop {
    shrink = if tiers.smaller.is_empty() { first_shrink } else { later_shrink }
    tier = top_of(tiers.smallest(), tiers.smallest().size / shrink) else return tiers
    tiers.smaller.push(tier)
  }
}

// Returns the smallest tree that has every place of this importance or more.
pub inline fn Tiers.tree_for(self, least_importance: Importance) -> read Tree {
  var count = 0
  while @smaller.get(count) is some(tier) and tier.least_importance <= least_importance {
    count += 1
  }

  if count == 0 { @whole } else { @smaller[count - 1].tree }
}

fn Tiers.smallest(self) -> read Tree {
  if @smaller.last() is some(tier) { tier.tree } else { @whole }
}

// Makes a tier of at most `limit` places, unless it would be too small to matter.
fn top_of(parent: Tree, limit: Size) -> Tier? {
  if limit < lane_count { return none }

  var importances = parent.importances()
  sorted.select_nth(edit importances, limit, (a, b) => a > b)
  least_importance = try importances[limit].checked_add(1)

  var positions = List<Size>()
  for number, slots in parent.slots_at_least(least_importance) {
    var left = u64(slots)
    while left != 0 {
      positions.push(lane_count * number + masks.first_set_bit(left))
      left = masks.clear_first_set_bit(left)
    }
  }

  if positions.is_empty() { return none }

  arranged = tree.arrangement(positions.size, index => parent.record(positions[index]))
  var order = List<u8>()
  rows.pack(
    edit order,
    arranged.size,
    position_width(parent),
    at => u64(positions[arranged[at].index]),
  )
  order.grow_by(rows.padding, 0)
  Tier(parent, least_importance, positions.size, order)
}

fn Tier.new(parent: Tree, least_importance: Importance, size: Size, take order: List<u8>) -> Tier {
  width = position_width(parent)
  copied = Tree.packed(size, at => parent.record(rows.field(order, 0, width, at)))
  Tier { least_importance, order, tree: copied }
}

fn position_width(parent: Tree) -> FieldWidth { (lane_count * parent.leaf_count() - 1).bit_width() }

// Appends the whole tree, the number of tiers as a varint, and the tiers.
pub fn Tiers.write(self, edit out: List<u8>) {
  @whole.write(edit out)
  leb128.put(edit out, u64(@smaller.size))
  for tier in @smaller {
    leb128.put(edit out, tier.least_importance)
    out.extend(tier.order[..tier.order.size - rows.padding])
  }
}

// Returns none unless the bytes hold a tree on a map of this size, and tiers that match it.
pub fn Tiers.read(edit input: Cursor, width: Width, height: Height) -> Tiers? {
  var tiers = Tiers { whole: try Tree.read(edit input, width, height) }
  for _ in 0..input.varint_size() {
    tiers.smaller.push(try read_tier(edit input, tiers.smallest()))
  }

  tiers
}

fn read_tier(edit input: Cursor, parent: Tree) -> Tier? {
  least_importance = try u32.of(input.varint())
  var unlisted = parent.slots_at_least(least_importance)
  size = unlisted.sum(slots => slots.count_ones())

  // Otherwise a small file could ask for any number of copies of its names.
  if not (0 < size <= parent.size / later_shrink) { return none }

  // The order has to list each of those places once.
  width = position_width(parent)
  order = concat([input.bytes(rows.packed_size(size, width)), [u8(0); rows.padding]])
  for at in 0..size {
    position = rows.field(order, 0, width, at)
    slot = u16(1) << (position % lane_count)
    if unlisted[position / lane_count] & slot == 0 { return none }
    unlisted[position / lane_count] ^= slot
  }

  Tier(parent, least_importance, size, order)
}
