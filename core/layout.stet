// What a leaf's bytes mean, for claims. Each `bytes` starts with the leaf, and may go on past it.

part of leaf

// A place as a proof sees it, counting from the map's corner.
pub spec data Spot { x: Int, y: Int, importance: Int, name: List<u8> }

pub spec fn Record.spot(self) -> Spot {
  Spot { x: @point.x, y: @point.y, importance: @importance, name: @name }
}

spec fn header_byte(bytes: [u8], at: Int) -> Int {
  if 0 <= at < bytes.size { bytes[at] } else { 0 }
}

spec fn corner(bytes: [u8], at: Int) -> Int {
  header_byte(bytes, at)
    + 0x100 * header_byte(bytes, at + 1)
    + 0x1_0000 * header_byte(bytes, at + 2)
    + 0x100_0000 * header_byte(bytes, at + 3)
}

pub spec fn count_in(bytes: [u8]) -> Int { header_byte(bytes, 12) }

// The rows are numbered from 0.
spec fn row_width(bytes: [u8], row: Int) -> Int { header_byte(bytes, 8 + row) }

spec fn row_size(bytes: [u8], row: Int) -> Int {
  opaque

  claim result >= 0

  (count_in(bytes) * row_width(bytes, row) + 7) / 8
}

spec fn row_start(bytes: [u8], row: Int) -> Int {
  header_size
    + (if row > 0 { row_size(bytes, 0) } else { 0 })
    + (if row > 1 { row_size(bytes, 1) } else { 0 })
    + (if row > 2 { row_size(bytes, 2) } else { 0 })
    + (if row > 3 { row_size(bytes, 3) } else { 0 })
}

spec fn cell(bytes: [u8], row: Int, slot: Int) -> Int {
  rows.field_at(bytes, row_start(bytes, row), row_width(bytes, row), slot)
}

pub spec fn size_of(bytes: [u8]) -> Int {
  opaque

  claim result >= header_size

  row_start(bytes, 4)
}

pub spec fn x_in(bytes: [u8], slot: Int) -> Int {
  opaque

  claim result >= 0

  corner(bytes, 0) + cell(bytes, 0, slot)
}

pub spec fn y_in(bytes: [u8], slot: Int) -> Int {
  opaque

  claim result >= 0

  corner(bytes, 4) + cell(bytes, 1, slot)
}

pub spec fn importance_in(bytes: [u8], slot: Int) -> Int {
  opaque

  claim result >= 0

  cell(bytes, 2, slot)
}

// How many bytes the first `count` names take.
pub spec fn names_before(bytes: [u8], count: Int) -> Int {
  opaque

  claim result >= 0 and (count > 0 or result == 0)

  if count <= 0 { 0 } else { cell(bytes, 3, count - 1) }
}

pub spec fn names_size_of(bytes: [u8]) -> Int { names_before(bytes, count_in(bytes)) }

// `names` starts with the leaf's first name.
pub spec fn spot_in(bytes: [u8], names: [u8], slot: Int) -> Spot {
  (start, end) = (names_before(bytes, slot), names_before(bytes, slot + 1))
  Spot {
    x: x_in(bytes, slot),
    y: y_in(bytes, slot),
    importance: importance_in(bytes, slot),
    name: if start <= end <= names.size { names[start..end] } else { [] },
  }
}

// The header is in range, and the whole leaf is there, with padding after it.
pub spec fn is_readable(bytes: [u8]) -> Bool {
  opaque

  claim if result {
    count_in(bytes) <= lane_count and size_of(bytes) + rows.padding <= bytes.size
  }

  claim if result {
    bytes[8] <= 32 and bytes[9] <= 32 and bytes[10] <= 32 and bytes[11] <= 56
  }

  row_width(bytes, 0) <= 32
    and row_width(bytes, 1) <= 32
    and row_width(bytes, 2) <= 32
    and row_width(bytes, 3) <= 56
    and (row_width(bytes, 3) <= 32 or names_size_of(bytes) >= 1 << 32)
    and count_in(bytes) <= lane_count
    and size_of(bytes) + rows.padding <= bytes.size
}

// No name ends before it starts, or after the leaf's last.
pub spec fn has_ordered_names(bytes: [u8]) -> Bool {
  opaque

  every slot in 0..count_in(bytes) {
    names_before(bytes, slot) <= names_before(bytes, slot + 1) <= names_size_of(bytes)
  }
}

pub spec fn leaf_spots(bytes: [u8], names: [u8]) -> [Spot] {
  opaque

  claim result.size == count_in(bytes)
  claim every slot in 0..result.size { result[slot] == spot_in(bytes, names, slot) }

  range_list(0, count_in(bytes)).map(slot => spot_in(bytes, names, slot))
}

// The places in this many leaves, which lie end to end.
pub spec fn run_spots(leaves: [u8], names: [u8], leaf_count: Int) -> [Spot] {
  decreases leaf_count

  (size, names_size) = (size_of(leaves), names_size_of(leaves))
  if leaf_count <= 0 or size > leaves.size or names_size > names.size { return [] }
  leaf_spots(leaves, names) + run_spots(leaves[size..], names[names_size..], leaf_count - 1)
}

// The bytes are just this many leaves, and their names.
pub spec fn is_run(leaves: [u8], names: [u8], leaf_count: Int) -> Bool {
  decreases leaf_count

  if leaf_count <= 0 {
    return leaf_count == 0 and leaves.size == 0 and names.size == 0
  }

  (size, names_size) = (size_of(leaves), names_size_of(leaves))
  size <= leaves.size
    and names_size <= names.size
    and has_ordered_names(leaves)
    and is_run(leaves[size..], names[names_size..], leaf_count - 1)
}

// The slot has a place whose numbers are in range, and whose name is there.
pub spec fn is_sound_slot(bytes: [u8], slot: Int, names_size: Int) -> Bool {
  is_readable(bytes)
    and 0 <= slot < count_in(bytes)
    and has_ordered_names(bytes)
    and names_size_of(bytes) <= names_size
    and x_in(bytes, slot) < geometry.max_width
    and y_in(bytes, slot) < geometry.max_height
}

// No name ends in the middle of a character.
pub spec fn has_whole_ends(bytes: [u8], names: [u8]) -> Bool {
  opaque

  every slot in 0..count_in(bytes) {
    not is_continuation_byte(names, names_before(bytes, slot + 1))
  }
}
