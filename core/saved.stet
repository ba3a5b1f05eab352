// Writes a tree as bytes, and reads it back from bytes that can't be trusted.
//
//   5 varints        the first box's west, east, south and north, and its peak
//   3 sections       the names, the medians and the leaves, each after its length as a varint
//   2 bytes a level  how many bits its medians' x and y take
//
// No link or offset is saved. The names give the number of places, and that gives the tree's shape.

part of tree

pub fn Tree.write(self, edit out: List<u8>) {
  rect = @root.rect
  for number in [rect.west, rect.east, rect.south, rect.north, Int(@root.peak)] {
    leb128.put(edit out, u64(number))
  }

  cursor.put_length_prefixed(edit out, @names.bytes)
  cursor.put_length_prefixed(edit out, @medians)
  cursor.put_length_prefixed(edit out, @leaves)
  for level in @levels { out.extend([u8(level.x_bits), u8(level.y_bits)]) }
}

// Returns none unless the bytes hold a sound tree on a map of this size.
pub fn Tree.read(edit input: Cursor, width: Width, height: Height) -> Tree? {
  (west, east) = (input.varint_size(), input.varint_size())
  (south, north) = (input.varint_size(), input.varint_size())
  if not (west <= east < width and south <= north < height) { return none }
  rect = Rect { west, east, south, north }
  peak = try u32.of(input.varint())

  names = try Names.from_bytes(input.length_prefixed())
  medians = input.length_prefixed()
  leaves = input.length_prefixed()

  var levels = List<Level>(), medians_end = 0
  for depth in 0..level_count(names.size) {
    x_bits = try FieldWidth.of(input.u8())
    y_bits = try FieldWidth.of(input.u8())
    level = Level { start: medians_end, x_bits, y_bits }
    levels.push(level)
    medians_end += level.stride(bits_for(peak)) << depth
  }

  if medians.size != medians_end.ceil_div(8) { return none }

  root = Cell { rect, peak, depth: 0, index: 0, first: 0, count: names.size }
  var tree = Tree { root, levels, medians, leaves, leaf_starts: [], names }
  leaves_end = try tree.index_box(root, 0)
  if leaves.size != leaves_end.ceil_div(8) { return none }
  tree
}

// Notes where a box's leaves start, given where the first does, and returns where the last ends.
// It returns none if the box breaks what a search relies on: that no place is outside it or above
// its peak, and that each leaf is in order of importance.
// allow(deep-input): each level halves the number of places.
fn Tree.index_box(edit self, cell: Cell, start: Size) -> Size? {
  decreases @levels.size - cell.depth

  if @is_leaf(cell) { return @index_leaf(cell, start) }

  MedianFields { fields, low_peak, high_peak } = @median_fields(cell)
  if not fields.fits(cell.rect) { return none }
  if max(fields.importance, max(low_peak, high_peak)) > cell.peak { return none }

  (low, high) = cell.halves(@median(cell))
  middle = try @index_box(low, start)
  @index_box(high, middle)
}

fn Tree.index_leaf(edit self, cell: Cell, start: Size) -> Size? {
  @leaf_starts.push(start)
  leaf = @leaf(cell)
  var previous = cell.peak
  for slot in 0..cell.count {
    fields = @leaf_fields(leaf, slot)
    if not fields.fits(cell.rect) or fields.importance > previous { return none }
    previous = fields.importance
  }

  start + cell.count * leaf.widths.stride()
}
