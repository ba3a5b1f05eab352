// A leaf: up to 16 places, each stored as an offset from the corner of the box that holds them.
//
//   4 + 4 bytes    the box's west and south, little-endian
//   4 bytes        how wide the fields of the four rows are, in bits
//   1 byte         how many places there are
//   4 packed rows  x, y, importance, and where each name ends, counting from the leaf's first name
//
// A row's fields are as wide as its largest needs, so a smaller box takes fewer bits. The names
// themselves are kept apart, end to end.

part layout, proofs/leaf

import masks
import ./geometry { MapSize, Point, Rect }
import ./rows { FieldWidth, Lane, LaneCount, LaneWidth, Row, lane_count }

const header_size = 13

// Of a leaf whose fields are all as wide as they can be.
pub const max_leaf_bytes = header_size + lane_count * (3 * 32 + 56) / 8

pub type Importance = u32

// A place, with its point counting from the map's corner. Its name is UTF-8, but is held as bytes,
// since slicing a Str would wait for the name to come from memory.
pub data Record { point: Point, importance: Importance, name: [u8] }

pub fn Record.text(self) -> Str {
  proved require is_utf8(@name)
  claim never panics
  claim result.bytes == @name

  @name.utf8() else panic("every name is checked as it's added")
}

pub data Widths { x: LaneWidth, y: LaneWidth, importance: LaneWidth }

pub fn Widths.new(rect: Rect, peak: Importance) -> Widths {
  // No place in the box loses a bit by being written at these widths.
  claim every point: Point {
    if rect.has(point) {
      point.x - rect.west < 1 << result.x and point.y - rect.south < 1 << result.y
    }
  }

  claim peak < 1 << result.importance

  Widths {
    x: bits_for(u32(rect.east - rect.west)),
    y: bits_for(u32(rect.north - rect.south)),
    importance: bits_for(peak),
  }
}

pub fn bits_for(largest: u32) -> LaneWidth {
  claim largest < 1 << result

  u64(largest).bit_width()
}

// Appends a leaf to `out`, and its names to `names`.
pub inline fn put(edit out: List<u8>, edit names: List<u8>, records: [Record]) {
  proved require records.size <= lane_count
  claim never panics
  claim (old out).is_prefix_of(out) and (old names).is_prefix_of(names)

  // Every place reads back with the same coordinates, importance and name.
  claim is_run(out[old out.size..], names[old names.size..], 1)
  claim run_spots(out[old out.size..], names[old names.size..], 1)
    == records.map(record => record.spot())

  count = LaneCount(records.size)
  rect = geometry.enclosing(records, record => record.point)
  var xs = [u64(0); lane_count], ys = [u64(0); lane_count]
  var importances = [u64(0); lane_count], ends = [u64(0); lane_count]
  var peak: Importance = 0
  names_start = names.size
  for slot, record in records {
    invariant names.size == names_start + end_before(ends, slot)
    invariant every done in 0..slot {
      rect.has(records[done].point)
        and rect.west + xs[done] == records[done].point.x
        and rect.south + ys[done] == records[done].point.y
        and importances[done] == records[done].importance
        and importances[done] <= peak
    }

    invariant every done in 0..slot {
      end_before(ends, done) <= ends[done] <= names.size - names_start
        and names[names_start + end_before(ends, done)..names_start + ends[done]]
          == records[done].name
    }

    offset = rect.offset_of(record.point)
    names.extend(record.name)
    (xs[slot], ys[slot]) = (u64(offset.x), u64(offset.y))
    (importances[slot], ends[slot]) = (record.importance, u64(names.size - names_start))
    peak = max(peak, record.importance)
  }

  widths = Widths(rect, peak)
  end_width = FieldWidth((names.size - names_start).bit_width())
  prove every slot in 0..count {
    xs[slot] < 1 << widths.x
      and ys[slot] < 1 << widths.y
      and importances[slot] < 1 << widths.importance
      and ends[slot] < 1 << end_width
  }

  spec start = out.size
  put_header(edit out, rect, widths, end_width, count)
  spec header = out
  rows.pack(edit out, xs[..count], widths.x)
  spec with_xs = out
  rows.pack(edit out, ys[..count], widths.y)
  spec with_ys = out
  rows.pack(edit out, importances[..count], widths.importance)
  spec with_importances = out
  rows.pack(edit out, ends[..count], end_width)

  spec bytes = out[start..]
  proof {
    header_is_kept(header[start..], bytes)
    prove has_header(bytes, rect, widths, end_width, count)
    prove start + row_start(bytes, 1) == with_xs.size
    prove start + row_start(bytes, 2) == with_ys.size
    prove start + row_start(bytes, 3) == with_importances.size
    prove start + row_start(bytes, 4) == out.size by { unfold row_size(bytes, 3) }
    row_is_kept(with_xs, out, start, 0, xs[..count])
    row_is_kept(with_ys, out, start, 1, ys[..count])
    row_is_kept(with_importances, out, start, 2, importances[..count])
    row_is_kept(out, out, start, 3, ends[..count])
    prove every slot in 0..count + 1 { names_before(bytes, slot) == end_before(ends, slot) }

    prove every slot in 0..count {
      spot_in(bytes, names[names_start..], slot) == records[slot].spot()
    } by {
      unfold x_in(bytes, slot)
      unfold y_in(bytes, slot)
      unfold importance_in(bytes, slot)
    }

    one_leaf_is_run(bytes, names[names_start..], records)
  }
}

inline fn put_header(
  edit out: List<u8>,
  rect: Rect,
  widths: Widths,
  end_width: FieldWidth,
  count: LaneCount,
) {
  claim out.size == old out.size + header_size and (old out).is_prefix_of(out)
  claim has_header(out[old out.size..], rect, widths, end_width, count)

  out.put_le32(u32(rect.west))
  out.put_le32(u32(rect.south))
  out.extend([u8(widths.x), u8(widths.y), u8(widths.importance), u8(end_width), u8(count)])
}

// A leaf's header, and the bytes from its start on.
pub type Leaf {
  pub readonly bytes: [u8],
  pub readonly west: u32,
  pub readonly south: u32,
  pub readonly count: LaneCount,
  widths: Widths,
  end_width: FieldWidth,
}
  claim @west == corner(@bytes, 0) and @south == corner(@bytes, 4) and @count == count_in(@bytes)
  claim @widths.x == row_width(@bytes, 0) and @widths.y == row_width(@bytes, 1)
  claim @widths.importance == row_width(@bytes, 2) and @end_width == row_width(@bytes, 3)

// Returns none unless the bytes start with a whole leaf, and have `rows.padding` more after it.
pub inline fn Leaf.checked(bytes: [u8]) -> Leaf? {
  claim never panics
  claim if result is some(leaf) { leaf.bytes == bytes and is_readable(bytes) }

  if bytes.size < header_size { return none }
  if max(bytes[8], max(bytes[9], bytes[10])) > 32 { return none }
  if FieldWidth.of(bytes[11]) is none or LaneCount.of(bytes[12]) is none { return none }

  leaf = Leaf(bytes)
  if leaf.size() + rows.padding > bytes.size { return none }
  if leaf.end_width != leaf.names_size().bit_width() { return none }  // `name_ends` relies on this.
  leaf
}

// For bytes that `put` wrote, or that have been checked.
pub inline fn Leaf.new(bytes: [u8]) -> Leaf {
  claim result.bytes == bytes

  header = bytes[..header_size]
  Leaf {
    bytes,
    west: header.load_le32(0),
    south: header.load_le32(4),
    widths: Widths { x: header[8], y: header[9], importance: header[10] },
    end_width: header[11],
    count: header[12],
  }
}

inline fn Leaf.y_start(self) -> Int {
  claim result == row_start(@bytes, 1)

  header_size + rows.packed_size(@count, @widths.x)
}

inline fn Leaf.importance_start(self) -> Int {
  claim result == row_start(@bytes, 2)

  @y_start() + rows.packed_size(@count, @widths.y)
}

inline fn Leaf.ends_start(self) -> Int {
  claim result == row_start(@bytes, 3)

  @importance_start() + rows.packed_size(@count, @widths.importance)
}

// In bytes.
pub inline fn Leaf.size(self) -> Int {
  claim result == size_of(@bytes) and result <= max_leaf_bytes

  @ends_start() + rows.packed_size(@count, @end_width)
}

pub inline fn Leaf.x_offsets(self) -> Row {
  proved require is_readable(@bytes)
  claim never panics
  claim every slot in 0..lane_count { @west + result[slot] == x_in(@bytes, slot) }

  rows.unpack(@bytes, header_size, @widths.x)
}

pub inline fn Leaf.y_offsets(self) -> Row {
  proved require is_readable(@bytes)
  claim never panics
  claim every slot in 0..lane_count { @south + result[slot] == y_in(@bytes, slot) }

  rows.unpack(@bytes, @y_start(), @widths.y)
}

pub inline fn Leaf.importances(self) -> Row {
  proved require is_readable(@bytes)
  claim never panics
  claim every slot in 0..lane_count { result[slot] == importance_in(@bytes, slot) }

  rows.unpack(@bytes, @importance_start(), @widths.importance)
}

// Only for a leaf whose names take less than 4 GB.
pub inline fn Leaf.name_ends(self) -> Row {
  proved require is_readable(@bytes), names_size_of(@bytes) <= u32.max_value()
  claim never panics
  claim every slot in 0..lane_count { result[slot] == names_before(@bytes, slot + 1) }

  rows.unpack(@bytes, @ends_start(), @end_width)
}

pub inline fn Leaf.name_end(self, slot: Lane) -> Int {
  claim result == names_before(@bytes, slot + 1)

  rows.field(@bytes, @ends_start(), @end_width, slot)
}

pub inline fn Leaf.names_size(self) -> Int {
  claim result == names_size_of(@bytes)

  if @count == 0 { 0 } else { @name_end(@count - 1) }
}

// `names` has to start with the leaf's first name.
pub inline fn Leaf.record(self, slot: Lane, names: [u8]) -> Record {
  from names
  proved require is_sound_slot(@bytes, slot, names.size)
  claim never panics
  claim result.spot() == spot_in(@bytes, names, slot)

  proof {
    cells_are_in_leaf(@bytes, slot)
    if slot > 0 { cells_are_in_leaf(@bytes, slot - 1) }
    unfold has_ordered_names(@bytes)
    unfold x_in(@bytes, slot)
    unfold y_in(@bytes, slot)
  }

  prove names_before(@bytes, slot) <= names_before(@bytes, slot + 1) <= names.size
  name_start = if slot == 0 { 0 } else { @name_end(slot - 1) }
  Record {
    point: Point {
      x: @west + rows.field(@bytes, header_size, @widths.x, slot),
      y: @south + rows.field(@bytes, @y_start(), @widths.y, slot),
    },
    importance: u32(rows.field(@bytes, @importance_start(), @widths.importance, slot)),
    name: names[name_start..@name_end(slot)],
  }
}

// Returns the box around its places and their peak, or none if that box is off the map.
pub inline fn Leaf.cover(self, map_size: MapSize) -> (Rect, Importance)? {
  proved require is_readable(@bytes)
  claim never panics
  claim if result is some((rect, peak)) {
    rect.east < map_size.width and rect.north < map_size.height and every slot in 0..@count {
      rect.west <= x_in(@bytes, slot) <= rect.east
        and rect.south <= y_in(@bytes, slot) <= rect.north
        and importance_in(@bytes, slot) <= peak
    }
  }

  east = Int(@west) + rows.greatest(@x_offsets(), @count)
  north = Int(@south) + rows.greatest(@y_offsets(), @count)
  if east >= map_size.width or north >= map_size.height { return none }
  (Rect { west: @west, east, south: @south, north }, rows.greatest(@importances(), @count))
}

// Whether the names' ends are in order, and none is in the middle of a character.
pub inline fn Leaf.has_whole_names(self, names: [u8]) -> Bool {
  proved require is_readable(@bytes)
  claim never panics
  claim if result { has_ordered_names(@bytes) and has_whole_ends(@bytes, names) }

  proof {
    unfold is_readable(@bytes)
    unfold size_of(@bytes)
  }

  size = @names_size()
  if size < min(names.size, 1 << 32) {
    unpacked = @name_ends()
    ends = rows.of(lane => if u32(lane) < u32(@count) { unpacked[lane] } else { u32(size) })
    previous = rows.shifted(ends)
    disordered = masks.bitmask_x16(lane => (ends[lane] < previous[lane]) | (ends[lane] > u32(size)))
    if disordered != 0 { return false }
    prove every lane in 0..lane_count { previous[lane] <= ends[lane] <= size }
    prove has_ordered_names(@bytes)

    prove every slot in 0..@count { ends[slot] == names_before(@bytes, slot + 1) }

    // As signed numbers, the bytes that continue a character are the lowest.
    var lowest: i8 = 0
    for lane in 0..lane_count {
      invariant lowest < i8.wrap(0xc0)
        or every done in 0..lane { not is_continuation_byte(names, ends[done]) }

      lowest = min(lowest, i8.wrap(names[ends[lane]]))
    }

    return lowest >= i8.wrap(0xc0)
  }

  // This is for the last name, which has no byte after it, and for names too long for a lane.
  var previous = 0
  for slot in 0..@count {
    invariant previous == names_before(@bytes, slot)
    invariant every done in 0..slot {
      not is_continuation_byte(names, names_before(@bytes, done + 1))
    }

    invariant every done in 0..slot { names_before(@bytes, done) <= names_before(@bytes, done + 1) }

    end = @name_end(slot)
    if end < previous or names.get(end) is some(0x80..=0xbf) { return false }
    previous = end
  }

  proof ends_are_ordered(@bytes)
  true
}
