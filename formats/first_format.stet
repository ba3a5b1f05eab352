// Reads the places out of a table that was saved in the first format. Nothing writes it now.
//
// Inside the frame (see frame.stet) is a flat map, and then a tree that's unlike today's:
//
//   5 varints        the first box's west, east, south and north, and its peak
//   3 sections       the names, the medians and the leaves, each after its length as a varint
//   2 bytes a level  how many bits its medians' x and y take
//
// Each box was cut across its longer side, through its median place, until the boxes held at most
// `max_leaf_places` places. A box's peak is the highest importance in it. A record is a run of bit
// fields, lowest bit first, and its x and y count from the southwest corner of its own box.
//
//   names    Each after its length as a varint: a box's low half, its median, and its high half.
//   medians  Level by level from the top: x, y, importance, and the peaks of the two halves. The
//            last three are as wide as the whole tree's peak.
//   leaves   Leaf by leaf, and the most important place first: x, y and importance, which are as
//            wide as that leaf's own width, height and peak.

import cursor { Cursor }
import cursor/low_bits
import ../core/geometry { Height, Point, Rect, Width }
import ../core/leaf { Importance, Record, Widths, bits_for }
import ../core/rows { LaneWidth }
import ../placetable { Extent, LoadError }
import ./frame

pub const signature = "NPT1"

const max_leaf_places = 15

// The bytes have to start with `signature`.
pub fn read(bytes: [u8]) -> (Extent, List<Record>) fails LoadError {
  // `read_box` calls itself, once for each time that the places were halved.
  claim never panics except ["deep recursion"]
  claim if succeeds { frame.has_checksum(bytes) }

  contents = frame.contents(bytes)
  if not frame.has_checksum(bytes) { fail :wrong_checksum }

  found = read_map_and_tree(contents) catch cursor.Error(_) { none }
  found else fail :malformed
}

fn read_map_and_tree(contents: [u8]) -> (Extent, List<Record>)? {
  var input = cursor.new(contents)
  extent = try frame.read_extent(edit input)
  records = try read_tree(edit input, extent.width, extent.height)
  if not input.is_at_end() { return none }
  (extent, records)
}

// Packed fields, and the bit where the next one starts.
type Fields { bytes: [u8], at: Int } where 0 <= at <= 8 * bytes.size

// Returns none if the bytes have run out.
fn Fields.next(edit self, width: LaneWidth) -> u32? {
  if @at + width > 8 * @bytes.size { return none }

  value = u32(low_bits.peek_at(@bytes, @at) & ((u64(1) << width) - 1))
  @at += width
  value
}

// Returns none if the point is outside its box.
fn Fields.next_point(edit self, widths: Widths, rect: Rect) -> Point? {
  claim if result is some(point) { rect.has(point) }

  x = rect.west + (try @next(widths.x))
  y = rect.south + (try @next(widths.y))
  if x > rect.east or y > rect.north { return none }
  Point { x, y }
}

type Level { medians: Fields, widths: Widths }

type Reader { names: List<Str>, levels: List<Level>, leaves: Fields, records: List<Record> }

// Returns none unless the bytes hold a sound tree on a map of this size.
fn read_tree(edit input: Cursor, width: Width, height: Height) -> List<Record>? {
  claim never panics except ["deep recursion"]

  (west, east) = (input.varint_size(), input.varint_size())
  (south, north) = (input.varint_size(), input.varint_size())
  if not (west <= east < width and south <= north < height) { return none }
  peak = try u32.of(input.varint())

  names = try split_names(input.length_prefixed())
  medians = input.length_prefixed()
  leaves = input.length_prefixed()

  var levels = List<Level>(), medians_end = 0
  while names.size >> levels.size > max_leaf_places {
    invariant 0 <= medians_end <= 8 * medians.size
    invariant levels.size <= 56 and names.size + 1 >= 1 << levels.size

    x = try LaneWidth.of(input.u8())
    y = try LaneWidth.of(input.u8())
    widths = Widths { x, y, importance: bits_for(peak) }
    level = Level { medians: Fields { bytes: medians, at: medians_end }, widths }
    medians_end += (x + y + 3 * widths.importance) << levels.size
    if medians_end > 8 * medians.size { return none }
    levels.push(level)
  }

  if medians.size != medians_end.ceil_div(8) { return none }

  count = names.size
  var reader = Reader { names, levels, leaves: Fields { bytes: leaves, at: 0 }, records: [] }
  reader.records.reserve(count)
  if not reader.read_box(Rect { west, east, south, north }, peak, count, 0) { return none }
  if leaves.size != reader.leaves.at.ceil_div(8) { return none }
  take reader.records
}

fn split_names(bytes: [u8]) -> List<Str>? {
  var names = List<Str>(), input = cursor.new(bytes)
  while not input.is_at_end() { names.push(try input.length_prefixed().utf8()) }
  names
}

// Returns false if a place is outside its box or above its peak, or a leaf is out of order.
// allow(deep-input): each level halves the number of places.
fn Reader.read_box(edit self, rect: Rect, peak: Importance, count: Size, depth: Size) -> Bool {
  proved require @records.size + count <= @names.size
  proved require depth <= @levels.size <= 56, count + 1 >= 1 << (@levels.size - depth)
  decreases @levels.size - depth
  claim never panics except ["deep recursion"]
  claim @levels.size == old @levels.size and @names.size == old @names.size
  claim if result { @records.size == old @records.size + count }

  if depth >= @levels.size { return @read_leaf(rect, peak, count) }

  edit level = @levels[depth]
  point = level.medians.next_point(level.widths, rect) else return false
  importance = level.medians.next(level.widths.importance) else return false
  low_peak = level.medians.next(level.widths.importance) else return false
  high_peak = level.medians.next(level.widths.importance) else return false
  if max(importance, max(low_peak, high_peak)) > peak { return false }

  (low, high) = split_box(rect, point)
  if not @read_box(low, low_peak, count / 2, depth + 1) { return false }
  @add(point, importance)
  @read_box(high, high_peak, count - count / 2 - 1, depth + 1)
}

// Cuts the box through a point. Both halves include the cut, as other points may lie on it.
fn split_box(rect: Rect, median: Point) -> (Rect, Rect) {
  require rect.has(median)
  claim never panics

  // The halves cover the box, and nothing outside it.
  claim every point: Point {
    rect.has(point) == (result.0.has(point) or result.1.has(point))
  }

  if rect.is_wide() {
    (Rect { ..rect, east: median.x }, Rect { ..rect, west: median.x })
  } else {
    (Rect { ..rect, north: median.y }, Rect { ..rect, south: median.y })
  }
}

fn Reader.read_leaf(edit self, rect: Rect, peak: Importance, count: Size) -> Bool {
  proved require @records.size + count <= @names.size
  claim never panics
  claim if result { @records.size == old @records.size + count }

  widths = Widths(rect, peak)
  var previous = peak
  for _ in 0..count {
    point = @leaves.next_point(widths, rect) else return false
    importance = @leaves.next(widths.importance) else return false
    if importance > previous { return false }
    @add(point, importance)
    previous = importance
  }

  true
}

fn Reader.add(edit self, point: Point, importance: Importance) {
  @records.push(Record { point, importance, name: @names[@records.size].bytes })
}
