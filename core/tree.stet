// A k-d tree that's only the order of its records.
//
// The first box is the smallest that holds every place. Each box is cut across its longer side,
// through its median place, until the boxes hold at most `max_leaf_size` places. Those are the
// leaves, and they're all at one depth. So the tree's shape follows from the number of places: the
// halves of box i of one level are boxes 2i and 2i + 1 of the next.
//
// A record is a row of bit fields, lowest bit first. Its x and y count from the southwest corner
// of its own box. A box's peak is the highest importance in it.
//
//   medians  Level by level from the top: x, y, importance, and the peaks of the two halves. A
//            level's x and y fields are as wide as its largest needs, so that its i-th record is
//            found by multiplying. The other three are as wide as the whole tree's peak.
//   leaves   Leaf by leaf, and the most important place first: x, y and importance, which are as
//            wide as that leaf's own width, height and peak.
//
// A place's position counts a box's low half, then its median, then its high half. Names are kept
// apart, in that order, so that a search doesn't have to read past them.

part builder, saved, search

import cursor
import leb128
import sorted
import cursor/low_bits
import ./geometry { Point, Rect, Width }
import ./names { Names }

// Leaves of 7 or 31 were no faster, and made a larger table.
const max_leaf_size = 15

// A 64-bit load may start with up to 7 bits that aren't wanted.
const bits_in_one_read = 57

pub type Importance = u32

type FieldWidth = Int where 0 <= it <= 32

// A place as it's read from the tree.
pub data Record { point: Point, importance: Importance, position: Size }

// A box of the tree, which is worked out on the way down and never stored. It's number `index` of
// its level, and holds `count` places from position `first` on.
type Cell { rect: Rect, peak: Importance, depth: Size, index: Size, first: Size, count: Size }

// Where a level's medians start, in bits, and how wide their coordinates are.
type Level { start: Size, x_bits: FieldWidth, y_bits: FieldWidth }

pub type Tree {
  root: Cell,
  levels: List<Level>,
  medians: List<u8>,
  leaves: List<u8>,
  // In bits. A leaf's length depends on its box, so its start can't be found by multiplying.
  leaf_starts: List<Size>,
  names: Names,
}

pub fn Tree.size(self) -> Size { @root.count }

pub fn Tree.name_of(self, record: Record) -> Str { @names.at(record.position) }

// Returns every place, in order of position.
pub fn Tree.records(self) -> List<Record> {
  var records = List<Record>()
  @collect(@root, edit records)
  records
}

// allow(deep-input): each level halves the number of places.
fn Tree.collect(self, cell: Cell, edit records: List<Record>) {
  decreases @levels.size - cell.depth

  if @is_leaf(cell) {
    leaf = @leaf(cell)
    for slot in 0..cell.count { records.push(@leaf_record(leaf, slot)) }
  } else {
    median = @median(cell)
    (low, high) = cell.halves(median)
    @collect(low, edit records)
    records.push(median.record)
    @collect(high, edit records)
  }
}

// The number of levels of medians above the leaves.
fn level_count(place_count: Size) -> Size {
  claim place_count >> result <= max_leaf_size

  var levels = 0
  while place_count >> levels > max_leaf_size { levels += 1 }
  levels
}

fn Tree.is_leaf(self, cell: Cell) -> Bool { cell.depth >= @levels.size }

// A record's fields as they're stored, with x and y counting from the corner of its box.
type Fields { x: u32, y: u32, importance: Importance }
type MedianFields { fields: Fields, low_peak: Importance, high_peak: Importance }

fn Fields.new(point: Point, importance: Importance, rect: Rect) -> Fields {
  require rect.has(point)

  // Counting from the corner never moves a place.
  claim result.fits(rect) and result.point_in(rect) == point

  Fields { x: u32(point.x - rect.west), y: u32(point.y - rect.south), importance }
}

fn Fields.fits(self, rect: Rect) -> Bool {
  @x <= rect.east - rect.west and @y <= rect.north - rect.south
}

fn Fields.point_in(self, rect: Rect) -> Point { Point { x: rect.west + @x, y: rect.south + @y } }

type Median { record: Record, low_peak: Importance, high_peak: Importance }

fn Level.stride(self, peak_bits: FieldWidth) -> Size { @x_bits + @y_bits + 3 * peak_bits }

fn Level.record_start(self, index: Size, peak_bits: FieldWidth) -> Int {
  @start + index * @stride(peak_bits)
}

inline fn Tree.median_fields(self, cell: Cell) -> MedianFields {
  level = @levels[cell.depth]
  peak_bits = bits_for(@root.peak)
  var at = level.record_start(cell.index, peak_bits)
  x = read_field(@medians, edit at, level.x_bits)
  y = read_field(@medians, edit at, level.y_bits)
  importance = read_field(@medians, edit at, peak_bits)
  low_peak = read_field(@medians, edit at, peak_bits)
  high_peak = read_field(@medians, edit at, peak_bits)
  MedianFields { fields: Fields { x, y, importance }, low_peak, high_peak }
}

inline fn Tree.median(self, cell: Cell) -> Median {
  MedianFields { fields, low_peak, high_peak } = @median_fields(cell)
  Median { record: cell.record(fields, cell.count / 2), low_peak, high_peak }
}

inline fn Cell.record(self, fields: Fields, slot: Size) -> Record {
  Record { point: fields.point_in(@rect), importance: fields.importance, position: @first + slot }
}

inline fn Cell.halves(self, median: Median) -> (Cell, Cell) {
  (low, high) = @rect.split(median.record.point)
  depth = @depth + 1
  low_count = @count / 2
  (
    Cell {
      rect: low,
      peak: median.low_peak,
      depth,
      index: 2 * @index,
      first: @first,
      count: low_count,
    },
    Cell {
      rect: high,
      peak: median.high_peak,
      depth,
      index: 2 * @index + 1,
      first: @first + low_count + 1,
      count: @count - low_count - 1,
    },
  )
}

// How wide the fields of one leaf's records are.
type LeafWidths { x: FieldWidth, y: FieldWidth, importance: FieldWidth }

fn LeafWidths.new(rect: Rect, peak: Importance) -> LeafWidths {
  // No place in the box loses a bit by being written at these widths.
  claim every point: Point {
    if rect.has(point) {
      point.x - rect.west < 1 << result.x and point.y - rect.south < 1 << result.y
    }
  }

  claim peak < 1 << result.importance

  LeafWidths {
    x: bits_for(u32(rect.east - rect.west)),
    y: bits_for(u32(rect.north - rect.south)),
    importance: bits_for(peak),
  }
}

fn LeafWidths.stride(self) -> Size { @x + @y + @importance }

type Leaf { cell: Cell, start: Size, widths: LeafWidths }

inline fn Tree.leaf(self, cell: Cell) -> Leaf {
  Leaf { cell, start: @leaf_starts[cell.index], widths: LeafWidths(cell.rect, cell.peak) }
}

inline fn Tree.leaf_fields(self, leaf: Leaf, slot: Size) -> Fields {
  widths = leaf.widths
  var at = leaf.start + slot * widths.stride()
  if widths.stride() <= bits_in_one_read {
    word = low_bits.peek_at(@leaves, at)
    return Fields {
      x: low_field(word, widths.x),
      y: low_field(word >> widths.x, widths.y),
      importance: low_field(word >> widths.x >> widths.y, widths.importance),
    }
  }

  x = read_field(@leaves, edit at, widths.x)
  y = read_field(@leaves, edit at, widths.y)
  Fields { x, y, importance: read_field(@leaves, edit at, widths.importance) }
}

inline fn Tree.leaf_record(self, leaf: Leaf, slot: Size) -> Record {
  leaf.cell.record(@leaf_fields(leaf, slot), slot)
}

fn bits_for(largest: u32) -> FieldWidth {
  claim largest < 1 << result

  u64(largest).bit_width()
}

inline fn read_field(bits: [u8], edit at: Int, width: FieldWidth) -> u32 {
  value = low_field(low_bits.peek_at(bits, at), width)
  at += width
  value
}

inline fn low_field(word: u64, width: FieldWidth) -> u32 { u32(word & ((u64(1) << width) - 1)) }
