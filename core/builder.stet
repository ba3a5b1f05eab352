// Puts places in the tree's order, and packs them.

part of tree

// A place on its way into the tree. It's kept small, since it's moved at every level.
pub type Entry { x: u32, y: u32, importance: Importance, name: Str }

pub fn Entry.new(point: Point, importance: Importance, name: Str) -> Entry {
  Entry { x: u32(point.x), y: u32(point.y), importance, name }
}

fn Entry.point(self) -> Point { Point { x: @x, y: @y } }

type Builder {
  // Each level's medians wait here until all of them are known, and their widths can be chosen.
  rows: List<List<MedianFields>>,
  leaves: low_bits.Writer = low_bits.Writer.new(),
  leaves_end: Size = 0,
  leaf_starts: List<Size> = [],
}

// The same places give the same tree, whatever order they come in.
pub fn Tree.new(take entries: List<Entry>) -> Tree {
  rect = enclosing_rect(entries)
  var builder = Builder { rows: List.filled(level_count(entries.size), List<MedianFields>()) }
  peak = builder.add_box(edit entries, rect, 0)
  (levels, medians) = pack_medians(builder.rows, bits_for(peak))

  var names = Names.new()
  for entry in entries { names.push(entry.name) }

  Tree {
    root: Cell { rect, peak, depth: 0, index: 0, first: 0, count: entries.size },
    levels,
    medians,
    leaves: (take builder.leaves).finish(),
    leaf_starts: take builder.leaf_starts,
    names,
  }
}

fn enclosing_rect(entries: [Entry]) -> Rect {
  first = entries.first() else return Rect { west: 0, east: 0, south: 0, north: 0 }
  var west = first.x, east = first.x, south = first.y, north = first.y
  for entry in entries {
    (west, east) = (min(west, entry.x), max(east, entry.x))
    (south, north) = (min(south, entry.y), max(north, entry.y))
  }

  Rect { west, east, south, north }
}

// Puts a box's entries in order of position, records them, and returns the box's peak.
fn Builder.add_box(edit self, edit entries: [Entry], rect: Rect, depth: Size) -> Importance {
  decreases entries.size

  if depth == @rows.size { return @add_leaf(edit entries, rect) }

  middle = entries.size / 2
  if rect.is_wide() {
    sorted.select_nth(edit entries, middle, is_further_west)
  } else {
    sorted.select_nth(edit entries, middle, is_further_south)
  }

  point = entries[middle].point()
  fields = Fields(point, entries[middle].importance, rect)
  (low, high) = rect.split(point)
  low_peak = @add_box(edit entries[..middle], low, depth + 1)
  high_peak = @add_box(edit entries[middle + 1..], high, depth + 1)
  @rows[depth].push(MedianFields { fields, low_peak, high_peak })
  max(fields.importance, max(low_peak, high_peak))
}

fn Builder.add_leaf(edit self, edit entries: [Entry], rect: Rect) -> Importance {
  entries.sort_with(is_more_important)
  peak = entries.first()?.importance else 0  // Only an empty tree has an empty leaf.
  widths = LeafWidths(rect, peak)
  for entry in entries {
    fields = Fields(entry.point(), entry.importance, rect)
    @leaves.put(fields.x, widths.x)
    @leaves.put(fields.y, widths.y)
    @leaves.put(fields.importance, widths.importance)
  }

  @leaf_starts.push(@leaves_end)
  @leaves_end += entries.size * widths.stride()
  peak
}

fn pack_medians(rows: [List<MedianFields>], peak_bits: FieldWidth) -> (List<Level>, List<u8>) {
  var levels = List<Level>(), writer = low_bits.Writer.new(), start = 0
  for row in rows {
    var x_bits = 0, y_bits = 0
    for median in row {
      (x_bits, y_bits) =
        (max(x_bits, bits_for(median.fields.x)), max(y_bits, bits_for(median.fields.y)))
    }

    for median in row {
      writer.put(median.fields.x, x_bits)
      writer.put(median.fields.y, y_bits)
      writer.put(median.fields.importance, peak_bits)
      writer.put(median.low_peak, peak_bits)
      writer.put(median.high_peak, peak_bits)
    }

    level = Level { start, x_bits, y_bits }
    levels.push(level)
    start += row.size * level.stride(peak_bits)
  }

  (levels, writer.finish())
}

// Each of these three orders looks at every field, so that the input's order never decides.
fn is_further_west(a: Entry, b: Entry) -> Bool {
  if a.x != b.x { a.x < b.x } else { is_more_important(a, b) }
}

fn is_further_south(a: Entry, b: Entry) -> Bool {
  if a.y != b.y { a.y < b.y } else { is_more_important(a, b) }
}

fn is_more_important(a: Entry, b: Entry) -> Bool {
  if a.importance != b.importance { return a.importance > b.importance }
  (a.x, a.y, a.name) < (b.x, b.y, b.name)
}
