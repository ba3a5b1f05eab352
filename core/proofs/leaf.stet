// Why a leaf reads back as it was written, whatever comes before and after it.

part of leaf

spec fn end_before(ends: [u64], slot: Int) -> Int {
  if 0 < slot <= ends.size { ends[slot - 1] } else { 0 }
}

spec fn has_header(bytes: [u8], rect: Rect, widths: Widths, end_width: Int, count: Int) -> Bool {
  corner(bytes, 0) == rect.west
    and corner(bytes, 4) == rect.south
    and row_width(bytes, 0) == widths.x
    and row_width(bytes, 1) == widths.y
    and row_width(bytes, 2) == widths.importance
    and row_width(bytes, 3) == end_width
    and count_in(bytes) == count
}

proof fn header_is_kept(a: [u8], b: [u8]) {
  require header_size <= a.size, a.is_prefix_of(b)
  claim every at in 0..header_size { header_byte(a, at) == header_byte(b, at) }
  claim corner(a, 0) == corner(b, 0) and corner(a, 4) == corner(b, 4) and count_in(a) == count_in(b)
  claim every row in 0..4 { row_size(a, row) == row_size(b, row) }
}

// `before` ends with a row of the leaf that begins at `start`.
proof fn row_is_kept(before: [u8], after: [u8], start: Int, row: Int, values: [u64]) {
  require 0 <= start <= before.size, before.is_prefix_of(after), 0 <= row < 4
  require values.size == count_in(after[start..])
  require before.size == start + row_start(after[start..], row + 1)
  require every slot, value in values {
    rows.field_at(
      before,
      start + row_start(after[start..], row),
      row_width(after[start..], row),
      slot,
    ) == value
  }

  claim every slot, value in values { cell(after[start..], row, slot) == value } by {
    bytes = after[start..]
    first = row_start(bytes, row)
    rows.same_bytes_same_field(
      before,
      start + first,
      bytes,
      first,
      values.size,
      row_width(bytes, row),
      slot,
    )
  }
}

proof fn one_leaf_is_run(bytes: [u8], names: [u8], records: [Record]) {
  require size_of(bytes) == bytes.size, names_size_of(bytes) == names.size
  require count_in(bytes) == records.size, has_ordered_names(bytes)
  require every slot, record in records { spot_in(bytes, names, slot) == record.spot() }
  claim is_run(bytes, names, 1)
  claim run_spots(bytes, names, 1) == records.map(record => record.spot())
}

proof fn cells_are_kept(a: [u8], b: [u8], row: Int) {
  require size_of(a) <= a.size, a.is_prefix_of(b), 0 <= row < 4
  claim every slot in 0..count_in(a) { cell(a, row, slot) == cell(b, row, slot) } by {
    first = row_start(a, row)
    rows.same_bytes_same_field(a, first, b, first, count_in(a), row_width(a, row), slot)
  }
}

proof fn leaf_is_kept(a: [u8], a_names: [u8], b: [u8], b_names: [u8]) {
  require size_of(a) <= a.size, a.is_prefix_of(b), has_ordered_names(a)
  require names_size_of(a) <= a_names.size, a_names.is_prefix_of(b_names)
  claim size_of(b) == size_of(a) and names_size_of(b) == names_size_of(a) and has_ordered_names(b)
  claim leaf_spots(b, b_names) == leaf_spots(a, a_names)

  header_is_kept(a, b)
  cells_are_kept(a, b, 0)
  cells_are_kept(a, b, 1)
  cells_are_kept(a, b, 2)
  cells_are_kept(a, b, 3)
  prove every slot in 0..count_in(a) + 1 { names_before(a, slot) == names_before(b, slot) }
}

// Whatever follows a run leaves its places as they were.
pub proof fn runs_join(a: [u8], a_names: [u8], a_count: Int, b: [u8], b_names: [u8], b_count: Int) {
  require is_run(a, a_names, a_count), b_count >= 0
  decreases a_count
  claim run_spots(a + b, a_names + b_names, a_count + b_count)
    == run_spots(a, a_names, a_count) + run_spots(b, b_names, b_count)
  claim if is_run(b, b_names, b_count) { is_run(a + b, a_names + b_names, a_count + b_count) }

  if a_count > 0 {
    (size, names_size) = (size_of(a), names_size_of(a))
    leaf_is_kept(a, a_names, a + b, a_names + b_names)
    runs_join(a[size..], a_names[names_size..], a_count - 1, b, b_names, b_count)
  }
}

proof fn ends_are_ordered(bytes: [u8]) {
  require every slot in 0..count_in(bytes) {
    names_before(bytes, slot) <= names_before(bytes, slot + 1)
  }

  claim has_ordered_names(bytes)

  prove every left in 0..count_in(bytes) + 1 {
    names_before(bytes, count_in(bytes) - left) <= names_size_of(bytes)
  }
}

proof fn cells_are_in_leaf(bytes: [u8], slot: Int) {
  require 0 <= slot < count_in(bytes)
  claim every row in 0..4 {
    row_start(bytes, row) + slot * row_width(bytes, row) / 8 <= size_of(bytes)
  }
}
