// Rows of 16 numbers, which the processor works on all at once, and their packed form.
//
// A packed row is fields of one width, lowest bit first, filled out with zeros to a whole byte.

part proofs/rows, proofs/sorting

import cursor/low_bits

pub const lane_count = 16

pub type Lane = Int where 0 <= it < lane_count
pub type LaneCount = Int where 0 <= it <= lane_count
pub type Row = [u32; lane_count]

// A field that fits in a lane.
pub type LaneWidth = Int where 0 <= it <= 32

// A field that fits in one 64-bit load or store, wherever in a byte it starts.
pub type FieldWidth = Int where 0 <= it <= 56

// Reading packed fields may look this far past their start, so that many bytes have to be there.
pub const padding = 64

pub inline fn of(value: fn(Lane) -> u32) -> Row {
  var row = [u32(0); lane_count]
  for lane in 0..lane_count { row[lane] = value(lane) }
  row
}

pub inline fn least(row: Row) -> u32 {
  claim every lane in 0..lane_count { result <= row[lane] }
  claim any lane in 0..lane_count { result == row[lane] }

  var found = u32.max_value()
  for lane in 0..lane_count { found = min(found, row[lane]) }
  found
}

// Moves each number up a lane, and puts 0 in the first.
pub inline fn shifted(row: Row) -> Row {
  of(lane => if lane == 0 { 0 } else { row[(lane - 1) & 15] })
}

// Returns the greatest of the first `count` lanes, or 0 if there are none.
pub inline fn greatest(row: Row, count: LaneCount) -> u32 {
  claim every lane in 0..count { row[lane] <= result }
  claim result == 0 or any lane in 0..count { result == row[lane] }

  used = of(lane => if u32(lane) < u32(count) { row[lane] } else { 0 })
  var found: u32 = 0
  for lane in 0..lane_count { found = max(found, used[lane]) }
  found
}

// A bit for each lane whose number is below the limit.
spec fn lanes_below(row: Row, limit: Int) -> u16 {
  opaque

  claim every lane in 0..lane_count { has_bit(result, lane) == (row[lane] < limit) }

  lanes_where(lane => row[lane] < limit)
}

pub spec fn is_sorted(row: Row) -> Bool {
  every later in 0..lane_count {
    every earlier in 0..later { row[earlier] <= row[later] }
  }
}

pub spec fn has(row: Row, value: Int) -> Bool {
  any lane in 0..lane_count { row[lane] == value }
}

// A bitonic sorting network, which has no branches.
pub inline fn sorted(row: Row) -> Row {
  claim is_sorted(result)
  claim every lane in 0..lane_count { has(row, result[lane]) and has(result, row[lane]) }

  twos = exchange(row, 1, 1)
  fours = exchange(exchange(twos, 3, 2), 1, 1)
  eights = sort_fours(exchange(fours, 7, 4))
  all = sort_fours(exchange(exchange(eights, 15, 8), 4, 4))
  prove every limit: Int {
    lanes_below(all, limit) == first_lanes(count_lanes(lanes_below(row, limit)))
  } by {
    network_sorts_bits(lanes_below(row, limit))
  }

  proof counts_give_order(row, all)
  all
}

// Returns the least 16 of two sorted rows' numbers, sorted.
pub inline fn least_of_both(a: Row, b: Row) -> Row {
  proved require is_sorted(a), is_sorted(b)
  claim is_sorted(result)
  claim every lane in 0..lane_count { has(a, result[lane]) or has(b, result[lane]) }
  claim every lane in 0..lane_count { result[lane] <= a[lane] }
  claim every lane in 0..lane_count {
    (has(result, a[lane]) or result[15] <= a[lane])
      and (has(result, b[lane]) or result[15] <= b[lane])
  }

  bitonic = of(lane => min(a[lane], b[15 - lane]))
  merged = sort_fours(exchange(exchange(bitonic, 8, 8), 4, 4))
  prove every limit: Int {
    lanes_below(merged, limit)
      == first_lanes(count_lanes(lanes_below(a, limit)) + count_lanes(lanes_below(b, limit)))
  } by {
    network_merges_bits(a, b, bitonic, limit)
  }

  proof counts_give_merge(a, b, merged)
  merged
}

// Each run of four lanes has to be bitonic.
inline fn sort_fours(row: Row) -> Row { exchange(exchange(row, 2, 2), 1, 1) }

// Compares each lane with lane `lane ^ flip`. The one whose number has `upper` gets the greater.
inline fn exchange(row: Row, flip: Lane, upper: Lane) -> Row {
  claim every limit: Int {
    lanes_below(result, limit) == exchanged(lanes_below(row, limit), flip, upper)
  }

  other = of(lane => row[(lane ^ flip) & 15])
  swapped = of(lane => if lane & upper == 0 {
    min(row[lane], other[lane])
  } else {
    max(row[lane], other[lane])
  })

  prove every limit: Int {
    lanes_below(swapped, limit) == exchanged(lanes_below(row, limit), flip, upper)
  } by {
    same_lanes(lanes_below(swapped, limit), exchanged(lanes_below(row, limit), flip, upper))
  }

  swapped
}

pub inline fn packed_size(count: Size, width: FieldWidth) -> Int { (count * width + 7) >> 3 }

// The number in one of the fields that begin at byte `start`, read a bit at a time.
pub spec fn field_at(bytes: [u8], start: Int, width: Int, index: Int) -> Int {
  opaque

  claim 0 <= result < pow2(width)

  low_bits.number_at(bytes, 8 * start + index * width, width)
}

// Appends a field for each value. There can be more of them than a row has lanes.
pub inline fn pack(edit out: List<u8>, values: [u64], width: FieldWidth) {
  spec count = values.size

  claim never panics
  claim out.size == old out.size + packed_size(count, width) and (old out).is_prefix_of(out)
  claim every index, value in values {
    if value < 1 << width { field_at(out, old out.size, width, index) == value }
  }

  start = out.size
  size = packed_size(values.size, width)
  out.grow_by(size + 8, 0)

  var at = start, word: u64 = 0, pending = 0
  for index, value in values {
    invariant out.size == start + size + 8 and out[..start] == old out
    invariant 0 <= pending < 8 and 8 * at + pending == 8 * start + index * width
    invariant start <= at <= start + size
    invariant low_bits.is_clean_word(word, pending) and out[at] == word
    invariant every done in 0..index {
      if values[done] < 1 << width {
        written_field(out, at, word, start, width, done) == values[done]
      }
    }

    prove (index + 1) * width <= count * width
    spec (old_out, old_at, old_word) = (out, at, word)
    proof low_bits.append_keeps_bits(out, at, word, pending, value, width)
    low_bits.add_bits(edit word, edit pending, value, width)
    proof fields_are_kept(out, at, word, out, at, old_word, start, width, index)
    spec full_word = word
    prove 8 * start + (index + 1) * width <= 8 * at + 64
    low_bits.flush_bytes(edit out, edit at, edit word, edit pending)
    proof fields_are_kept(out, at, word, old_out, old_at, full_word, start, width, index + 1)
  }

  spec whole = out
  out.truncate(start + size)
  proof fields_read_back(out, whole, at, word, pending, start, width, count)
}

// Returns a copy that ends with `padding` zeros, and has no room to spare.
pub fn padded(bytes: [u8]) -> List<u8> {
  var out = List<u8>()
  out.reserve_exact(bytes.size + padding)
  out.extend(bytes)
  out.grow_by(padding, 0)
  out
}

// Reads one of the fields that begin at byte `start`.
pub inline fn field(bytes: [u8], start: Int, width: FieldWidth, index: Size) -> Int {
  claim if start >= 0 { result == field_at(bytes, start, width, index) }

  bit = index * width
  proof if 0 <= start and start + (bit >> 3) + 8 <= bytes.size {
    low_bits.load_matches(bytes, start + (bit >> 3))
    low_bits.field_is_number(
      bytes.load_le64(start + (bit >> 3)),
      bytes,
      8 * (start + (bit >> 3)),
      bit & 7,
      width,
    )
    unfold field_at(bytes, start, width, index)
  }

  Int((bytes.load_le64(start + (bit >> 3)) >> (bit & 7)) & ((u64(1) << width) - 1))
}

// For each lane, the 32-bit word that its field starts in, and the bit that it starts at.
type Layout { word: Row, bit: Row }

const layouts: List<Layout> = List.filled_by(33, width => Layout {
  word: of(lane => u32(lane * width / 32)),
  bit: of(lane => u32(lane * width % 32)),
})

// Reads all 16 fields. If fewer were packed, the other lanes get whatever bits come next.
pub inline fn unpack(bytes: [u8], start: Int, width: LaneWidth) -> Row {
  claim every lane in 0..lane_count { result[lane] == field_at(bytes, start, width, lane) }

  window = bytes[start..start + padding]
  words = of(lane => window.load_le32(4 * lane))
  layout = layouts[width]
  mask = u32((u64(1) << width) - 1)
  prove every lane in 0..lane_count {
    layout.word[lane] == lane * width / 32 and layout.bit[lane] == lane * width % 32
  }

  prove every lane in 0..lane_count {
    straddling(words, layout.word[lane], layout.bit[lane]) & mask
      == field_at(bytes, start, width, lane)
  } by {
    words_have_field(bytes, start, words, width, lane, layout.word[lane], layout.bit[lane])
  }

  of(lane => straddling(words, layout.word[lane], layout.bit[lane]) & mask)
}

// Returns the 32 bits from this bit of this word on.
inline fn straddling(words: Row, word: u32, bit: u32) -> u32 {
  // The last lane's next word wraps around only at a width of 32, where it's all shifted out.
  low = words[Int(word & 15)]
  high = words[Int((word +% 1) & 15)]
  (low >> Int(bit & 31)) | ((high <<% 1) <<% Int(~bit & 31))
}
