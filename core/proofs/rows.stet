// Why packed fields read back as they were written.

part of rows

// A field of a stream whose last bits are still waiting in `word`.
spec fn written_field(out: [u8], at: Int, word: u64, start: Int, width: Int, index: Int) -> Int {
  low_bits.written_number(out, at, word, 8 * start + index * width, width)
}

proof fn fields_are_kept(
  out: [u8],
  at: Int,
  word: u64,
  old_out: [u8],
  old_at: Int,
  old_word: u64,
  start: Int,
  width: FieldWidth,
  count: Int,
) {
  require start >= 0
  require low_bits.written_bits_match(
    out,
    at,
    word,
    old_out,
    old_at,
    old_word,
    8 * start + count * width,
  )
  claim every index in 0..count {
    written_field(out, at, word, start, width, index)
      == written_field(old_out, old_at, old_word, start, width, index)
  } by {
    low_bits.matching_bits_give_same_number(
      out,
      at,
      word,
      old_out,
      old_at,
      old_word,
      8 * start + count * width,
      8 * start + index * width,
      width,
    )
  }
}

proof fn fields_read_back(
  out: [u8],
  whole: [u8],
  at: Int,
  word: u64,
  pending: Int,
  start: Int,
  width: FieldWidth,
  count: Int,
) {
  require 0 <= start <= at < whole.size, 0 <= pending < 8, whole[at] == word
  require 8 * at + pending == 8 * start + count * width <= 8 * out.size, out.is_prefix_of(whole)
  claim every index in 0..count {
    field_at(out, start, width, index) == written_field(whole, at, word, start, width, index)
  } by {
    low_bits.written_number_reads_back(out, whole, at, word, 8 * start + index * width, width)
  }
}

proof fn words_have_field(
  bytes: [u8],
  start: Int,
  words: Row,
  width: LaneWidth,
  lane: Lane,
  word: u32,
  bit: u32,
) {
  require 0 <= start, start + padding <= bytes.size
  require every k in 0..lane_count { words[k] == bytes[start..start + padding].load_le32(4 * k) }
  require word == lane * width / 32, bit == lane * width % 32
  claim straddling(words, word, bit) & u32((u64(1) << width) - 1)
    == field_at(bytes, start, width, lane)

  // The last word is read as the high half of the two before the window's end.
  first = min(Int(word), 14)
  both = bytes.load_le64(start + 4 * first)
  shift = bit + 32 * (word - first)
  low_bits.load_matches(bytes, start + 4 * first)
  low_bits.field_is_number(both, bytes, 8 * (start + 4 * first), shift, width)
  straddles(words[word], words[(word + 1) % 16], both, bit, width, word == 15)
}

proof fn straddles(low: u32, high: u32, both: u64, bit: u32, width: LaneWidth, is_last: Bool) {
  require bit < 32
  require if is_last {
    bit == 0 and low == both >> 32
  } else {
    low == u32.wrap(both) and high == both >> 32
  }

  spec joined = (low >> Int(bit & 31)) | ((high <<% 1) <<% Int(~bit & 31))
  spec moved = both >> (Int(bit) + if is_last { 32 } else { 0 })

  claim joined & u32((u64(1) << width) - 1) == moved & low_bits.low_mask(width)

  prove joined == u32.wrap(moved) by { cases is_last, bit }
  masks_agree(moved, width)
}

proof fn masks_agree(word: u64, width: LaneWidth) {
  claim u32.wrap(word) & u32((u64(1) << width) - 1) == word & low_bits.low_mask(width)
}

// A field doesn't depend on the bytes around its row.
pub proof fn same_bytes_same_field(
  a: [u8],
  a_start: Int,
  b: [u8],
  b_start: Int,
  count: Int,
  width: Int,
  index: Int,
) {
  spec size = (count * width + 7) / 8

  require 0 <= index < count, 0 <= width
  require 0 <= a_start, a_start + size <= a.size, 0 <= b_start, b_start + size <= b.size
  require every at in 0..size { a[a_start + at] == b[b_start + at] }

  claim field_at(a, a_start, width, index) == field_at(b, b_start, width, index)

  first = index * width
  low_bits.slice_has_same_number(a, a_start, a_start + size, first, width)
  low_bits.slice_has_same_number(b, b_start, b_start + size, first, width)
}
