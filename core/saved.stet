// Writes a tree as bytes, which core/first_format.stet describes and reads.

part of tree

pub fn Tree.write(self, edit out: List<u8>) {
  rect = @root.rect
  for number in [rect.west, rect.east, rect.south, rect.north, Int(@root.peak)] {
    leb128.put(edit out, u64(number))
  }

  cursor.put_length_prefixed(edit out, @names.bytes)
  cursor.put_length_prefixed(edit out, @medians)
  cursor.put_length_prefixed(edit out, @leaves)
  for level in @levels { out.extend([u8(level.x_bits), u8(level.y_bits)]) }
}
