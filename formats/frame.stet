// What a saved table has in every format: a signature of four bytes, the contents, and a
// little-endian CRC-32 of both. A signature's last character is its format's version.

import crc
import cursor { Cursor }
import leb128
import ../core/geometry { Height, Width }
import ../placetable { Extent, LoadError }

const signature_size = 4
const checksum_size = 4

// Returns what's between the signature and the checksum, without checking either.
pub fn contents(bytes: [u8]) -> [u8] fails LoadError {
  if bytes.size < signature_size + checksum_size { fail :wrong_checksum }
  bytes[signature_size..bytes.size - checksum_size]
}

pub fn put_checksum(edit out: List<u8>) { out.put_le32(crc.crc32(0, out)) }

pub fn has_checksum(bytes: [u8]) -> Bool {
  end = bytes.size - checksum_size
  end >= 0 and bytes.load_le32(end) == crc.crc32(0, bytes[..end])
}

// In either format, a flat table's contents start with its map: the west and south as zigzag
// varints, and the width and height as varints.
pub fn put_extent(edit out: List<u8>, extent: Extent) {
  leb128.put_zigzag(edit out, extent.west)
  leb128.put_zigzag(edit out, extent.south)
  leb128.put(edit out, u64(extent.width))
  leb128.put(edit out, u64(extent.height))
}

pub fn read_extent(edit input: Cursor) -> Extent? {
  west = input.zigzag_varint()
  south = input.zigzag_varint()
  width = try Width.of(input.varint_size())
  height = try Height.of(input.varint_size())
  if west > Int.max_value() - width or south > Int.max_value() - height { return none }
  Extent { west, south, width, height }
}
